import ./anchor { Anchor }
import ./satellite { Pass, random_bits }
import ./search

const pattern_size = 32

// Follows a burst from the end of its pattern, and expects the bits to be those that were sent.
fn followed(pass: Pass, bits: [u8], most_errors: Int = 0) -> Run {
  modulation: Modulation = if pass.bits_per_symbol == 1 { :bpsk } else { :qpsk }
  samples = pass.record(bits)
  receiver = Receiver {
    samples,
    filter: Filter.new(pass.samples_per_symbol, pass.rolloff),
    modulation,
  }

  pattern = modulation.symbols(bits[..pattern_size * pass.bits_per_symbol])
  target = search.Target { pattern, threshold: 0.7, max_frequency: 0.02 }
  fit = search.find(samples, receiver.filter, target) else panic("not found")
  run = receiver.follow(
    Lock.of_pattern(Anchor { start: 0, end: pattern_size, fit }, modulation),
    pattern_size,
    receiver.end_time(),
  )

  var errors = 0
  for index, bit in run.bits {
    errors += Int((bit > 0) != (bits[pattern_size * pass.bits_per_symbol + index] == 1))
  }

  expect errors <= most_errors
  expect run.bits.size == run.count * pass.bits_per_symbol
  run
}

test "a drifting carrier and a wrong clock are followed to the last symbol" {
  pass = Pass {
    bits_per_symbol: each(1, 2),
    samples_per_symbol: 2.3,
    clock_error: each(-1e-3, 1e-3),
    drift: 2e-6,
  }

  run = followed(pass, random_bits(3000 * pass.bits_per_symbol, 1))
  expect run.count == 3000 - pattern_size
  expect run.lock.clock.rate.is_near(1.0 + pass.clock_error, 5e-5)
}

test "a weak signal is followed, with about the errors that theory gives" {
  // At an Eb/N0 of 3 dB, 2.3% of bits are wrong, which is 91 of these.
  pass = Pass { bits_per_symbol: 1, samples_per_symbol: 2.0, snr_db: 3.0, clock_error: 1e-4 }
  expect followed(pass, random_bits(4000, 1), most_errors: 120).count == 4000 - pattern_size
}

test "a run ends on the very symbol where the signal does" {
  end = each(32, 33, 300, 317)
  pass = Pass { fades: [(end, 600)] }
  expect followed(pass, random_bits(1200, 1)).count == end - pattern_size
}

test "a run ends before the clock can slip on constant bits" {
  bits = random_bits(64, 1) + List.filled(6000, u8(1))
  expect 200 < followed(Pass { clock_error: 3e-4, samples_per_symbol: 2.0 }, bits).count < 600
}

test "a run can be followed backward, to the very symbol where the signal starts" {
  pass = Pass { fades: [(0, 205)], clock_error: 5e-4 }
  samples = pass.record(random_bits(2000, 1))
  receiver = Receiver { samples, filter: Filter.new(4.0, pass.rolloff), modulation: :qpsk }
  time = 900.0 / (1.0 + pass.clock_error)
  carrier = Reading {
    time: pass.delay + time,
    phase: pass.phase + pass.frequency * time,
    variance: 1e-4,
  }

  start = Lock {
    clock: lock.new_clock(Reading { ..carrier, phase: 900.0 }, 1.0),
    carrier: lock.new_carrier(carrier, pass.frequency, 1e-4),
    level: level.Level { amplitude: 1.0, power: 1.03, count: 64.0 },
  }

  run = receiver.follow(start, 900, 0.0, :backward)
  expect run.symbol(run.count - 1) == 205
  expect run.end_time().is_near(pass.delay + 204.5 / (1.0 + pass.clock_error), 0.03)
}

test "a lock whose clock is wild, or isn't a number, gives no bits" {
  samples = Pass {}.record(random_bits(200, 1))
  receiver = Receiver { samples, filter: Filter.new(4.0, 0.5), modulation: :qpsk }
  reading = Reading { time: each(-1e300, -1e12, 1e300, F64.nan()), phase: 0.0, variance: 1e-4 }
  start = Lock {
    clock: lock.new_clock(reading, 1.0),
    carrier: lock.new_carrier(reading, 0.0, 1e-4),
    level: level.Level { amplitude: 1.0, power: 1.03, count: 64.0 },
  }

  expect receiver.follow(start, 0, receiver.end_time()).bits.is_empty()
}
