import ./filter { Filter }
import ./lock { Lock }
import ./satellite { Pass, random_bits }

// The lock on a signal that has since moved a little in frequency, and has any phase and timing.
fn stale_lock(pass: Pass) -> Lock {
  start = Reading { time: 0.0, phase: 0.0, variance: 1e-4 }
  Lock {
    clock: lock.new_clock(start, 1.0),
    carrier: lock.new_carrier(start, pass.frequency - 0.004, 1e-4),
    level: Level { amplitude: 1.0, power: 1.1, count: 256.0 },
  }
}

fn regained(pass: Pass) -> Run? {
  modulation: Modulation = if pass.bits_per_symbol == 1 { :bpsk } else { :qpsk }
  samples = pass.record(random_bits(1500 * pass.bits_per_symbol, 1))
  receiver = Receiver {
    samples,
    filter: Filter.new(pass.samples_per_symbol, pass.rolloff),
    modulation,
  }

  var progress = Progress.at(0.0)
  next_run(receiver, stale_lock(pass), edit progress, receiver.end_time())
}

test "a signal is regained from its first symbol to its last" {
  pass = Pass {
    bits_per_symbol: each(1, 2),
    samples_per_symbol: 2.0,
    delay: each(40.1, 40.6),
    gain: each(0.1, 10.0),
    fades: [(0, 700), (each(800, 1400), 1500)],
  }

  run = regained(pass) else panic("not regained")
  expect run.lock.clock.time_of(F64(run.first)).is_near(pass.delay + 700.0, 0.2)
  expect run.count == pass.fades[1].0 - 700
  expect run.lock.carrier.rate.is_near(pass.frequency, 3e-4)
}

test "noise and silence aren't taken for a signal" {
  expect regained(Pass { bits_per_symbol: each(1, 2), fades: [(0, 1500)], gain: each(0.0, 5.0) })
    is none
}
