import ./bench { detector_at, received }
import ./level { mean_power }
import ./satellite { Pass, random_bits }

test "a confidence is eight times the log-likelihood ratio, and is never 0 or -128" {
  var bits = List<Confidence>()
  symbols = [0.5, -0.25, 0.0, -1e-9, 1e30, -1e30].map(re => Complex { re, im: 9.0 })
  detector_at(:bpsk, 0.0).add_bits(symbols, edit bits)
  expect bits == [16, -8, 1, -1, 127, -127]
}

test "offsets of the carrier and the clock are measured at their true size" {
  (modulation, snr_db) =
    each((Modulation.bpsk, 3.0), (Modulation.qpsk, 6.0), (Modulation.qpsk, 20.0))
  (width, rolloff) = (modulation.bits_per_symbol, each(0.5, 0.85, 1.0))
  pass = Pass { bits_per_symbol: width, snr_db, samples_per_symbol: 2.0, rolloff }
  bits = random_bits(4001 * width, 1)
  detector = detector_at(modulation, snr_db)

  turned = received(pass, bits, carrier_lag: 0.02)
  carrier = detector.carrier_offset(turned, turned.map(symbol => detector.decide(symbol)))
  expect carrier.ahead.is_near(0.02, 0.001 + 3.0 * carrier.variance.sqrt())
  expect carrier.variance.sqrt() < 0.002

  (late, halfway) = (received(pass, bits, 0.08)[..4000], received(pass, bits, 0.08 - 0.5))
  decisions = late.map(symbol => detector.decide(symbol))
  clock = detector.clock_offset(late, halfway, decisions, pass.rolloff) else panic("no measurement")
  expect clock.ahead.is_near(0.08, 0.005 + 3.0 * clock.variance.sqrt())
  expect clock.variance.sqrt() < 0.01
}

test "constant bits say nothing about the clock" {
  detector = detector_at(:qpsk, 5.0)
  (pass, bits) = (Pass { snr_db: 5.0, rolloff: each(0.5, 1.0) }, List.filled(402, u8(1)))
  (symbols, halfway) = (received(pass, bits)[..200], received(pass, bits, -0.5))
  decisions = symbols.map(symbol => detector.decide(symbol))
  expect detector.clock_offset(symbols, halfway, decisions, pass.rolloff) is none
}

test "symbols that go round in a circle are told from random ones, even when they're weak" {
  (byte, snr_db) = (each(0x1E, 0x4B), each(4.0, 20.0))
  detector = detector_at(:qpsk, snr_db)
  circling = List.filled_by(640, at => u8(byte >> (7 - at % 8) & 1))
  for (bits, is_circling) in [(circling, true), (random_bits(640, 1), false)] {
    decisions = received(Pass { snr_db }, bits).map(symbol => detector.decide(symbol))
    for block in decisions.chunks(32) { expect detector.is_circling(block) == is_circling }
  }
}

test "the evidence is for a signal, and against noise of the same power" {
  (snr_db, gain) = each((5.0, 1.0), (-60.0, 0.00115))
  symbols = received(Pass { snr_db, gain }, random_bits(1000, 1))
  var evidence = List<F64>()
  detector_at(:qpsk, 5.0).weigh(symbols, :noise(mean_power(symbols)), edit evidence)
  expect if snr_db > 0.0 { math.sum(evidence) > 50.0 } else { math.sum(evidence) < -50.0 }
}

test "the evidence is for a steady phase, and against one that spins" {
  spin = each(0.0, 0.003)
  steady = received(Pass { snr_db: 5.0 }, random_bits(2000, 1))
  symbols = List.filled_by(steady.size, index => steady[index] * complex.unit(spin * F64(index)))
  var evidence = List<F64>()
  detector_at(:qpsk, 5.0).weigh(symbols, :spinning, edit evidence)
  expect if spin == 0.0 { math.sum(evidence) > 50.0 } else { math.sum(evidence) < -50.0 }
}

test "the evidence is for a clock that's on time, and against one that's out or slipping" {
  (modulation, snr_db) =
    each((Modulation.bpsk, 0.0), (Modulation.qpsk, 4.0), (Modulation.qpsk, 20.0))
  (lag, clock_error) = each((0.0, 0.0), (0.5, 0.0), (0.0, 0.01))
  width = modulation.bits_per_symbol
  pass = Pass { bits_per_symbol: width, snr_db, samples_per_symbol: 2.0, clock_error }
  bits = random_bits(2001 * width, 1)
  (symbols, halfway) = (received(pass, bits, lag)[..2000], received(pass, bits, lag - 0.5))
  var evidence = List<F64>()
  detector_at(modulation, snr_db).weigh_timing(symbols, halfway, edit evidence)
  is_on_time = lag == 0.0 and clock_error == 0.0
  expect if is_on_time { math.sum(evidence) > 50.0 } else { math.sum(evidence) < -50.0 }
}
