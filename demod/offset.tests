import ./bench { detector_at, received }
import ./modulation { Modulation }
import ./satellite { Pass, random_bits }

test "offsets of the carrier and the clock are measured at their true size" {
  (modulation, snr_db) =
    each((Modulation.bpsk, 3.0), (Modulation.qpsk, 6.0), (Modulation.qpsk, 20.0))
  (width, rolloff) = (modulation.bits_per_symbol, each(0.5, 0.85, 1.0))
  pass = Pass { bits_per_symbol: width, snr_db, samples_per_symbol: 2.0, rolloff }
  bits = random_bits(4001 * width, 1)
  detector = detector_at(modulation, snr_db)

  turned = received(pass, bits, carrier_lag: 0.02)
  carrier = of_carrier(detector, turned, turned.map(symbol => detector.decide(symbol)))
  expect carrier.ahead.is_near(0.02, 0.001 + 3.0 * carrier.variance.sqrt())
  expect carrier.variance.sqrt() < 0.002

  (late, halfway) = (received(pass, bits, 0.08)[..4000], received(pass, bits, 0.08 - 0.5))
  decisions = late.map(symbol => detector.decide(symbol))
  clock = of_clock(detector, late, halfway, decisions, pass.rolloff) else panic("no measurement")
  expect clock.ahead.is_near(0.08, 0.005 + 3.0 * clock.variance.sqrt())
  expect clock.variance.sqrt() < 0.01
}

test "constant bits say nothing about the clock" {
  detector = detector_at(:qpsk, 5.0)
  (pass, bits) = (Pass { snr_db: 5.0, rolloff: each(0.5, 1.0) }, List.filled(402, u8(1)))
  (symbols, halfway) = (received(pass, bits)[..200], received(pass, bits, -0.5))
  decisions = symbols.map(symbol => detector.decide(symbol))
  expect of_clock(detector, symbols, halfway, decisions, pass.rolloff) is none
}

test "symbols that go round in a circle are told from random ones, even when they're weak" {
  (byte, snr_db) = (each(0x1E, 0x4B), each(4.0, 20.0))
  detector = detector_at(:qpsk, snr_db)
  circling = List.filled_by(640, at => u8(byte >> (7 - at % 8) & 1))
  for (bits, circles) in [(circling, true), (random_bits(640, 1), false)] {
    decisions = received(Pass { snr_db }, bits).map(symbol => detector.decide(symbol))
    for block in decisions.chunks(32) { expect is_circling(detector, block) == circles }
  }
}
