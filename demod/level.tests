import ./bench { received }
import ./satellite { Pass, random_bits }

test "a block is judged at its own level only if it's plainly a signal that has swung" {
  modulation = each(Modulation.all)
  (gain, faded, is_own) = each(
    (0.6, 0, true),
    (1.6, 0, true),
    (1.1, 0, false),
    (10.0, 0, false),
    (1.0, 6, false),
    (5.0, 32, false),
  )

  width = modulation.bits_per_symbol
  pass = Pass { bits_per_symbol: width, snr_db: 19.0, gain, fades: [(0, faded)] }
  average = Level { amplitude: 1.0, power: 1.01, count: 256.0 }
  swing = average.swing_in(received(pass, random_bits(32 * width, 1)), modulation)
  expect (swing is not none) == is_own
  if swing is some(own) { expect own.amplitude.is_near(gain, 0.05) }
}

test "the average goes halfway to a swing" {
  var average = Level { amplitude: 1.0, power: 1.5, count: 256.0 }
  average.move_toward(Level { amplitude: 2.0, power: 4.5, count: 32.0 })
  expect average == Level { amplitude: 1.5, power: 3.0, count: 256.0 }
}
