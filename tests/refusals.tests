// The calls that are refused, and those at the limits that aren't.

import ../burst { demodulate, describe }
import ../demod/filter { Sample }
import ../demod/satellite { Pass, random_bits }
import ../demod/settings { Problem, Settings }
import ./helpers { bits_of, opening, settings_for, untouched }

// Also checks that a call that's refused writes nothing.
fn refusal(settings: Settings, pattern: [u8] = opening, samples: [Sample] = []) -> Problem? {
  var soft = [untouched; 100]
  _ = demodulate(samples, settings, pattern, edit soft) catch problem {
    expect soft.all(bit => bit == untouched)
    return problem
  }

  none
}

test "nothing is written without the pattern" {
  samples = each(
    List<Sample>(),
    Pass {}.record(opening[..40]),
    Pass {}.record(random_bits(600, 1)),
    Pass { snr_db: -6.0 }.record(opening + random_bits(600, 1)),
  )

  expect refusal(settings_for(Pass {}), opening, samples) == :no_pattern
}

test "a burst at another symbol rate is refused, and nothing is written" {
  pass = Pass { bits_per_symbol: each(1, 2), clock_error: each(-0.016, 0.016) }
  samples = pass.record(opening + random_bits(100, 1))
  expect refusal(settings_for(pass), opening, samples) == :wrong_symbol_rate
}

test "offset QPSK is refused, and nothing is written" {
  // Q comes from a recording that's half a symbol later or earlier.
  pass = Pass { phase: 0.0, frequency: 0.0, tail: 2.0 }
  bits = opening + random_bits(100, 1)
  on_i = pass.record(bits)
  on_q = Pass { ..pass, delay: pass.delay + each(-0.5, 0.5), tail: 3.0 }.record(bits)
  samples = List.filled_by(on_i.size, at => Sample { re: on_i[at].re, im: on_q[at].im })

  expect refusal(settings_for(pass), opening, samples) == :offset_qpsk
}

test "a burst with an inverted spectrum isn't found" {
  samples = Pass {}.record(opening + random_bits(100, 1))
  inverted = samples.map(sample => Sample { ..sample, im: -sample.im })
  expect refusal(settings_for(Pass {}), opening, inverted) == :no_pattern
}

test "settings that make no sense are refused" {
  good = settings_for(Pass {})
  bad = each(-1.0, F64.nan(), F64.infinity())
  expect refusal(Settings { ..good, sample_rate: bad }) == :bad_rates
  expect refusal(Settings { ..good, symbol_rate: bad }) == :bad_rates
  expect refusal(Settings { ..good, rolloff: bad }) == :bad_rolloff
  expect refusal(Settings { ..good, max_shift: bad }) == :bad_shift
  expect refusal(Settings { ..good, threshold: bad }) == :bad_threshold
}

test "settings are refused just past their limits" {
  good = settings_for(Pass {})
  expect refusal(Settings { ..good, sample_rate: 107_999.0 }) == :bad_rates
  expect refusal(Settings { ..good, rolloff: 0.0 }) == :bad_rolloff
  expect refusal(Settings { ..good, max_shift: 144_001.0 }) == :bad_shift
  expect refusal(Settings { ..good, threshold: 0.0 }) == :bad_threshold
  expect refusal(Settings { ..good, sample_rate: 108_000.0, max_shift: 54_000.0 }) == :no_pattern
  expect refusal(Settings { ..good, symbol_rate: 1e-300, threshold: 1.0 }) == :no_pattern
}

test "a bad pattern or sample is refused" {
  good = settings_for(Pass {})
  expect refusal(good, opening[..6]) == :bad_pattern
  expect refusal(good, opening[..63]) == :bad_pattern
  expect refusal(good, "01010101") == :bad_pattern
  expect describe(:bad_pattern).contains("repeat a group of 8 bits or fewer")
  expect refusal(good, opening, [Sample { re: 0.0, im: F32.nan() }]) == :bad_sample
  expect refusal(good, opening, [Sample { re: F32.infinity(), im: 0.0 }]) == :bad_sample
}

test "a bad frame length is refused, and nothing is written" {
  frame_length = each(16_383, 126, 64, 1, -128, Int.min_value(), Int.max_value())
  samples = Pass {}.record(opening + random_bits(100, 1))
  settings = Settings { ..settings_for(Pass {}), frame_length, known_pattern: each(false, true) }
  expect refusal(settings, opening, samples) == :bad_frame_length
}

test "a frame length of whole symbols, and twice the pattern's or more, is taken" {
  (bits_per_symbol, frame_length) = each((2, 128), (2, 16_384), (1, 129), (1, Int.max_value()))
  settings = Settings { ..settings_for(Pass { bits_per_symbol }), frame_length }
  expect refusal(settings) == :no_pattern
}

test "the frame length is checked after the other settings and the pattern" {
  bad = Settings { ..settings_for(Pass {}), frame_length: 1 }
  expect refusal(Settings { ..bad, threshold: 0.0 }) == :bad_threshold
  expect refusal(bad, List.filled(64, u8(1))) == :bad_pattern
  expect refusal(bad, opening, [Sample { re: 0.0, im: F32.nan() }]) == :bad_frame_length
  expect Int(Problem.wrong_symbol_rate) == 8 and Int(Problem.bad_frame_length) == 9
}

test "a pattern that only repeats itself is refused, and nothing is written" {
  (bits_per_symbol, pattern) = each(
    (1, bits_of("1".repeat(32))),
    (1, bits_of("1010")),
    (1, bits_of("10".repeat(16))),
    (1, bits_of("110".repeat(10) + "11")),
    (1, bits_of("7E7E", 4)),
    (2, bits_of("1100".repeat(16))),
    (2, bits_of("1E".repeat(8), 4)),
  )

  pass = Pass { bits_per_symbol, snr_db: 10.0 }
  samples = each(pass.record(pattern + random_bits(100, 1)), List<Sample>(), [
    Sample { re: F32.nan(), im: 0.0 },
  ])

  expect refusal(settings_for(pass), pattern, samples) == :bad_pattern
}

test "a pattern that does more than repeat 8 bits or fewer is taken" {
  pattern = bits_of(each("1101", "1111100110101", "111010010".repeat(4), "011111110111111"))
  expect refusal(settings_for(Pass { bits_per_symbol: 1 }), pattern) == :no_pattern
}
