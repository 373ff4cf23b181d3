import ./modulation { Modulation }
import ./satellite { Pass, random_bits }

const opening = random_bits(64, 7)

fn target_of(bits: [u8], threshold: F64, max_frequency: F64) -> Target {
  Target { pattern: Modulation.qpsk.symbols(bits), threshold, max_frequency }
}

fn search(pass: Pass, bits: [u8], pattern: [u8], threshold: F64 = 0.8) -> Fit? {
  filter = Filter.new(pass.samples_per_symbol, pass.rolloff)
  find(pass.record(bits), filter, target_of(pattern, threshold, 0.2))
}

test "the pattern's time, frequency and phase are found" {
  pass = Pass {
    samples_per_symbol: each(1.94, 5.3),
    delay: each(0.0, 333.77),
    frequency: each(-0.2, 0.031),
    snr_db: 30.0,
  }

  fit = search(pass, opening + random_bits(40, 1), opening) else panic("not found")
  expect fit.time.is_near(pass.delay, 0.05)
  expect fit.frequency.is_near(pass.frequency, 5e-4)
  expect fit.phase.is_near(pass.phase, 0.01)
  expect fit.score > 0.98
}

test "noise, silence and other bits hold no pattern" {
  expect search(Pass { snr_db: -100.0 }, opening, opening) is none
  expect search(Pass { gain: 0.0 }, opening, opening) is none
  expect search(Pass {}, random_bits(2000, 3), opening) is none
}

test "a pattern that began before the recording isn't found" {
  expect search(Pass { delay: -5.0 }, opening + random_bits(40, 1), opening) is none
}

test "the threshold is exact" {
  pass = Pass { snr_db: 6.0 }
  fit = search(pass, opening, opening) else panic("not found")
  expect search(pass, opening, opening, fit.score) == fit
  expect search(pass, opening, opening, fit.score + 1e-9) is none
}

test "of two copies, the first is found even if the second is cleaner" {
  var damaged = copy opening
  damaged[9] = 1 - damaged[9]
  fit = search(Pass {}, damaged + opening, opening) else panic("not found")
  expect fit.time.is_near(Pass {}.delay, 0.1)
}

test "a pattern that begins with a long run of 1100 isn't found early" {
  pattern = List.filled_by(128, index => u8(index / 2 % 2)) + opening[..24]
  pass = Pass { delay: each(40.0, 40.2, 40.4) }
  fit = search(pass, pattern + random_bits(40, 1), pattern, 0.5) else panic("not found")
  expect fit.time.is_near(pass.delay, 0.1)
}

test "a search between two times finds only a copy that begins there" {
  samples = Pass {}.record(opening + random_bits(2000, 1) + opening + random_bits(40, 2))
  (filter, target) = (Filter.new(4.0, 0.5), target_of(opening, 0.8, 0.02))
  var finder = Finder.new(samples, filter, target)
  expect finder.first_between(44.0, 1070.0) is none

  found = finder.first_between(each(44.0, 1072.0), 1073.0)
  expect found is some(fit) and fit.time.is_near(Pass {}.delay + 1032.0, 0.1)
}

test "a signal isn't found at its image a symbol rate away, though a tone spoils its own score" {
  pass = Pass { rolloff: 1.0, frequency: 0.0, snr_db: 40.0 }
  var samples = pass.record(opening + random_bits(40, 1))
  for index, edit sample in samples {
    tone = complex.unit(0.98 * F64(index) / 4.0) * 20.0
    sample = Sample { re: sample.re + F32(tone.re), im: sample.im + F32(tone.im) }
  }

  fit = find(samples, Filter.new(4.0, 1.0), target_of(opening, 0.75, 1.5)) else panic("not found")
  expect fit.time.is_near(pass.delay, 0.3) and fit.frequency.is_near(0.0, 0.01)
}
