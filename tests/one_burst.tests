// One burst without frames: its bits, its report and its gaps. hosts/c/tests/ has thousands more.

import math { tau }
import random
import ../burst { Report }
import ../demod/filter { Sample }
import ../demod/output { Gap }
import ../demod/satellite { Pass, random_bits }
import ../demod/settings { Settings }
import ./helpers { Received, bits_of, opening, receive, settings_for }

// Sends the opening and then `sent`, and receives them with the usual settings.
fn send(pass: Pass, sent: [u8], capacity: Size) -> Received {
  receive(pass.record(opening + sent), settings_for(pass), capacity)
}

// Counts the bits that have a confidence, but the wrong sign.
fn errors(soft: [i8], sent: [u8]) -> Int {
  var count = 0
  for index, bit in sent {
    count += Int(soft[index] != 0 and (soft[index] > 0) != (bit == 1))
  }

  count
}

test "a burst comes back bit for bit, whatever its phase and strength" {
  pass = Pass {
    bits_per_symbol: each(1, 2),
    phase: each(-0.45, -0.2, 0.05, 0.3),
    gain: each(1e-30, 1e37),
  }

  sent = random_bits(300, 1)
  Received { report, soft } = send(pass, sent, 400)
  expect report.bit_count == 300 and report.bits_left_out == 0 and report.gaps.is_empty()
  expect errors(soft, sent) == 0

  expect report.opening.start.is_near(4.0 * pass.delay, 0.25)
  expect report.opening.shift.is_near(72_000.0 * pass.frequency, 100.0)
  expect report.opening.phase.is_near(tau * pass.phase, 0.15)
}

test "the score is the pattern's true correlation, at the start and shift that are reported" {
  pass = Pass {
    bits_per_symbol: each(1, 2),
    samples_per_symbol: each(2.0, 3.37),
    snr_db: each(0.0, 5.0, 20.0),
    gain: 37.0,
  }

  samples = pass.record(opening + random_bits(40, 1))
  settings = Settings { ..settings_for(pass), threshold: 0.6 }
  found = receive(samples, settings, 40).report.opening
  reported = Pass {
    ..pass,
    delay: found.start / pass.samples_per_symbol,
    frequency: found.shift / 72_000.0,
  }

  expect found.score.is_near(reported.score(samples, opening), 0.003)
}

test "a small buffer gets the first bits, and is told how many it missed" {
  capacity = each(0, 1, 199, 200)
  sent = random_bits(200, 1)
  Received { report, soft } = send(Pass { snr_db: 8.0 }, sent, capacity)
  expect report.bit_count == capacity and report.bits_left_out == 200 - capacity
  expect soft == send(Pass { snr_db: 8.0 }, sent, 200).soft[..capacity]
}

test "a buffer that ends in a gap, or at its edge, gets the same first bits and gaps" {
  width = each(1, 2)
  pass = Pass { bits_per_symbol: width, samples_per_symbol: 2.0, tail: 60.5, fades: [(300, 340)] }
  sent = random_bits(600 * width, 1)
  samples = pass.record(opening + sent)
  Received { report: full, soft: all } = receive(samples, settings_for(pass), 1400)
  expect full.gaps == [
    Gap { start: 300 * width - opening.size, end: 340 * width - opening.size },
    Gap { start: sent.size, end: full.bit_count },
  ]

  for gap in full.gaps {
    (start, end) = (gap.start, gap.end)
    for capacity in [start - 1, start, start + 1, (start + end) / 2, end - 1, end, end + 1] {
      Received { report, soft } = receive(samples, settings_for(pass), capacity)
      expect soft == all.first_items(capacity)
      expect report.bit_count == min(capacity, full.bit_count)
      expect report.bit_count + report.bits_left_out == full.bit_count
      expect report.gaps == full.gaps
        .filter(whole => whole.start < capacity)
        .map(whole => Gap { start: whole.start, end: min(whole.end, capacity) })
    }
  }
}

test "the noise after a burst is one gap" {
  sent = random_bits(200, 1)
  Received { report, soft } = send(Pass { tail: 900.5 }, sent, 3000)
  expect report.gaps == [Gap { start: 200, end: 2000 }] and report.bit_count == 2000
  expect errors(soft, sent) == 0
}

test "fades are zero, and the bits after them keep their places and signs" {
  pass = Pass {
    bits_per_symbol: each(1, 2),
    samples_per_symbol: 2.0,
    clock_error: each(-8e-4, 6e-4),
    drift: each(-8e-7, 5e-7),
    fades: [(1000, 1010), (1500, 2700)],
  }

  sent = random_bits(4000 * pass.bits_per_symbol, 1)
  Received { report, soft } = send(pass, sent, sent.size + 100)
  expect report.bit_count == sent.size and errors(soft, sent) == 0
  expect report.gaps == pass.fades.map(((from, to)) => {
    Gap {
      start: from * pass.bits_per_symbol - opening.size,
      end: to * pass.bits_per_symbol - opening.size,
    }
  })
}

test "a fade may begin right after the pattern" {
  sent = random_bits(3000, 1)
  Received { report, soft } = send(Pass { fades: [(32, 232)] }, sent, 3000)
  expect report.gaps == [Gap { start: 0, end: 400 }] and errors(soft, sent) == 0
}

test "a fade may begin inside the pattern" {
  pattern = random_bits(128, 7)
  pass = Pass { samples_per_symbol: 2.0, snr_db: 12.0, fades: [(30, 70)], seed: each(1..20) }
  sent = random_bits(1000, 1)
  settings = Settings { ..settings_for(pass), threshold: 0.55 }
  Received { report, soft } = receive(pass.record(pattern + sent), settings, sent.size, pattern)
  expect errors(soft[12..], sent[12..]) <= 1

  // A doubtful symbol at the fade's edge may be given up.
  expect report.gaps.size == 1 and report.gaps[0].start == 0 and 12 <= report.gaps[0].end <= 14
}

test "a long pattern opens a short burst" {
  pattern = random_bits(2048, 7)
  pass = Pass { samples_per_symbol: 2.0, frequency: 0.001 }
  sent = random_bits(200, 1)
  settings = Settings { ..settings_for(pass), max_shift: 100.0 }
  Received { report, soft } = receive(pass.record(pattern + sent), settings, sent.size, pattern)
  expect report.bit_count == 200 and report.gaps.is_empty() and errors(soft, sent) == 0
}

test "snatches of signal that can't be placed alone are placed together" {
  fades = List.filled_by(9, index => (1600 + 400 * index, 1830 + 400 * index))
  pass = Pass { samples_per_symbol: 2.0, fades: [(72, 1430)] + fades }
  sent = random_bits(2 * 5100, 1)
  Received { report, soft } = send(pass, sent, sent.size)
  expect report.gaps.size == 10 and report.gaps[0] == Gap { start: 80, end: 2796 }
  expect errors(soft, sent) == 0

  alone = send(pass, sent[..2 * 1600], sent.size).report
  expect alone.gaps == [Gap { start: 80, end: alone.bit_count }]
}

test "a run is placed by itself, though a long one before it couldn't be" {
  pass = Pass { samples_per_symbol: 2.0, fades: [(3000, 3100), (6000, 6100)] }
  sent = random_bits(2 * 9000, 1)
  var samples = pass.record(opening + sent)
  turned = Pass { ..pass, phase: pass.phase + 0.125 }.record(opening + sent)
  for at in 6180..12_180 { samples[at] = turned[at] }

  Received { report, soft } = receive(samples, settings_for(pass), sent.size)
  expect report.gaps == [Gap { start: 5936, end: 12_136 }] and errors(soft, sent) == 0
}

test "a signal that comes back too late to be placed stays at zero" {
  sent = random_bits(2 * 12_300, 1)
  Received { report, soft } =
    send(Pass { samples_per_symbol: 2.0, fades: [(132, 12_232)] }, sent, sent.size)
  expect report.gaps == [Gap { start: 200, end: report.bit_count }]
  expect errors(soft, sent[..200]) == 0
}

// Receives 2,000 symbols whose samples were damaged, at 4 samples for each.
fn receive_damaged(damage: fn(edit List<Sample>)) -> (Report, Int) {
  sent = random_bits(4000, 1)
  var samples = Pass {}.record(opening + sent)
  damage(edit samples)
  Received { report, soft } = receive(samples, settings_for(Pass {}), sent.size)
  (report, errors(soft, sent[..soft.size]))
}

test "interference costs only the bits around it" {
  (length, size) = each((1, F32(1e30)), (400, F32(30.0)), (400, F32(0.0)))
  (report, wrong) = receive_damaged((edit samples) => {
    var rng = random.new(1)
    for edit sample in samples[4000..4000 + length] {
      (re, im) = rng.normal32_pair()
      sample = Sample { re: size * re, im: size * im }
    }
  })

  // Sample 4,000 is at bit 1,855. The filter spreads it over 11 bits to each side, and as many
  // again are given up beside strong interference.
  expect wrong == 0 and report.gaps.size == 1
  expect 1833 <= report.gaps[0].start <= 1856
  expect 1855 <= report.gaps[0].end - length / 2 <= 1877
}

test "a step in the radio's gain is followed" {
  gain: F32 = each(0.1, 10.0)
  (report, wrong) = receive_damaged((edit samples) => {
    for edit sample in samples[4000..] {
      sample = Sample { re: gain * sample.re, im: gain * sample.im }
    }
  })

  expect wrong == 0 and report.gaps.sum(gap => gap.end - gap.start) < 20
}

test "a weak carrier that jumps in frequency doesn't give turned bits" {
  pass = Pass { snr_db: 5.5, samples_per_symbol: 2.0, seed: each(1..5) }
  sent = random_bits(6000, 1)
  var samples = pass.record(opening + sent)
  for index, edit sample in samples[3000..] {
    (cos, sin) = (F32((tau * 0.0015 * F64(index)).cos()), F32((tau * 0.0015 * F64(index)).sin()))
    sample = Sample { re: sample.re * cos - sample.im * sin, im: sample.re * sin + sample.im * cos }
  }

  // Noise alone gets 3% of bits wrong, and a turned phase half of them or more.
  soft = receive(samples, settings_for(pass), sent.size).soft
  expect soft[..2500].count(bit => bit != 0) > 2000
  for start in 0..6000 by 200 { expect errors(soft[start..], sent[start..start + 200]) < 25 }
}

test "a fill whose symbols go round in a circle doesn't give shifted bits" {
  circling = List.filled_by(8000, at => u8(0x1E >> (7 - at % 8) & 1))
  sent = circling + random_bits(2000, 1)
  pass = Pass { samples_per_symbol: 2.0, clock_error: each(-3e-4, -2e-4, 2e-4, 3e-4) }
  Received { report, soft } = send(pass, sent, sent.size)
  expect errors(soft, sent[..report.bit_count]) == 0
}

test "a symbol rate that's a little off doesn't give shifted bits" {
  pass = Pass {
    bits_per_symbol: each(1, 2),
    samples_per_symbol: 2.0,
    rolloff: 0.6,
    clock_error: each(-0.005, 0.005),
    snr_db: 6.0,
  }

  // Noise alone gets 2% of QPSK's bits wrong, and a shift half of them.
  sent = random_bits(2000, 1)
  soft = send(pass, sent, sent.size + 100).soft
  for start in 0..1900 by 100 { expect errors(soft[start..], sent[start..start + 100]) < 10 }
}

test "dropped samples don't give shifted bits" {
  (report, wrong) = receive_damaged((edit samples) => samples.remove_range(4000, 4022))
  expect wrong <= 2 and report.gaps.size == 1
  expect report.gaps[0].start > 1840 and report.gaps[0].end == report.bit_count
}

test "a recording of whole symbols gives exactly their bits" {
  report = send(Pass { delay: 0.0, tail: 0.8, seed: each(1..9) }, random_bits(100, 1), 200).report
  expect report.bit_count == 100
}

test "a recording that's only the pattern has no bits" {
  report = send(Pass { delay: 0.0, tail: 0.0 }, [], 10).report
  expect report.bit_count == 0 and report.gaps.is_empty()
}

test "a pattern that only begins by repeating itself gives its payload in the right places" {
  pattern = bits_of("1100".repeat(32)) + bits_of("FCA2B63DB00D9794", 4)
  pass = Pass { samples_per_symbol: 2.0, rolloff: 0.6, snr_db: 10.0, seed: each(1..5) }
  sent = random_bits(400, 1)
  samples = pass.record(pattern + sent)
  Received { report, soft } = receive(samples, settings_for(pass), sent.size, pattern)
  expect report.bit_count == 400 and report.gaps.is_empty() and errors(soft, sent) <= 2
}

test "a good burst with a short pattern isn't taken for another symbol rate" {
  pattern = bits_of("1111100110101")
  seed = each(570, 861, 1054)
  pass = Pass { bits_per_symbol: 1, samples_per_symbol: 2.0, rolloff: 0.6, seed }
  sent = random_bits(300, seed)
  settings = Settings { ..settings_for(pass), threshold: 0.9 }
  Received { report, soft } = receive(pass.record(pattern + sent), settings, sent.size, pattern)
  expect report.bit_count == 300 and report.gaps.is_empty() and errors(soft, sent) == 0
}
