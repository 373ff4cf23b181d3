// Telling another burst from a signal that has come back. hosts/c/tests/ has that at full size.
// The clock and the carrier run on through each fade, so only a copy can tell two bursts from one.

import ../demod/output { Gap }
import ../demod/satellite { Pass, random_bits }
import ../demod/settings { Settings }
import ./helpers { pass_of, plant, receive, settings_for }

// Random data mustn't pass for a copy here.
fn strict(pass: Pass) -> Settings { Settings { ..settings_for(pass), threshold: 0.85 } }

// Returns the bits of `symbols` symbols, with the pattern at the first and at each of `copies`.
fn sent(pass: Pass, pattern: [u8], symbols: Size, copies: [Int]) -> List<u8> {
  var bits = pattern + random_bits(symbols * pass.bits_per_symbol - pattern.size, 1)
  for symbol in copies { plant(edit bits, symbol * pass.bits_per_symbol, pattern) }
  bits
}

// Returns the symbols that are in gaps, counted from the opening's first. The last may be endless.
fn gaps_of(pass: Pass, settings: Settings, pattern: [u8], bits: [u8]) -> List<(Int, Int?)> {
  report = receive(pass.record(bits), settings, 2 * bits.size, pattern).report
  report.gaps.map(gap => {
    end = (gap.end + pattern.size) / pass.bits_per_symbol
    (
      (gap.start + pattern.size) / pass.bits_per_symbol,
      if gap.end == report.bit_count { none } else { end },
    )
  })
}

type PatternSize = Int where 32 <= it <= 100
type FadeLength = Int where 10 <= it <= 300
type Delay = Int where -4 <= it <= 70

test "a fade is crossed unless a copy has a symbol within 32 of its end" (
  is_qpsk: Bool,
  pattern_size: PatternSize,
  fade_length: FadeLength,
  delay: Delay,
) {
  back = 500 + fade_length
  pass = pass_of(1 + Int(is_qpsk), [(500, back)])
  pattern = random_bits(pattern_size * pass.bits_per_symbol, 7)
  bits = sent(pass, pattern, back + 500, [back + delay])
  end: Int? = if delay <= 32 { none } else { back }
  expect gaps_of(pass, strict(pass), pattern, bits) == [(500, end)]
}

test "a copy before a short fade counts if its last symbol is within 32 of the fade's end" {
  last = each(487, 488)
  end: Int? = if last == 488 { none } else { 520 }
  pass = pass_of(each(1, 2), [(500, 520)])
  pattern = random_bits(32 * pass.bits_per_symbol, 7)
  bits = sent(pass, pattern, 1000, [last - 31])
  expect gaps_of(pass, strict(pass), pattern, bits) == [(500, end)]
}

test "a copy that's just too early doesn't hide one that counts" {
  pass = Pass { ..pass_of(each(1, 2), [(500, 520)]), delay: each(40.0, 40.2, 40.4) }
  pattern = random_bits(32 * pass.bits_per_symbol, 7)
  bits = sent(pass, pattern, 1000, [487 - 31, 520])
  expect gaps_of(pass, strict(pass), pattern, bits) == [(500, none)]
}

test "the opening isn't another burst, however soon the signal comes back" {
  pass = pass_of(each(1, 2), [(32, 52)])
  pattern = random_bits(32 * pass.bits_per_symbol, 7)
  expect gaps_of(pass, strict(pass), pattern, sent(pass, pattern, 1000, [])) == [(32, 52)]
}

test "fades before another burst are crossed, and its own aren't" {
  pass = pass_of(each(1, 2), [(500, 600), (1500, 1700), (each(1760, 2200), 2400)])
  pattern = random_bits(32 * pass.bits_per_symbol, 7)
  bits = sent(pass, pattern, 4000, [1700])
  expect gaps_of(pass, strict(pass), pattern, bits) == [(500, 600), (1500, none)]
}

test "a copy is another burst even if the carrier has drifted past the largest shift" {
  pass = Pass { ..pass_of(each(1, 2), [(20_000, 20_100)]), frequency: 0.0, drift: 2e-6 }
  pattern = random_bits(64 * pass.bits_per_symbol, 7)
  settings = Settings { ..strict(pass), max_shift: 100.0 }
  expect gaps_of(pass, settings, pattern, sent(pass, pattern, 21_000, [20_100])) == [(20_000, none)]
}

test "a copy is another burst even if lock is regained a quarter turn out in each symbol" {
  pass = pass_of(2, [(500, 600)])
  pattern = random_bits(64, 7)
  var bits = sent(pass, pattern, 1500, [600])
  first = Pass { ..pass, rolloff: 1.0, samples_per_symbol: 4.0 }
  (before, after) = (first.record(bits), Pass { ..first, frequency: 0.263 }.record(bits))
  settings = Settings { ..strict(first), max_shift: 20_000.0 }
  report = receive(before[..2400] + after[2400..], settings, 3000, pattern).report
  expect report.gaps == [Gap { start: 936, end: report.bit_count }]
}

test "with frames, a fade is crossed whatever comes back" {
  pass = pass_of(2, [(500, 600)])
  pattern = random_bits(64, 7)
  settings = Settings { ..strict(pass), frame_length: each(4096, 1 << 60) }
  expect gaps_of(pass, settings, pattern, sent(pass, pattern, 1200, [600])) == [(500, 600)]
}
