// What the caller says about the link, and why a call can be refused.

import ./modulation { Modulation }

pub data Settings {
  // Complex samples a second. This has to be at least `symbol_rate * (1 + rolloff)`, which is the
  // signal's bandwidth, and needn't be a multiple of the symbol rate.
  sample_rate: F64,

  // Symbols a second.
  symbol_rate: F64,

  modulation: Modulation,

  // Of the transmitter's root-raised-cosine filter. It's over 0, and at most 1.
  rolloff: F64,

  // How far to search for the carrier on each side, in Hz, from 0 to half the sample rate.
  max_shift: F64,

  // The score that the pattern has to reach. It's over 0, and at most 1, which is a perfect match.
  threshold: F64,

  // The bits from the start of one copy of the pattern to the start of the next, or 0 to use only
  // the first copy. It has to be whole symbols, and at least twice the pattern's length.
  frame_length: Int = 0,

  // Whether to write the pattern, as 127 and -127, over the bits just before each multiple of the
  // frame length but 0. Bits in a gap stay zero. With a frame length of 0, this does nothing.
  known_pattern: Bool = false,
}

pub table Problem   | message: Str {
  no_pattern        | "the opening pattern didn't reach the threshold"
  bad_rolloff       | "the rolloff has to be over 0, and at most 1"
  bad_rates         | "the rates have to be positive, with at least 1 + rolloff samples for each symbol"
  bad_shift         | "the largest shift has to be from 0 to half the sample rate"
  bad_threshold     | "the threshold has to be over 0, and at most 1"
  bad_pattern       | "the pattern has to be 4 or more whole symbols, with a 0 or a 1 in each byte, and mustn't only repeat a group of 8 bits or fewer"
  bad_sample        | "a sample is infinite or not a number"
  offset_qpsk       | "the pattern seems to have been sent as offset QPSK, which isn't supported"
  wrong_symbol_rate | "the pattern seems to have been sent at another symbol rate"
  bad_frame_length  | "the frame length has to be 0, or whole symbols and at least twice the pattern's length"
}

// With fewer symbols, some time, frequency, phase and gain would fit almost any noise.
pub const shortest_pattern = 4

// A pattern is refused if it only repeats a group of this many bits or fewer.
const longest_repeat = 8

pub fn Settings.samples_per_symbol(self) -> F64 { @sample_rate / @symbol_rate }

// The largest shift, in turns for each symbol.
pub fn Settings.max_frequency(self) -> F64 { @max_shift / @symbol_rate }

// For some n from 1 to 8, the pattern has at least 2n bits, and each bit after the first n equals
// the one n places before it.
pub spec fn only_repeats(pattern: [u8]) -> Bool {
  any n in 1..=8 {
    pattern.size >= 2 * n and every at in n..pattern.size { pattern[at] == pattern[at - n] }
  }
}

// The frame length is 0, or it's whole symbols and at least twice the pattern's length.
pub spec fn Settings.has_good_frames(self, pattern: [u8]) -> Bool {
  @frame_length == 0
    or (@frame_length % @modulation.bits_per_symbol == 0 and @frame_length >= 2 * pattern.size)
}

// Each test is written so that NaN fails it.
pub fn Settings.check(self, pattern: [u8]) fails Problem {
  claim if only_repeats(pattern) or pattern.size < 4 * @modulation.bits_per_symbol { fails }

  // No other pattern of 4 or more whole symbols is called bad.
  claim if fails :bad_pattern {
    only_repeats(pattern)
      or pattern.size < 4 * @modulation.bits_per_symbol
      or pattern.size % @modulation.bits_per_symbol != 0
      or any bit in pattern { bit > 1 }
  }

  // A bad frame length is refused, and no other is called bad.
  claim if not @has_good_frames(pattern) { fails }
  claim if fails :bad_frame_length { not @has_good_frames(pattern) and not only_repeats(pattern) }

  if not 0.0 < @rolloff <= 1.0 { fail :bad_rolloff }
  if not (@symbol_rate > 0.0 and @sample_rate.is_finite()) { fail :bad_rates }

  // Rates that are right on the limit, such as 1350 and 1000 at 0.35, may round to just under it.
  if not @samples_per_symbol() + 1e-12 >= 1.0 + @rolloff { fail :bad_rates }
  if not 0.0 <= @max_shift <= @sample_rate / 2.0 { fail :bad_shift }
  if not 0.0 < @threshold <= 1.0 { fail :bad_threshold }

  bits = @modulation.bits_per_symbol
  if pattern.size < shortest_pattern * bits or pattern.size % bits != 0 { fail :bad_pattern }
  if pattern.any(bit => bit > 1) { fail :bad_pattern }

  // A pattern that's the same when it's shifted would open the burst out of place.
  for shift in 1..=min(longest_repeat, pattern.size / 2) {
    if pattern[shift..] == pattern[..pattern.size - shift] { fail :bad_pattern }
  }

  if @frame_length == 0 { return }
  if @frame_length % bits != 0 or @frame_length < 2 * pattern.size { fail :bad_frame_length }
}
