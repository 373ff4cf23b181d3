// What the tests of the whole call share. The transmitter is in demod/satellite.tests.

import math { tau }
import ../burst { Report, demodulate }
import ../demod/filter { Sample }
import ../demod/satellite { Pass, random_bits }
import ../demod/settings { Settings }

pub const opening = random_bits(64, 7)

// A strong signal with two samples for each symbol. Its first symbol is at sample 81.
pub fn pass_of(bits_per_symbol: Int, fades: List<(Int, Int)> = []) -> Pass {
  Pass {
    bits_per_symbol,
    samples_per_symbol: 2.0,
    rolloff: 0.6,
    snr_db: 18.0,
    clock_error: 1e-4,
    fades,
  }
}

// With no frequency shift, dropping whole symbols doesn't disturb the lock.
pub fn steady_pass(bits_per_symbol: Int) -> Pass {
  Pass { ..pass_of(bits_per_symbol), frequency: 0.0 }
}

// Returns the sample at which one of those passes sends a bit.
pub fn sample_of(pass: Pass, bit: Int) -> Int { 81 + 2 * bit / pass.bits_per_symbol }

pub fn settings_for(pass: Pass) -> Settings {
  Settings {
    sample_rate: 72_000.0 * pass.samples_per_symbol,
    symbol_rate: 72_000.0,
    modulation: if pass.bits_per_symbol == 1 { :bpsk } else { :qpsk },
    rolloff: pass.rolloff,
    max_shift: 2_000.0,
    threshold: 0.75,
  }
}

// The library never writes this.
pub const untouched: i8 = -128

// A report, and the bits that were written.
pub data Received { report: Report, soft: List<i8> }

// Also checks that nothing is written past the count.
pub fn receive(
  samples: [Sample],
  settings: Settings,
  capacity: Size = 20_000,
  pattern: [u8] = opening,
) -> Received {
  var soft = List.filled(capacity, untouched)
  report = demodulate(samples, settings, pattern, edit soft)
  expect soft[report.bit_count..].all(bit => bit == untouched)
  soft.truncate(report.bit_count)
  Received { report, soft }
}

// Returns the bits of `digits`, which are in binary unless `width` says that they're in hex.
pub fn bits_of(digits: Str, width: Int = 1) -> List<u8> {
  List.filled_by(digits.size * width, at => {
    digit = digits[at / width].to_digit(16) else panic("not a digit")
    u8(digit >> (width - 1 - at % width) & 1)
  })
}

// Puts a copy of the pattern at `bit`.
pub fn plant(edit sent: [u8], bit: Int, pattern: [u8] = opening) {
  for at, value in pattern { sent[bit + at] = value }
}

pub fn turn(edit samples: [Sample], turns: F64) {
  (cos, sin) = (F32((tau * turns).cos()), F32((tau * turns).sin()))
  for edit sample in samples {
    sample = Sample { re: sample.re * cos - sample.im * sin, im: sample.re * sin + sample.im * cos }
  }
}

// Drops `count` samples, from the one at which `bit` is sent.
pub fn drop(edit samples: List<Sample>, pass: Pass, bit: Int, count: Size) {
  samples.remove_range(sample_of(pass, bit), sample_of(pass, bit) + count)
}

pub const frame_length = 1024
pub const payload_size = frame_length - opening.size

// Returns frames that each have the opening and a payload of their own.
pub fn stream(frames: Size) -> List<u8> {
  List.filled_by(frames, frame => opening + random_bits(payload_size, 100 + frame)).join([])
}

// Settings for frames of `length` bits. The search is wide enough for a carrier that jumps.
pub fn with_frames(pass: Pass, length: Int = frame_length) -> Settings {
  Settings { ..settings_for(pass), max_shift: 4_000.0, frame_length: length }
}

// Returns the frames whose copies are listed.
pub fn Received.counted(self) -> List<Int> {
  expect @report.copies.all(listed => listed.payload_bit % frame_length == 0)
  @report.copies.map(listed => listed.payload_bit / frame_length)
}
