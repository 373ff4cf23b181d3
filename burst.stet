// Turns a recorded satellite burst into soft bits, for a receiver that's written in C.

// A panic would end the station's process. This covers every module that's imported.
must not panic

import math { tau }
import ./demod/anchor { Anchor }
import ./demod/filter { Filter, Sample }
import ./demod/follow { Receiver }
import ./demod/frames
import ./demod/ledger { Counted, Frames }
import ./demod/lookout { Lookout }
import ./demod/mismatch
import ./demod/output { Gap }
import ./demod/payload
import ./demod/scan
import ./demod/search { Fit, Target }
import ./demod/settings { Problem, Settings, only_repeats }
import ./demod/sighting { FrameSize, Framing }

// Where and how the opening pattern was found.
pub data Opening {
  // Its normalized correlation with the recording, from 0 to 1.
  score: F64,

  // The centre of its first symbol, in samples from the first one.
  start: F64,

  // The carrier's frequency in Hz, and its phase at `start` in radians.
  shift: F64,
  phase: F64,
}

// A copy of the pattern that counts.
pub data PatternCopy {
  // The bit at which its payload begins, which is a multiple of the frame length.
  payload_bit: Size,

  // These mean what the opening's do.
  score: F64,
  start: F64,
  shift: F64,
  phase: F64,
}

pub data Report {
  opening: Opening,

  // How many bits were written, and how many more there were that didn't fit.
  bit_count: Size,
  bits_left_out: Size,

  // The stretches of the written bits that were without lock, in order.
  gaps: List<Gap>,

  // The copies that count and whose payloads begin among the written bits, in order. The first is
  // the opening. There are none if the frame length is 0.
  copies: List<PatternCopy>,
}

// Finds `pattern` in `samples`, and writes a confidence to `soft` for each bit that follows it, up
// to the end of the recording. The pattern has a byte for each bit. A confidence is positive for a
// 1, negative for a 0, and zero without lock. With a frame length, the pattern's later copies check
// the bits and take the signal up again, and each frame's payload begins at a multiple of it.
// Without one, a signal that comes back with a copy is another burst, and is left in the last gap.
// With `known_pattern` too, the pattern's own bits are written in its places, except in a gap.
export fn demodulate(
  samples: [Sample],
  settings: Settings,
  pattern: [u8],
  edit soft: [i8],
) -> Report fails Problem {
  claim terminates

  // No bits are written unless the pattern clears the threshold.
  claim succeeds == (find_burst(samples, settings, pattern) returns _)
  claim if succeeds { result.opening.score >= settings.threshold } else { soft == old soft }

  // A pattern that only repeats a group of 8 bits or fewer gives none either.
  claim if only_repeats(pattern) { fails }

  // Nor does a frame length that's neither 0 nor whole symbols, at least twice the pattern's.
  claim if not settings.has_good_frames(pattern) { fails }

  // The count fits the buffer, and nothing past it is written.
  claim if succeeds { result.bit_count <= soft.size }
  claim if succeeds { soft[result.bit_count..] == (old soft)[result.bit_count..] }

  // Only a full buffer leaves bits out.
  claim if succeeds { result.bits_left_out == 0 or result.bit_count == soft.size }

  // The buffer holds what was followed in lock from the reported opening on, and is zero elsewhere.
  // If the pattern is known, its bits stand for those that were followed in its places.
  claim if succeeds and find_burst(samples, settings, pattern) returns burst {
    stretches = burst.receive(settings).stretches
    identical(result.opening, opening_of(burst.fit, settings))
      and result.bit_count + result.bits_left_out == burst.receive(settings).bit_count
      and if settings.known_pattern {
        output.is_laid_out_known(
          stretches,
          pattern,
          settings.frame_length,
          soft[..result.bit_count],
        )
      } else {
        output.is_laid_out(stretches, soft[..result.bit_count])
      }
  }

  // A bit is zero exactly when it's in a gap.
  claim if succeeds {
    every bit in 0..result.bit_count { (soft[bit] == 0) == output.is_marked(result.gaps, bit) }
  }

  claim if succeeds { output.are_tidy(result.gaps, result.bit_count) }

  // Every copy that's listed cleared the threshold. Its payload begins among the written bits, at a
  // multiple of the frame length that's past those before it.
  claim if succeeds {
    every listed in result.copies {
      settings.frame_length > 0
        and listed.score >= settings.threshold
        and listed.payload_bit % settings.frame_length == 0
        and listed.payload_bit < result.bit_count
    }
  }

  claim if succeeds {
    every at in 1..result.copies.size {
      result.copies[at - 1].payload_bit < result.copies[at].payload_bit
    }
  }

  // The list has every copy that counts, up to the first whose payload isn't among those bits.
  claim if succeeds and find_burst(samples, settings, pattern) returns burst {
    copies = burst.receive(settings).copies
    result.copies.size <= copies.size
      and (result.copies.size == copies.size
        or copies[result.copies.size].payload_bit >= result.bit_count)
      and every at, listed in result.copies { identical(listed, copy_of(copies[at], settings)) }
  }

  // Bits that a copy shows to be shifted or turned are zero, back to the copy before it.
  claim if succeeds and find_burst(samples, settings, pattern) returns burst {
    copies = burst.receive(settings).copies
    every at in 1..copies.size {
      every bit in copies[at - 1].payload_bit..min(copies[at].payload_bit, result.bit_count) {
        not copies[at].found_astray or soft[bit] == 0
      }
    }
  }

  // With a frame length of 0, the bits are just those that follow the opening, up to any signal
  // that comes back with a copy of the caller's pattern. No copy is listed.
  claim if succeeds
      and settings.frame_length == 0
      and find_burst(samples, settings, pattern) returns burst {
    lookout = Lookout { target: burst.target, opened: burst.fit.time }
    plain = payload.receive(burst.receiver, burst.anchor, burst.target.pattern.size, lookout)
    result.copies.is_empty()
      and result.bit_count + result.bits_left_out == plain.bit_count
      and output.is_laid_out(plain.stretches, soft[..result.bit_count])
  }

  burst = find_burst(samples, settings, pattern)
  received = burst.receive(settings)
  bit_count = min(received.bit_count, soft.size)
  output.write(received.stretches, edit soft[..bit_count])
  if settings.known_pattern and settings.frame_length != 0 {
    output.write_pattern(pattern, settings.frame_length, edit soft[..bit_count])
  }

  fitting = received.copies.find_where(counted => counted.payload_bit >= bit_count)
    else received.copies.size

  Report {
    opening: opening_of(burst.fit, settings),
    bit_count,
    bits_left_out: received.bit_count - bit_count,
    gaps: output.find_gaps(soft[..bit_count]),
    copies: received.copies[..fitting].map(counted => copy_of(counted, settings)),
  }
}

// A recording, and where in it the pattern's symbols are.
data Burst { receiver: Receiver, target: Target, fit: Fit, anchor: Anchor }

fn find_burst(samples: [Sample], settings: Settings, pattern: [u8]) -> Burst fails Problem {
  // The burst is of the caller's own samples, settings and pattern.
  claim if succeeds {
    identical(result.receiver.samples, samples)
      and result.receiver.modulation == settings.modulation
      and identical(
        result.receiver.filter,
        Filter.new(settings.samples_per_symbol(), settings.rolloff),
      )
      and identical(result.target.pattern, settings.modulation.symbols(pattern))
      and identical(result.target.threshold, settings.threshold)
      and identical(result.target.max_frequency, settings.max_frequency())
  }

  // The pattern clears the threshold in those samples, and bits are read from a part of that place.
  claim if succeeds {
    search.is_measured(samples, result.receiver.filter, result.target.pattern, result.fit)
      and result.fit.score >= settings.threshold
      and identical(
        result.anchor,
        anchor.choose(samples, result.receiver.filter, result.target.pattern, result.fit),
      )
  }

  settings.check(pattern)
  if not samples.all(sample => sample.re.is_finite() and sample.im.is_finite()) { fail :bad_sample }

  // This comes before the filter is made, so that its size is bounded by the recording's.
  symbols = settings.modulation.symbols(pattern)
  samples_per_symbol = settings.samples_per_symbol()
  if F64(samples.size) < F64(symbols.size - 2) * samples_per_symbol { fail :no_pattern }

  receiver = Receiver {
    samples,
    filter: Filter.new(samples_per_symbol, settings.rolloff),
    modulation: settings.modulation,
    keeps_marks: settings.frame_length != 0,
  }

  target = Target {
    pattern: symbols,
    threshold: settings.threshold,
    max_frequency: settings.max_frequency(),
  }

  fit = search.find(samples, receiver.filter, target) else fail :no_pattern
  mismatch.check(receiver, target.pattern, fit)

  Burst {
    receiver,
    target,
    fit,
    anchor: anchor.choose(samples, receiver.filter, target.pattern, fit),
  }
}

fn opening_of(fit: Fit, settings: Settings) -> Opening {
  Opening {
    score: fit.score,
    start: fit.time * settings.samples_per_symbol(),
    shift: fit.frequency * settings.symbol_rate,
    phase: fit.phase * tau,
  }
}

fn copy_of(counted: Counted, settings: Settings) -> PatternCopy {
  Opening { score, start, shift, phase } = opening_of(counted.fit, settings)
  PatternCopy { payload_bit: counted.payload_bit, score, start, shift, phase }
}

fn Burst.receive(self, settings: Settings) -> Frames {
  proved require @receiver.modulation == settings.modulation
    and @target.accepts(@receiver.samples, @receiver.filter, @fit)
  proved require scan.can_scan(@receiver.filter, @target.pattern)

  // Without frames, the bits end at another burst.
  claim if settings.frame_length == 0 {
    lookout = Lookout { target: @target, opened: @fit.time }
    plain = payload.receive(@receiver, @anchor, @target.pattern.size, lookout)
    result.bit_count == plain.bit_count and identical(result.stretches, plain.stretches)
  }

  if FrameSize.of(settings.frame_length / settings.modulation.bits_per_symbol) is some(frame_size) {
    framing = Framing.new(settings.modulation, @target, frame_size)
    return frames.receive(@receiver, framing, @fit, @anchor)
  }

  // No later copy can count, as the frame length is 0 or is longer than any recording.
  has_frames = settings.frame_length != 0
  copies: List<Counted> = if has_frames { [Counted { payload_bit: 0, fit: @fit }] } else { [] }
  lookout = if has_frames { none } else { Lookout { target: @target, opened: @fit.time } }
  plain = payload.receive(@receiver, @anchor, @target.pattern.size, lookout)
  Frames { stretches: plain.stretches, bit_count: plain.bit_count, copies }
}

// Says what went wrong, in a sentence for a log. The text is static, and has no zero byte after it.
export fn describe(problem: Problem) -> Str { problem.message }
