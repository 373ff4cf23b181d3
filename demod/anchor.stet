// Chooses the part of the opening pattern that the first lock is taken from. The pattern's fit is
// an average, so it says little of the carrier and the clock at the pattern's end if the signal
// faded partway through, or if the pattern is so long that they've drifted.

import ./complex { Complex }
import ./filter { Filter, Sample, Strobes }
import ./scan { Guess }
import ./search { Fit }
import ./settings { shortest_pattern }

// The pattern's symbols from `start` up to `end`, and how they fit the recording by themselves.
pub data Anchor { start: Size, end: Size, fit: Fit } where start <= end

// A part that may become the anchor. Its frequency is counted from that of the whole pattern's fit.
data Part { start: Size, end: Size, frequency: F64, merit: F64 } where start <= end

// The carrier and the clock keep their rates for this many symbols.
const longest = 256

// Noise never gives a part this much merit.
const sure_merit = 30.0

// A part needs this much more merit than the whole pattern, which noise seldom gives it.
const margin = 3.0

// Each symbol costs this many nats, about half of what the weakest signal gives. Without that, a
// part could reach across a fade, and its two ends may fit a frequency that's a whole turn out.
const toll = 0.3

// Returns a part of the pattern that the signal filled. That's usually all of it.
pub fn choose(samples: [Sample], filter: Filter, pattern: [Complex], whole: Fit) -> Anchor {
  // Its fit is measured in the samples, against those symbols, where the whole fit puts them.
  claim result.end <= pattern.size and result.end - result.start <= longest
  claim if search.is_measured(samples, filter, pattern, whole) {
    search.is_measured(samples, filter, pattern[result.start..result.end], result.fit)
  }

  claim if whole.time.abs() <= 1e11 and F64(pattern.size) <= 1e11 {
    (result.fit.time - (whole.time + F64(result.start))).abs() <= 0.51
  }

  // Turning each symbol back by what was sent leaves a steady tone, wherever there was a signal.
  strobes = Strobes { first: whole.time, spacing: 1.0, phase: 0.0, frequency: whole.frequency }
  symbols = filter.read(samples, strobes, pattern.size)
  tone = List.filled_by(pattern.size, index => symbols[index] * pattern[index].conj())

  part = latest_part(tone)
  whole_merit = merit_of(pattern.size, whole.score * whole.score)
  if pattern.size <= longest and part.merit <= whole_merit + margin {
    return Anchor { start: 0, end: pattern.size, fit: whole }
  }

  time = whole.time + F64(part.start)
  guess = Guess { time, frequency: whole.frequency + part.frequency, score: 0.0 }
  fit = search.refine(samples, filter, pattern[part.start..part.end], guess)
  Anchor { start: part.start, end: part.end, fit }
}

// Works back from the pattern's end until it finds the signal.
fn latest_part(tone: [Complex]) -> Part {
  claim result.end <= tone.size and result.end - result.start <= longest

  var end = tone.size, best = best_part(tone, end)
  while end > longest and best.merit < sure_merit {
    end -= longest / 2
    part = best_part(tone, end)
    if part.merit > best.merit { best = part }
  }

  best
}

// Returns the best part of the `longest` symbols before `end`, or all of them if none has merit.
fn best_part(tone: [Complex], end: Size) -> Part {
  require end <= tone.size

  claim result.end <= end and result.end - result.start <= longest

  size = min(end, longest)
  start = end - size
  step = size / 32 + 1  // The edges needn't be exact.
  var best = Part { start, end, frequency: 0.0, merit: 0.0 }

  // A fade can pull the whole pattern's fit off by more than a turn over its length.
  for quarter_turns in -8..=8 {
    frequency = F64(quarter_turns) / 4.0 / F64(size)
    steady = List.filled_by(size, at => tone[start + at] * complex.unit(-frequency * F64(at)))
    for first in 0..size by step {
      var sum = complex.zero, energy = 0.0
      for last in first..size {
        sum += steady[last]
        energy += steady[last].power()
        count = last + 1 - first
        if count < shortest_pattern or (size - 1 - last) % step != 0 { continue }

        merit = merit_of(count, sum.power() / (energy * F64(count)))
        if merit > best.merit {
          best = Part { start: start + first, end: start + last + 1, frequency, merit }
        }
      }
    }
  }

  best
}

// Returns how many nats likelier `count` symbols are to be the pattern than to be noise, less their
// toll, if the pattern explains `share` of their power. A fit takes up four of their degrees of
// freedom, and the receiver's own errors are about 20 dB under any signal.
fn merit_of(count: Size, share: F64) -> F64 {
  -F64(count - 2) * (1.01 - share).ln() - toll * F64(count)
}
