// Finds the opening pattern. The scan proposes places, and the exact score decides.

import ./complex { Complex }
import ./filter { Filter, Sample, Strobes, whole }
import ./scan { Guess, Scanner }

// How the pattern fits the recording at one time and frequency.
pub data Fit {
  time: F64,       // Of the first symbol, in symbols.
  frequency: F64,  // In turns for each symbol.
  phase: F64,      // At the first symbol.
  amplitude: F64,  // Of the part of the filter's output that the pattern explains.
  power: F64,      // Of all the filter's output.

  // The normalized correlation. It's 1 for a perfect copy, whatever its strength.
  score: F64,
}

// A point between those of the scan's grid scores no less than this share of its exact score.
const grid_loss = 0.7

// Returns the first place at which the pattern's score reaches `threshold`.
pub fn find(
  samples: [Sample],
  filter: Filter,
  pattern: [Complex],
  max_frequency: F64,
  threshold: F64,
) -> Fit? {
  require pattern.size >= 2  // One symbol has no frequency. Settings.check asks for more.
  require F64(pattern.size) * filter.samples_per_symbol <= scan.longest_pattern

  claim if result is some(fit) {
    is_measured(samples, filter, pattern, fit) and fit.score >= threshold
  }

  var scanner = Scanner.new(filter, pattern, max_frequency)
  find_between(edit scanner, samples, filter, pattern, threshold, 0.0, F64.infinity())
}

// The same from the time `from` up to `until`, with a scanner that was made for that pattern.
pub fn find_between(
  edit scanner: Scanner,
  samples: [Sample],
  filter: Filter,
  pattern: [Complex],
  threshold: F64,
  from: F64,
  until: F64,
) -> Fit? {
  claim if result is some(fit) {
    is_measured(samples, filter, pattern, fit) and fit.score >= threshold
  }

  // A slightly wrong symbol rate mustn't hide a pattern that ends with the recording.
  latest = F64(samples.size) / filter.samples_per_symbol - F64(pattern.size - 1) + 0.5
  var found: Fit? = none, settled_by = until

  // A peak at the first sample needs a guess before it.
  first = (from * filter.samples_per_symbol).to_int_clamped(0, samples.size)
  var start = first - whole(filter.samples_per_symbol.ceil())
  while start < samples.size and F64(start) / filter.samples_per_symbol <= settled_by {
    for guess in scanner.scan(samples, start, grid_loss * threshold) {
      if guess.time > settled_by or guess.time > latest { return found }

      // Where there's little noise, most guesses are ringing, which one exact score shows. The bar
      // is low, since a tone beside the signal makes the score fall steeply around its peak.
      rough = fit_at(samples, filter, pattern, guess.time, guess.frequency)
      if rough.score < grid_loss * grid_loss * threshold { continue }

      closest = refine(samples, filter, pattern, guess)
      is_better = found is not some(earlier) or closest.beats(earlier)
      if closest.score >= threshold and is_better {
        // A pattern that repeats part of itself also fits a little early, so a better fit that
        // overlaps this one replaces it.
        (found, settled_by) = (closest, closest.time + F64(pattern.size - 1))
      }
    }

    start += scanner.hop
  }

  found
}

// A signal's edge, seen from a whole symbol rate away, is a faint copy of it. That may score
// higher, if a tone is beside the other edge. So of two fits that are far apart, the stronger is
// better.
fn Fit.beats(self, other: Fit) -> Bool {
  is_far = (@frequency - other.frequency).abs() > 0.5
  if is_far { @amplitude > other.amplitude } else { @score > other.score }
}

// Climbs from a guess to the best fit near it, in ever smaller steps.
pub fn refine(samples: [Sample], filter: Filter, pattern: [Complex], guess: Guess) -> Fit {
  claim is_measured(samples, filter, pattern, result)
  claim if guess.time.abs() <= 1e12 { (result.time - guess.time).abs() <= 0.505 }

  var best = fit_at(samples, filter, pattern, guess.time, guess.frequency)
  var time_step = 0.25, frequency_step = 0.25 / F64(pattern.size)
  for round in 0..7 {
    // The steps add up to half a symbol, and each round may add a little rounding.
    invariant 0.0 <= time_step <= 0.25
    invariant if guess.time.abs() <= 1e12 {
      (best.time - guess.time).abs() <= 0.5 - 2.0 * time_step + 0.0007 * F64(round)
    }

    (earlier, later) = (best.time - time_step, best.time + time_step)
    best = best.or_better(fit_at(samples, filter, pattern, earlier, best.frequency))
    best = best.or_better(fit_at(samples, filter, pattern, later, best.frequency))

    (lower, higher) = (best.frequency - frequency_step, best.frequency + frequency_step)
    best = best.or_better(fit_at(samples, filter, pattern, best.time, lower))
    best = best.or_better(fit_at(samples, filter, pattern, best.time, higher))

    (time_step, frequency_step) = (time_step / 2.0, frequency_step / 2.0)
  }

  best
}

fn Fit.or_better(self, other: Fit) -> Fit {
  if other.score > @score { other } else { self }
}

// All of `fit` is what the samples show at its time and frequency.
pub spec fn is_measured(samples: [Sample], filter: Filter, pattern: [Complex], fit: Fit) -> Bool {
  identical(fit, fit_at(samples, filter, pattern, fit.time, fit.frequency))
}

pub fn fit_at(
  samples: [Sample],
  filter: Filter,
  pattern: [Complex],
  time: F64,
  frequency: F64,
) -> Fit {
  claim identical(result.time, time) and identical(result.frequency, frequency)
  claim never panics
  claim terminates

  strobes = Strobes { first: time, spacing: 1.0, phase: 0.0, frequency }
  symbols = filter.read(samples, strobes, pattern.size)
  var sum = complex.zero, energy = 0.0
  for index, symbol in symbols {
    sum += symbol * pattern[index].conj()
    energy += symbol.power()
  }

  amplitude = sum.power().sqrt() / F64(pattern.size)
  power = energy / F64(pattern.size)
  score = if power > 0.0 { amplitude / power.sqrt() } else { 0.0 }
  Fit { time, frequency, phase: sum.angle(), amplitude, power, score }
}
