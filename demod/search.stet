// Finds the opening pattern. The scan proposes places, and the exact score decides.

import ./complex { Complex }
import ./filter { Filter, Sample, Strobes, whole }
import ./scan { Guess, Scanner }

// How the pattern fits the recording at one time and frequency.
pub data Fit {
  time: F64,       // Of the first symbol, in symbols.
  frequency: F64,  // In turns for each symbol.
  phase: F64,      // At the first symbol.
  amplitude: F64,  // Of the part of the filter's output that the pattern explains.
  power: F64,      // Of all the filter's output.

  // The normalized correlation. It's 1 for a perfect copy, whatever its strength.
  score: F64,
}

// What counts as a copy of the pattern. Its score has to reach the threshold, and it's looked for
// up to `max_frequency` to each side, in turns for each symbol.
pub data Target { pattern: List<Complex>, threshold: F64, max_frequency: F64 }

// The fit is what the samples show, and it clears the threshold.
pub spec fn Target.accepts(self, samples: [Sample], filter: Filter, fit: Fit) -> Bool {
  is_measured(samples, filter, @pattern, fit) and fit.score >= @threshold
}

// Returns the first copy in the recording.
pub fn find(samples: [Sample], filter: Filter, target: Target) -> Fit? {
  require target.pattern.size >= 2  // One symbol has no frequency. Settings.check asks for more.
  proved require scan.can_scan(filter, target.pattern)

  claim if result is some(fit) { target.accepts(samples, filter, fit) }

  var finder = Finder.new(samples, filter, target)
  finder.first_between(0.0, F64.infinity())
}

// Finds a target's copies in one recording. It makes its own scanner, so that always matches.
pub type Finder {
  pub readonly samples: [Sample],
  pub readonly filter: read Filter,
  pub readonly target: read Target,
  scanner: Scanner,
}

pub spec fn Finder.is_for(self, samples: [Sample], filter: Filter, target: Target) -> Bool {
  identical(@samples, samples) and identical(@filter, filter) and identical(@target, target)
}

// It tries all of the target's frequencies.
pub fn Finder.new(samples: [Sample], filter: Filter, target: Target) -> Finder {
  proved require scan.can_scan(filter, target.pattern)

  claim result.is_for(samples, filter, target)

  Finder.near(samples, filter, target, 0.0, target.max_frequency)
}

// It tries only those within `slack` of `frequency`, which may be past the target's largest.
pub fn Finder.near(
  samples: [Sample],
  filter: Filter,
  target: Target,
  frequency: F64,
  slack: F64,
) -> Finder {
  proved require scan.can_scan(filter, target.pattern)

  claim result.is_for(samples, filter, target)

  Finder { samples, filter, target, scanner: Scanner.new(filter, target.pattern, slack, frequency) }
}

// A point between those of the scan's grid scores no less than this share of its exact score.
const grid_loss = 0.7

// Returns the first copy from the time `from` up to `until`. The ends aren't exact: it may return
// one that's a symbol or two too early, or a better one that overlaps the first and is too late.
pub fn Finder.first_between(edit self, from: F64, until: F64) -> Fit? {
  claim if result is some(fit) { @target.accepts(@samples, @filter, fit) }

  samples = @samples
  filter = @filter
  pattern = @target.pattern
  threshold = @target.threshold

  // A slightly wrong symbol rate mustn't hide a pattern that ends with the recording.
  latest = F64(samples.size) / filter.samples_per_symbol - F64(pattern.size - 1) + 0.5
  var found: Fit? = none, settled_by = until

  // A peak at the first sample needs a guess before it.
  first = (from * filter.samples_per_symbol).to_int_clamped(0, samples.size)
  var start = first - whole(filter.samples_per_symbol.ceil())
  while start < samples.size and F64(start) / filter.samples_per_symbol <= settled_by {
    for guess in @scanner.scan(samples, start, grid_loss * threshold) {
      if guess.time > settled_by or guess.time > latest { return found }

      // Where there's little noise, most guesses are ringing, which one exact score shows. The bar
      // is low, since a tone beside the signal makes the score fall steeply around its peak.
      rough = fit_at(samples, filter, pattern, guess.time, guess.frequency)
      if rough.score < grid_loss * grid_loss * threshold { continue }

      closest = refine(samples, filter, pattern, guess)
      is_better = found is not some(earlier) or closest.beats(earlier)
      if closest.score >= threshold and is_better {
        // A pattern that repeats part of itself also fits a little early, so a better fit that
        // overlaps this one replaces it.
        (found, settled_by) = (closest, closest.time + F64(pattern.size - 1))
      }
    }

    start += @scanner.hop
  }

  found
}

// A signal's edge, seen from a whole symbol rate away, is a faint copy of it. That may score
// higher, if a tone is beside the other edge. So of two fits that are far apart, the stronger is
// better.
fn Fit.beats(self, other: Fit) -> Bool {
  is_far = (@frequency - other.frequency).abs() > 0.5
  if is_far { @amplitude > other.amplitude } else { @score > other.score }
}

// Climbs from a guess to the best fit near it, in ever smaller steps.
pub fn refine(samples: [Sample], filter: Filter, pattern: [Complex], guess: Guess) -> Fit {
  claim is_measured(samples, filter, pattern, result)
  claim if guess.time.abs() <= 1e12 { (result.time - guess.time).abs() <= 0.505 }

  var best = fit_at(samples, filter, pattern, guess.time, guess.frequency)
  var time_step = 0.25, frequency_step = 0.25 / F64(pattern.size)
  for round in 0..7 {
    // The steps add up to half a symbol, and each round may add a little rounding.
    invariant 0.0 <= time_step <= 0.25
    invariant if guess.time.abs() <= 1e12 {
      (best.time - guess.time).abs() <= 0.5 - 2.0 * time_step + 0.0007 * F64(round)
    }

    (earlier, later) = (best.time - time_step, best.time + time_step)
    best = best.or_better(fit_at(samples, filter, pattern, earlier, best.frequency))
    best = best.or_better(fit_at(samples, filter, pattern, later, best.frequency))

    (lower, higher) = (best.frequency - frequency_step, best.frequency + frequency_step)
    best = best.or_better(fit_at(samples, filter, pattern, best.time, lower))
    best = best.or_better(fit_at(samples, filter, pattern, best.time, higher))

    (time_step, frequency_step) = (time_step / 2.0, frequency_step / 2.0)
  }

  best
}

fn Fit.or_better(self, other: Fit) -> Fit {
  if other.score > @score { other } else { self }
}

// All of `fit` is what the samples show at its time and frequency.
pub spec fn is_measured(samples: [Sample], filter: Filter, pattern: [Complex], fit: Fit) -> Bool {
  identical(fit, fit_at(samples, filter, pattern, fit.time, fit.frequency))
}

pub fn fit_at(
  samples: [Sample],
  filter: Filter,
  pattern: [Complex],
  time: F64,
  frequency: F64,
) -> Fit {
  claim identical(result.time, time) and identical(result.frequency, frequency)
  claim never panics
  claim terminates

  strobes = Strobes { first: time, spacing: 1.0, phase: 0.0, frequency }
  symbols = filter.read(samples, strobes, pattern.size)
  var sum = complex.zero, energy = 0.0
  for index, symbol in symbols {
    sum += symbol * pattern[index].conj()
    energy += symbol.power()
  }

  amplitude = sum.power().sqrt() / F64(pattern.size)
  power = energy / F64(pattern.size)
  score = if power > 0.0 { amplitude / power.sqrt() } else { 0.0 }
  Fit { time, frequency, phase: sum.angle(), amplitude, power, score }
}
