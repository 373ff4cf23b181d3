// Carries a phase across a gap. On the far side it's only known up to a whole number of cycles, and
// a wrong number would shift or invert every later bit. So this says so when it can't be sure.

import math { tau }
import ./track { Reading, Track, Wander }

// What's assumed about a phase before any reading. Spreads are standard deviations.
pub data Prior {
  cycle: F64,
  rate: F64,
  rate_spread: F64,
  drift_spread: F64,
  wander: Wander,

  // How likely this is beside any others that are tried with it.
  weight: F64 = 1.0,
}

// A gap is bridged only if the chance of being wrong is under this.
const most_doubt = 1e-4

// The weight given to a phase having jumped by any amount at all, as when samples were dropped.
// It rejects an offset that's about five standard deviations from a whole number.
const jump_chance = 1e-8

// How steady the oscillators are isn't known. So each of these multiples of the usual wander is
// tried, and counts for as much as it explains the readings. Those over 1 start out as much less
// likely as they're larger.
const phase_scales = [1e-3, 3e-2, 1.0, 10.0, 100.0, 1000.0]
const rate_scales = [1e-7, 3e-6, 1e-4, 3e-3, 0.1, 3.0, 100.0]

// Returns how many cycles the readings `after` the gap are ahead of those `before` it. Each prior
// counts for as much as it explains them.
pub fn cycles_ahead(before: [Reading], after: [Reading], priors: [Prior]) -> Int? {
  claim if result is some(cycles) { -(1 << 53) <= cycles <= 1 << 53 }

  gap = (try after.first()).time - (try before.last()).time

  // Readings that are far from the gap, for its length, take time and say little.
  context = (gap / 8.0).to_int_clamped(64, 2048)
  var steps = List<Step>()
  for prior in priors {
    steps.append(measure_steps(before.last_items(context), after.first_items(context), prior))
  }

  likeliest = try steps.max_by(step => step.log_likelihood)
  cycles = likeliest.cycles.round()
  var right = 0.0, wrong = 0.0
  for step in steps {
    weight = (step.log_likelihood - likeliest.log_likelihood).exp()
    right += weight * step.fit_of(cycles)
    wrong += weight * step.fit_of_others(cycles)
  }

  if wrong < most_doubt * right { cycles.to_int(-(1 << 53), 1 << 53) } else { none }
}

// Measures the step at each multiple of the prior's wander.
fn measure_steps(before: [Reading], after: [Reading], prior: Prior) -> List<Step> {
  require not before.is_empty()

  var steps = List<Step>()
  for phase in phase_scales {
    for rate in rate_scales {
      usual = prior.wander
      wander = Wander {
        phase: phase * usual.phase,
        rate: rate * usual.rate,
        drift: rate * usual.drift,
      }

      var step = measure_step(before, after, Prior { ..prior, wander })
      step.log_likelihood += (prior.weight / (max(phase, 1.0) * max(rate, 1.0))).ln()
      steps.push(step)
    }
  }

  steps
}

// The step at the gap that best explains the readings, and how well it does.
data Step { cycles: F64, variance: F64, log_likelihood: F64 }

// How likely a step of `cycles` is, beside the best one.
fn Step.fit_of(self, cycles: F64) -> F64 { (-(cycles - @cycles).powi(2) / (2.0 * @variance)).exp() }

// The same for all the other whole numbers together, and for a jump.
fn Step.fit_of_others(self, cycles: F64) -> F64 {
  area = (tau * @variance).sqrt()
  if @variance > 0.25 { return area }  // A curve this wide sums to its area.

  var total = jump_chance * area
  for nearby in -2..=2 {
    other = @cycles.round() + F64(nearby)
    if other != cycles { total += @fit_of(other) }
  }

  total
}

// Runs a track through the readings, and a twin through nothing but a step of one cycle. A track is
// linear, so the readings' step is the multiple of the twin's errors that best matches their own.
fn measure_step(before: [Reading], after: [Reading], prior: Prior) -> Step {
  require not before.is_empty()

  start = before[0]
  var track = Track.new(start, prior.rate, prior.rate_spread, prior.drift_spread, prior.wander)
  var twin = Track.new(
    Reading { ..start, phase: 0.0 },
    0.0,
    prior.rate_spread,
    prior.drift_spread,
    prior.wander,
  )

  var misfit = 0.0, overlap = 0.0, information = 0.0
  for (readings, step) in [(before[1..], 0.0), (after, prior.cycle)] {
    for reading in readings {
      surprise = track.observe(reading)
      echo = twin.observe(Reading { ..reading, phase: step }).error
      misfit += surprise.error * surprise.error / surprise.variance + surprise.variance.ln()
      overlap += surprise.error * echo / surprise.variance
      information += echo * echo / surprise.variance
    }
  }

  cycles = overlap / information
  Step { cycles, variance: 1.0 / information, log_likelihood: (cycles * overlap - misfit) / 2.0 }
}
