import random
import ./lock
import ./track { Track }

const quarter_turns = Prior {
  cycle: 0.25,
  rate: 0.01,
  rate_spread: 0.05,
  drift_spread: lock.carrier_drift_spread,
  wander: lock.carrier_wander,
}

// A drifting carrier that's read every 32 symbols, `count` times on each side of a gap. Its phase
// also takes a random step of `jitter` in each symbol.
fn bridged(count: Size, gap: Size, step: F64, jitter: F64 = 0.0, seed: Int = 1) -> Int? {
  var rng = random.new(seed), readings = List<Reading>(), time = 0.0, walk = 0.0
  for index in 0..2 * count {
    elapsed = if index == count { F64(gap) } else { 32.0 }
    time += elapsed
    walk += jitter * elapsed.sqrt() * rng.normal() + if index == count { step } else { 0.0 }
    phase = walk + 0.01 * time + 1e-7 * time * time / 2.0 + 0.01 * rng.normal()
    readings.push(Reading { time, phase, variance: 1e-4 })
  }

  cycles_ahead(readings[..count], readings[count..], [quarter_turns])
}

test "whole cycles are counted across a gap" {
  cycles = each(-41, 0, 1)
  expect bridged(100, each(40, 3000), 0.25 * F64(cycles)) == cycles
}

test "a gap that's long for what's on each side of it isn't bridged" {
  expect bridged(10, each(10_000, 1_000_000_000), 0.0) is none
  expect bridged(0, 40, 0.0) is none
}

test "a jump by part of a cycle isn't bridged" {
  expect bridged(100, 40, each(0.08, 0.125, -0.17)) is none
}

test "an unsteady oscillator is bridged over a short gap, and not over a long one" {
  seed = each(1..6)
  expect bridged(100, 40, 0.25, jitter: 2e-3, seed: seed) == 1
  expect bridged(100, 5000, 0.25, jitter: 2e-3, seed: seed) is none
}

test "a rate that may be far off has to be shown by the readings" {
  near = Prior { ..quarter_turns, cycle: 1.0, rate: 1.0, rate_spread: 9e-4 }
  far = Prior { ..near, rate_spread: 0.01, weight: 0.01 }
  readings = List.filled_by(16, index => {
    time = 32.0 * F64(index)
    Reading { time, phase: 1.008 * time, variance: 1e-3 }
  })

  // A clock that's 0.8% fast gains a whole symbol between these two.
  expect cycles_ahead(readings[..1], readings[4..5], [near]) == 1
  expect cycles_ahead(readings[..1], readings[4..5], [near, far]) is none
  expect cycles_ahead(readings[..6], readings[9..], [near, far]) == 0
}

// Measures a step the slow way, with one Track for the readings and another for its twin.
fn plain_step(before: [Reading], after: [Reading], prior: Prior, wander: Wander) -> Step {
  start = before[0]
  var track = Track.new(start, prior.rate, prior.rate_spread, prior.drift_spread, wander)
  var twin =
    Track.new(Reading { ..start, phase: 0.0 }, 0.0, prior.rate_spread, prior.drift_spread, wander)
  var misfit = 0.0, overlap = 0.0, information = 0.0
  for (readings, step) in [(before[1..], 0.0), (after, prior.cycle)] {
    for reading in readings {
      surprise = track.observe(reading)
      twin_error = twin.observe(Reading { ..reading, phase: step }).error
      misfit += surprise.error.powi(2) / surprise.variance
        + (surprise.variance / reading.variance).ln()
      overlap += surprise.error * twin_error / surprise.variance
      information += twin_error * twin_error / surprise.variance
    }
  }

  cycles = overlap / information
  Step { cycles, variance: 1.0 / information, log_likelihood: (cycles * overlap - misfit) / 2.0 }
}

// Readings of a steady carrier, at uneven times from `start` on.
fn steady_readings(count: Size, start: F64, phase: F64) -> List<Reading> {
  var rng = random.new(count)
  List.filled_by(count, index => {
    (time, spread) = (start + 32.0 * F64(index) + 20.0 * rng.float(), 0.002 + 0.02 * rng.float())
    Reading { time, phase: phase + 0.01 * time + spread * rng.normal(), variance: spread * spread }
  })
}

test "the bank measures what a pair of tracks would, at every scale" {
  before = steady_readings(each(2, 17, 300), 0.0, 0.0)
  after = steady_readings(each(1, 40), each(10_000.0, 200_000.0), 0.3)
  prior = Prior { ..quarter_turns, weight: 0.1 }
  steps = measure_steps(before, after, prior)
  expect steps.size == phase_scales.size * rate_scales.size

  var at = 0
  for phase in phase_scales {
    for rate in rate_scales {
      usual = prior.wander
      wander = Wander {
        phase: phase * usual.phase,
        rate: rate * usual.rate,
        drift: rate * usual.drift,
      }

      plain = plain_step(before, after, prior, wander)
      weight = prior.weight / (max(phase, 1.0) * max(rate, 1.0))
      expect steps[at].cycles.is_near(plain.cycles, 1e-4 * plain.variance.sqrt())
      expect (steps[at].variance / plain.variance).is_near(1.0, 1e-4)
      expect steps[at].log_likelihood.is_near(plain.log_likelihood + weight.ln(), 1e-3)
      at += 1
    }
  }
}

test "there are enough readings after a gap just when no later one is looked at" {
  before = steady_readings(100, 0.0, 0.0)
  var after = steady_readings(200, each(3300.0, 4200.0), 0.25)
  enough = List.filled_by(200, count => has_enough(before, after[..count])).find(true)
    else panic("never enough")

  after[enough].phase = F64.nan()
  expect cycles_ahead(before, after, [quarter_turns]) == 1
  after[enough - 1].phase = F64.nan()
  expect cycles_ahead(before, after, [quarter_turns]) is none
}
