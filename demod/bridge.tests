import random
import ./lock

const quarter_turns = Prior {
  cycle: 0.25,
  rate: 0.01,
  rate_spread: 0.05,
  drift_spread: lock.carrier_drift_spread,
  wander: lock.carrier_wander,
}

// A drifting carrier that's read every 32 symbols, `count` times on each side of a gap. Its phase
// also takes a random step of `jitter` in each symbol.
fn bridged(count: Size, gap: Size, step: F64, jitter: F64 = 0.0, seed: Int = 1) -> Int? {
  var rng = random.new(seed), readings = List<Reading>(), time = 0.0, walk = 0.0
  for index in 0..2 * count {
    elapsed = if index == count { F64(gap) } else { 32.0 }
    time += elapsed
    walk += jitter * elapsed.sqrt() * rng.normal() + if index == count { step } else { 0.0 }
    phase = walk + 0.01 * time + 1e-7 * time * time / 2.0 + 0.01 * rng.normal()
    readings.push(Reading { time, phase, variance: 1e-4 })
  }

  cycles_ahead(readings[..count], readings[count..], [quarter_turns])
}

test "whole cycles are counted across a gap" {
  cycles = each(-41, 0, 1)
  expect bridged(100, each(40, 3000), 0.25 * F64(cycles)) == cycles
}

test "a gap that's long for what's on each side of it isn't bridged" {
  expect bridged(10, each(10_000, 1_000_000_000), 0.0) is none
  expect bridged(0, 40, 0.0) is none
}

test "a jump by part of a cycle isn't bridged" {
  expect bridged(100, 40, each(0.08, 0.125, -0.17)) is none
}

test "an unsteady oscillator is bridged over a short gap, and not over a long one" {
  seed = each(1..6)
  expect bridged(100, 40, 0.25, jitter: 2e-3, seed: seed) == 1
  expect bridged(100, 5000, 0.25, jitter: 2e-3, seed: seed) is none
}

test "a rate that may be far off has to be shown by the readings" {
  near = Prior { ..quarter_turns, cycle: 1.0, rate: 1.0, rate_spread: 9e-4 }
  far = Prior { ..near, rate_spread: 0.01, weight: 0.01 }
  readings = List.filled_by(16, index => {
    time = 32.0 * F64(index)
    Reading { time, phase: 1.008 * time, variance: 1e-3 }
  })

  // A clock that's 0.8% fast gains a whole symbol between these two.
  expect cycles_ahead(readings[..1], readings[4..5], [near]) == 1
  expect cycles_ahead(readings[..1], readings[4..5], [near, far]) is none
  expect cycles_ahead(readings[..6], readings[9..], [near, far]) == 0
}
