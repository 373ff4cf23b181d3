import random

const calm = Wander { phase: 0.0, rate: 0.0, drift: 0.0 }

fn curve(time: F64) -> F64 { 0.3 + 0.01 * time + 1e-6 * time * time / 2.0 }

test "a track learns a drifting phase from noisy readings, forward or backward" {
  direction = each(1.0, -1.0)
  var rng = random.new(1)
  var track = Track.new(Reading { time: 0.0, phase: 0.0, variance: 1.0 }, 0.0, 0.1, 1e-5, calm)
  for index in 1..200 {
    time = direction * 32.0 * F64(index)
    _ = track.observe(Reading { time, phase: curve(time) + 0.01 * rng.normal(), variance: 1e-4 })
  }

  track.move_to(direction * 8000.0)
  expect track.spread() < 0.01
  expect track.phase.is_near(curve(track.time), 3.0 * track.spread())
}

test "a coast adds the same doubt in one step as in many" {
  end = each(1000.0, -1000.0)
  wander = Wander { phase: 1e-5, rate: 1e-11, drift: 1e-16 }
  var leap = Track.new(Reading { time: 0.0, phase: 0.0, variance: 0.01 }, 0.0, 1e-4, 1e-7, wander)
  var walk = copy leap
  leap.move_to(end)
  for index in 1..=10 { walk.move_to(end * F64(index) / 10.0) }

  expect leap.spread() > 0.2
  expect leap.spread().is_near(walk.spread(), 1e-12)
}
