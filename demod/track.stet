// A Kalman filter for a phase that advances with time. One follows the carrier, in turns, and
// another the symbol clock, in symbols. Time is in symbols at the nominal rate.

// A measurement of a phase.
pub data Reading { time: F64, phase: F64, variance: F64 }

// How much variance a phase, its rate and its drift each gain in a symbol.
pub data Wander { phase: F64, rate: F64, drift: F64 }

// How far a reading was from what was predicted, and the variance that was expected of that.
pub data Surprise { error: F64, variance: F64 }

pub type Track {
  pub readonly time: F64,
  pub readonly phase: F64,
  pub readonly rate: F64,
  drift: F64,
  covariance: [[F64; 3]; 3],
  wander: Wander,
}

// Starts a track from a reading and a guess at the rate. Spreads are standard deviations.
pub fn Track.new(
  start: Reading,
  rate: F64,
  rate_spread: F64,
  drift_spread: F64,
  wander: Wander,
) -> Track {
  covariance = [
    [start.variance, 0.0, 0.0],
    [0.0, rate_spread * rate_spread, 0.0],
    [0.0, 0.0, drift_spread * drift_spread],
  ]

  Track { time: start.time, phase: start.phase, rate, drift: 0.0, covariance, wander }
}

// The standard deviation of the phase.
pub fn Track.spread(self) -> F64 { @covariance[0][0].sqrt() }

// The same for the rate.
pub fn Track.rate_spread(self) -> F64 { @covariance[1][1].sqrt() }

// Returns what the track believes of the phase, as if that had been measured.
pub fn Track.reading(self) -> Reading {
  Reading { time: @time, phase: @phase, variance: @covariance[0][0] }
}

// These two leave out the drift, which is too noisy to carry far.
pub fn Track.phase_at(self, time: F64) -> F64 { @phase + @rate * (time - @time) }

pub fn Track.time_of(self, phase: F64) -> F64 { @time + (phase - @phase) / @rate }

// Adds to the phase, which changes how it's counted and not what's known of it.
pub fn Track.shift(edit self, offset: F64) { @phase += offset }

// Coasts to another time, which may be an earlier one.
pub fn Track.move_to(edit self, time: F64) {
  step = time - @time
  [phase, rate, drift] = coast([@phase, @rate, @drift], step)
  (@time, @phase, @rate, @drift) = (time, phase, rate, drift)

  rows = [coast(@covariance[0], step), coast(@covariance[1], step), coast(@covariance[2], step)]
  added = @wander.over(step)
  for i in 0..3 {
    column = coast([rows[0][i], rows[1][i], rows[2][i]], step)
    for j in 0..3 { @covariance[i][j] = column[j] + added[i][j] }
  }
}

// Returns a phase, its rate and its drift a step later.
pub inline fn coast(state: [F64; 3], step: F64) -> [F64; 3] {
  [state[0] + step * (state[1] + step * state[2] / 2.0), state[1] + step * state[2], state[2]]
}

// Returns the covariance that wander adds in a step.
pub fn Wander.over(self, step: F64) -> [[F64; 3]; 3] {
  length = step.abs()
  square = step * step
  of_phase = length * (@phase + square * (@rate / 3.0 + square * @drift / 20.0))
  of_rate = length * (@rate + square * @drift / 3.0)
  phase_rate = length * step * (@rate / 2.0 + square * @drift / 8.0)
  phase_drift = length * square * @drift / 6.0
  rate_drift = length * step * @drift / 2.0
  [
    [of_phase, phase_rate, phase_drift],
    [phase_rate, of_rate, rate_drift],
    [phase_drift, rate_drift, length * @drift],
  ]
}

// Moves to a reading's time, and learns from it.
pub fn Track.observe(edit self, reading: Reading) -> Surprise {
  @move_to(reading.time)
  with_phase = @covariance[0]
  total = with_phase[0] + reading.variance
  surprise = Surprise { error: reading.phase - @phase, variance: total }
  gains = [with_phase[0] / total, with_phase[1] / total, with_phase[2] / total]

  @phase += gains[0] * surprise.error
  @rate += gains[1] * surprise.error
  @drift += gains[2] * surprise.error
  for i in 1..3 {
    for j in 1..3 { @covariance[i][j] -= gains[i] * with_phase[j] }
  }

  // Subtracting here too would lose every digit after a long coast.
  for i in 0..3 {
    @covariance[0][i] = gains[i] * reading.variance
    @covariance[i][0] = gains[i] * reading.variance
  }

  surprise
}
