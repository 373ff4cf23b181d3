// What the receiver believes about the signal while it's in lock.

import math { tau }
import ./anchor { Anchor }
import ./filter { Strobes }
import ./level { Level }
import ./modulation { Modulation }
import ./track { Reading, Track, Wander }

// The clock's phase is the number of the symbol that's arriving. The pattern's first symbol is 0.
pub data Lock { clock: Track, carrier: Track, level: Level }

// A lock whose clock hasn't run away. Any that's kept, or that samples are read with, is one.
pub type SaneLock = Lock where 0.95 <= it.clock.rate <= 1.05

// These set how quickly each track follows a change, and so how much noise it lets in.
pub const clock_wander = Wander { phase: 1e-7, rate: 1e-14, drift: 1e-24 }
pub const carrier_wander = Wander { phase: 1e-7, rate: 2.5e-12, drift: 1e-18 }

// What's expected of a satellite before anything has been measured, as standard deviations.
pub const clock_rate_spread = 3e-4
pub const clock_drift_spread = 1e-10
pub const carrier_drift_spread = 1e-6

pub fn new_clock(start: Reading, rate: F64) -> Track {
  Track.new(start, rate, clock_rate_spread, clock_drift_spread, clock_wander)
}

pub fn new_carrier(start: Reading, rate: F64, rate_spread: F64) -> Track {
  Track.new(start, rate, rate_spread, carrier_drift_spread, carrier_wander)
}

// Returns the lock that the pattern gives. It's set at the anchor's middle, where the errors in
// phase and in frequency are independent. Their variances are the Cramér-Rao bounds.
pub fn Lock.of_pattern(anchor: Anchor, modulation: Modulation) -> SaneLock {
  // The first symbol after the anchor is read just where its fit puts it.
  claim if anchor.fit.time.abs() <= 1e12 and F64(anchor.end) <= 1e12 {
    expected = anchor.fit.time + F64(anchor.end - anchor.start)
    (result.strobes(F64(anchor.end)).first - expected).abs() <= 0.01
  }

  (fit, count) = (anchor.fit, F64(anchor.end - anchor.start))
  level = Level { amplitude: fit.amplitude, power: fit.power, count }

  // The fit took up four of the pattern's degrees of freedom, which hides some of its noise.
  information = 2.0 * level.snr(modulation) * (count - 2.0)
  middle = (count - 1.0) / 2.0
  time = fit.time + middle
  variance = 1.0 / (information * tau * tau)
  carrier = Reading { time, phase: fit.phase + fit.frequency * middle, variance }
  clock = Reading { time, phase: F64(anchor.start) + middle, variance: 1.0 / (3.0 * information) }

  Lock {
    clock: new_clock(clock, 1.0),
    carrier: new_carrier(carrier, fit.frequency, (12.0 * variance).sqrt() / count),
    level,
  }
}

pub fn Lock.move_to(edit self, symbol: F64) {
  time = @clock.time_of(symbol)
  @clock.move_to(time)
  @carrier.move_to(time)
}

// Returns the strobes for the symbols from `first` on.
pub fn Lock.strobes(self, first: F64) -> Strobes {
  require 0.95 <= @clock.rate <= 1.05

  claim identical(result.first, @clock.time_of(first))

  spacing = 1.0 / @clock.rate
  time = @clock.time_of(first)
  Strobes { first: time, spacing, phase: @carrier.phase_at(time), frequency: @carrier.rate }
}

// Tells whether both tracks are too well known to have slipped to a neighbouring symbol or phase.
// A clock that's 1% off has run away, as no real one is that bad.
pub fn Lock.is_sure(self, modulation: Modulation) -> Bool {
  @clock.spread() < 0.13
    and @clock.rate.is_near(1.0, 0.01)
    and @carrier.spread() < modulation.ambiguity() / 9.0
}
