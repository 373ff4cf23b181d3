// Measures how far the carrier and the clock are off, from symbols and the decisions made on them.

import math { pi, tau }
import ./complex { Complex, correlate }
import ./detector { Detector }

// How far a phase is ahead of what was assumed.
pub data Offset { ahead: F64, variance: F64 }

// The share of its information that a measurement keeps when doubtful bits leak into each other.
fn efficiency_of(detector: Detector) -> F64 { 1.0 - (1.0 + detector.bit_snr) * detector.bit_error }

// Tells whether the symbols mostly step round the same way, by a quarter turn each. They're then
// nearly a tone, in which a late clock looks just like a turned carrier.
pub fn is_circling(detector: Detector, decisions: [Complex]) -> Bool {
  if decisions.size < 2 { return false }

  // This is 1 or -1 if they all do, and about 0 for random bits, though less so for only a few.
  (steps, certainty) = (F64(decisions.size - 1), 1.0 - detector.bit_error)
  turn = correlate(decisions[1..], decisions[..decisions.size - 1]).im / steps / certainty.powi(2)
  turn * turn > 0.25 + 1.0 / steps
}

// Measures the carrier, in turns.
pub fn of_carrier(detector: Detector, symbols: [Complex], decisions: [Complex]) -> Offset {
  require decisions.size == symbols.size

  efficiency = match detector.modulation {
    :bpsk => 1.0 - detector.bit_error
    :qpsk => efficiency_of(detector)
  }

  weight = efficiency * F64(symbols.size)
  Offset {
    ahead: correlate(symbols, decisions).im / (detector.amplitude * weight * tau),
    variance: 1.0 / (2.0 * detector.snr * weight * tau * tau),
  }
}

// A pulse with a wider rolloff than this is nearly flat at the next symbol, so it shows little of
// the clock there.
const widest_for_symbols = 0.8

// Measures the clock, in symbols. Returns none if the bits change too little to show it. `halfway`
// has the filter's output before the first symbol, and after each one.
pub fn of_clock(
  detector: Detector,
  symbols: [Complex],
  halfway: [Complex],
  decisions: [Complex],
  rolloff: F64,
) -> Offset? {
  require decisions.size == symbols.size, halfway.size == symbols.size + 1

  if symbols.size < 3 { return none }

  if rolloff > widest_for_symbols {
    clock_by_halfway(detector, halfway, decisions)
  } else {
    clock_by_symbols(detector, symbols, decisions, rolloff)
  }
}

// A late clock reads some of the next symbol into each one. This is Mueller and Müller's method.
fn clock_by_symbols(
  detector: Detector,
  symbols: [Complex],
  decisions: [Complex],
  rolloff: F64,
) -> Offset? {
  require decisions.size == symbols.size

  var lean = 0.0, change = 0.0
  for index in 1..symbols.size {
    lean += (symbols[index - 1] * decisions[index].conj()).re
    lean -= (symbols[index] * decisions[index - 1].conj()).re
    if index >= 2 { change += (decisions[index] - decisions[index - 2]).power() }
  }

  activity = try activity_of(detector, change, symbols.size - 2)
  worth = efficiency_of(detector) * activity * F64(symbols.size - 1)
  clock_by_lean(detector, lean, crossing_slope(rolloff), worth)
}

// Returns how steeply a filtered pulse crosses zero at the next symbol.
fn crossing_slope(rolloff: F64) -> F64 {
  if rolloff.is_near(0.5, 1e-6) { return pi / 4.0 }
  (pi * rolloff).cos() / (1.0 - 4.0 * rolloff * rolloff)
}

// How steeply a pulse with a wide rolloff falls halfway to the next symbol, to within 3%.
const halfway_slope = 1.46

// Between two symbols that differ, a late clock reads the filter's output nearer to the second.
fn clock_by_halfway(detector: Detector, halfway: [Complex], decisions: [Complex]) -> Offset? {
  require halfway.size == decisions.size + 1

  var lean = 0.0, change = 0.0
  for index in 1..decisions.size {
    step = decisions[index] - decisions[index - 1]
    lean += (halfway[index] * step.conj()).re
    change += step.power()
  }

  activity = try activity_of(detector, change, decisions.size - 1)
  worth = (1.0 - detector.bit_error) * activity * F64(decisions.size - 1)
  clock_by_lean(detector, lean, halfway_slope, worth)
}

// Returns 1 if `count` pairs of decisions differ by as much power as random bits' do, and 0 if they
// differ only by noise. Returns none if that's too little to show the clock.
fn activity_of(detector: Detector, change: F64, count: Int) -> F64? {
  certainty = 1.0 - detector.bit_error
  activity = (change / (2.0 * F64(count)) / certainty - detector.bit_error) / certainty
  if activity < 0.3 { none } else { activity }
}

// Turns a lean into an offset. `worth` is how many sure and random symbols would show as much.
fn clock_by_lean(detector: Detector, lean: F64, slope: F64, worth: F64) -> Offset {
  weight = 2.0 * slope * worth
  Offset {
    ahead: lean / (detector.amplitude * weight),
    variance: 1.0 / (2.0 * detector.snr * slope * weight),
  }
}
