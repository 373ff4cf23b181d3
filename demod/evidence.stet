// Weighs the evidence that symbols are in lock, against three rivals. Each function sets `weights`
// to the log of how much likelier each symbol is to be in lock than to be its rival.

import math { pi }
import ./complex { Complex }
import ./detector { Detector }
import ./level { strictest_snr }

// The rival is that the signal has gone, leaving noise of the power `measured`.
pub fn weigh_presence(
  detector: Detector,
  symbols: [Complex],
  measured: F64,
  edit weights: List<F64>,
) {
  claim weights.size == symbols.size

  weights.clear()
  (amplitude, noise) = (detector.amplitude, detector.noise)
  power = max(measured, 1e-6 * noise)  // Perfect silence would divide by zero.
  base = (power / noise).ln() - amplitude * amplitude / noise
  slope = 1.0 / power - 1.0 / noise
  for symbol in symbols {
    weights.push(detector.affinity(symbol) + base + slope * symbol.power())
  }
}

// The rival is that the signal is there, but its phase is spinning and isn't being followed.
pub fn weigh_steadiness(detector: Detector, symbols: [Complex], edit weights: List<F64>) {
  claim weights.size == symbols.size

  weights.clear()
  scale = 2.0 * detector.amplitude / detector.noise
  for symbol in symbols {
    weights.push(detector.affinity(symbol) - log_bessel(scale * symbol.power().sqrt()))
  }
}

// ln(I0(x)) - x, where I0 is the Bessel function that averages e^(x cos(phase)) over all phases.
const bessel_steps = 16.0

const bessel_table: List<F64> = List.filled_by(1024, index => {
  x = (F64(index) + 0.5) / bessel_steps
  var total = 0.0
  for point in 0..32 {
    total += (x * ((pi * (F64(point) + 0.5) / 32.0).cos() - 1.0)).exp()
  }

  (total / 32.0).ln()
})

fn log_bessel(x: F64) -> F64 { x + bessel_table[(x * bessel_steps).to_int_clamped(0, 1023)] }

// The clock is judged in groups of at most this many symbols. Even one that's 1.6% off moves only a
// quarter of a symbol in that time.
const timing_group = 16

// A slipping clock is taken to be half a symbol out for this share of the groups. Under 1, a group
// can count far more against the clock than for it, so a slip isn't made up for once it's over.
const astray_share = 0.7

// The clock is judged as if Es/N0 were no more than this. The pulses' overshoot at a group's ends
// would otherwise count against a strong signal.
const timing_snr = 4.0

// The rival is that the clock is slipping. `halfway` has the filter's output before the first
// symbol, and after each one.
pub fn weigh_timing(
  detector: Detector,
  symbols: [Complex],
  halfway: [Complex],
  edit weights: List<F64>,
) {
  require halfway.size == symbols.size + 1

  claim weights.size == symbols.size

  weights.clear()
  scale = min(timing_snr / min(detector.snr, strictest_snr), 1.0)
  var before = detector.affinity(halfway[0])
  while weights.size < symbols.size {
    decreases symbols.size - weights.size

    // The groups are of about the same size, since a very small one would mislead.
    (start, left) = (weights.size, symbols.size - weights.size)
    size = if left <= timing_group { left } else { min(left / 2, timing_group) }

    // This is the log of how much likelier the group is to be on time than half a symbol out.
    var lead = 0.0
    for at in start..start + size {
      after = detector.affinity(halfway[at + 1])
      lead += scale * (detector.affinity(symbols[at]) - (before + after) / 2.0)
      before = after
    }

    weight = -(1.0 - astray_share + astray_share * (-lead).exp()).ln()
    weights.grow_to(start + size, weight / F64(size))
  }
}
