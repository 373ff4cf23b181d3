// Judges symbols that have had their carrier removed: which bits they hold, how far the carrier and
// the clock are off, and whether they're a signal at all.

import math { pi, tau }
import ./complex { Complex, correlate }
import ./level { Level, strictest_snr }
import ./modulation { Modulation }
import ./output { Confidence }

// A confidence is a bit's log-likelihood ratio, in this many steps for each nat.
const steps_per_nat = 8.0

// How far a phase is ahead of what was assumed.
pub data Offset { ahead: F64, variance: F64 }

// What's expected of symbols at one level.
pub type Detector {
  pub readonly modulation: Modulation,
  snr: F64,
  amplitude: F64,

  // These two take `strictest_snr` into account. The gain turns I or Q into a log-likelihood ratio.
  noise: F64,
  gain: F64,

  // For one bit, its own signal-to-noise ratio, and the mean square error of a soft decision.
  bit_snr: F64,
  bit_error: F64,
}

pub fn Detector.new(modulation: Modulation, level: Level) -> Detector {
  snr = level.snr(modulation)
  amplitude = (level.power * snr / (1.0 + snr)).sqrt()
  noise = amplitude * amplitude / min(snr, strictest_snr)
  bits = F64(modulation.bits_per_symbol)
  bit_snr = 2.0 * min(snr, strictest_snr) / bits

  // This is a fit to an integral that has no closed form.
  bit_error = (-bit_snr / 2.0).exp() / (1.0 + 0.77 * bit_snr).sqrt()
  Detector {
    modulation,
    snr,
    amplitude,
    noise,
    gain: 4.0 * amplitude / bits.sqrt() / noise,
    bit_snr,
    bit_error,
  }
}

// Adds the confidence of each bit in `symbols` to `bits`.
pub fn Detector.add_bits(self, symbols: [Complex], edit bits: List<Confidence>) {
  claim bits.size == (old bits).size + symbols.size * @modulation.bits_per_symbol
  claim bits[..(old bits).size] == old bits

  // Each symbol's bits go in its own place, with I before Q.
  claim every at, symbol in symbols {
    place = (old bits).size + at * @modulation.bits_per_symbol
    bits[place] == confidence(symbol.re * @scale())
      and (@modulation is :bpsk or bits[place + 1] == confidence(symbol.im * @scale()))
  }

  scale = @scale()
  for symbol in symbols {
    bits.push(confidence(symbol.re * scale))
    if @modulation is :qpsk { bits.push(confidence(symbol.im * scale)) }
  }
}

// What turns I or Q into a confidence.
fn Detector.scale(self) -> F64 { steps_per_nat * @gain * @snr / min(@snr, strictest_snr) }

fn confidence(steps: F64) -> Confidence {
  claim (result < 0) == (steps < 0.0)

  size = i8((steps.abs() + 0.5).to_int_clamped(1, 127))
  if steps < 0.0 { -size } else { size }
}

// For a log-likelihood ratio x that isn't negative, tanh(x / 2) and ln((1 + e^-x) / 2).
data Softness { mean: F64, excess: F64 }

const softness_steps = 32.0

const softness_table: List<Softness> = List.filled_by(512, index => {
  ratio = (F64(index) + 0.5) / softness_steps
  Softness { mean: (ratio / 2.0).tanh(), excess: ((1.0 + (-ratio).exp()) / 2.0).ln() }
})

fn softness(ratio: F64) -> Softness {
  softness_table[(ratio.abs() * softness_steps).to_int_clamped(0, 511)]
}

// Returns the mean of the symbols that may have been sent, weighted by how likely each is.
pub fn Detector.decide(self, symbol: Complex) -> Complex {
  re = softness(symbol.re * @gain).mean.copysign(symbol.re)
  match @modulation {
    :bpsk => Complex { re, im: 0.0 }
    :qpsk => Complex { re, im: softness(symbol.im * @gain).mean.copysign(symbol.im) } * 0.5.sqrt()
  }
}

// What symbols may be, other than a signal in lock. It may be gone, leaving noise of some power, or
// it may be there with a phase that isn't being followed.
pub type Rival = noise(F64) | spinning

// Sets `weights` to the log of how much likelier each symbol is to be in lock than to be the rival.
pub fn Detector.weigh(self, symbols: [Complex], rival: Rival, edit weights: List<F64>) {
  claim weights.size == symbols.size

  weights.clear()
  match rival {
    :noise(measured) => {
      power = max(measured, 1e-6 * @noise)  // Perfect silence would divide by zero.
      base = (power / @noise).ln() - @amplitude * @amplitude / @noise
      slope = 1.0 / power - 1.0 / @noise
      for symbol in symbols {
        weights.push(@affinity(symbol) + base + slope * symbol.power())
      }
    }
    :spinning => {
      scale = 2.0 * @amplitude / @noise
      for symbol in symbols {
        weights.push(@affinity(symbol) - log_bessel(scale * symbol.power().sqrt()))
      }
    }
  }
}

// The clock is judged in groups of at most this many symbols. Even one that's 1.6% off moves only a
// quarter of a symbol in that time.
const timing_group = 16

// A slipping clock is taken to be half a symbol out for this share of the groups. Under 1, a group
// can count far more against the clock than for it, so a slip isn't made up for once it's over.
const astray_share = 0.7

// The clock is judged as if Es/N0 were no more than this. The pulses' overshoot at a group's ends
// would otherwise count against a strong signal.
const timing_snr = 4.0

// Sets `weights` to the log of how much likelier each symbol is to be on time than to be read by a
// slipping clock. `halfway` has the filter's output before the first symbol, and after each one.
pub fn Detector.weigh_timing(
  self,
  symbols: [Complex],
  halfway: [Complex],
  edit weights: List<F64>,
) {
  require halfway.size == symbols.size + 1

  claim weights.size == symbols.size

  weights.clear()
  scale = min(timing_snr / min(@snr, strictest_snr), 1.0)
  var before = @affinity(halfway[0])
  while weights.size < symbols.size {
    decreases symbols.size - weights.size

    // The groups are of about the same size, since a very small one would mislead.
    (start, left) = (weights.size, symbols.size - weights.size)
    size = if left <= timing_group { left } else { min(left / 2, timing_group) }

    // This is the log of how much likelier the group is to be on time than half a symbol out.
    var lead = 0.0
    for at in start..start + size {
      after = @affinity(halfway[at + 1])
      lead += scale * (@affinity(symbols[at]) - (before + after) / 2.0)
      before = after
    }

    weight = -(1.0 - astray_share + astray_share * (-lead).exp()).ln()
    weights.grow_to(start + size, weight / F64(size))
  }
}

// The part of a symbol's log-likelihood in lock that depends on its phase.
fn Detector.affinity(self, symbol: Complex) -> F64 {
  match @modulation {
    :bpsk => log_cosh_half(symbol.re * @gain)
    :qpsk => log_cosh_half(symbol.re * @gain) + log_cosh_half(symbol.im * @gain)
  }
}

// ln(I0(x)) - x, where I0 is the Bessel function that averages e^(x cos(phase)) over all phases.
const bessel_steps = 16.0

const bessel_table: List<F64> = List.filled_by(1024, index => {
  x = (F64(index) + 0.5) / bessel_steps
  var total = 0.0
  for point in 0..32 {
    total += (x * ((pi * (F64(point) + 0.5) / 32.0).cos() - 1.0)).exp()
  }

  (total / 32.0).ln()
})

fn log_bessel(x: F64) -> F64 { x + bessel_table[(x * bessel_steps).to_int_clamped(0, 1023)] }

fn log_cosh_half(ratio: F64) -> F64 { ratio.abs() / 2.0 + softness(ratio).excess }

// The share of its information that a measurement keeps when doubtful bits leak into each other.
fn Detector.efficiency(self) -> F64 { 1.0 - (1.0 + @bit_snr) * @bit_error }

// Tells whether the symbols mostly step round the same way, by a quarter turn each. They're then
// nearly a tone, in which a late clock looks just like a turned carrier.
pub fn Detector.is_circling(self, decisions: [Complex]) -> Bool {
  if decisions.size < 2 { return false }

  // This is 1 or -1 if they all do, and about 0 for random bits, though less so for only a few.
  (steps, certainty) = (F64(decisions.size - 1), 1.0 - @bit_error)
  turn = correlate(decisions[1..], decisions[..decisions.size - 1]).im / steps / certainty.powi(2)
  turn * turn > 0.25 + 1.0 / steps
}

// Measures the carrier, in turns.
pub fn Detector.carrier_offset(self, symbols: [Complex], decisions: [Complex]) -> Offset {
  require decisions.size == symbols.size

  efficiency = match @modulation {
    :bpsk => 1.0 - @bit_error
    :qpsk => @efficiency()
  }

  weight = efficiency * F64(symbols.size)
  Offset {
    ahead: correlate(symbols, decisions).im / (@amplitude * weight * tau),
    variance: 1.0 / (2.0 * @snr * weight * tau * tau),
  }
}

// A pulse with a wider rolloff than this is nearly flat at the next symbol, so it shows little of
// the clock there.
const widest_for_symbols = 0.8

// How steeply such a pulse falls halfway to the next symbol, to within 3%.
const halfway_slope = 1.46

// Measures the clock, in symbols. Returns none if the bits change too little to show it. `halfway`
// has the filter's output before the first symbol, and after each one.
pub fn Detector.clock_offset(
  self,
  symbols: [Complex],
  halfway: [Complex],
  decisions: [Complex],
  rolloff: F64,
) -> Offset? {
  require decisions.size == symbols.size, halfway.size == symbols.size + 1

  if symbols.size < 3 { return none }
  if rolloff > widest_for_symbols { return @offset_by_halfway(halfway, decisions) }

  // This is Mueller and Müller's method.
  var lean = 0.0, change = 0.0
  for index in 1..symbols.size {
    lean += (symbols[index - 1] * decisions[index].conj()).re
    lean -= (symbols[index] * decisions[index - 1].conj()).re
    if index >= 2 { change += (decisions[index] - decisions[index - 2]).power() }
  }

  activity = try @activity(change, symbols.size - 2)
  @offset_of(lean, crossing_slope(rolloff), @efficiency() * activity * F64(symbols.size - 1))
}

// Between two symbols that differ, a late clock reads the filter's output nearer to the second.
fn Detector.offset_by_halfway(self, halfway: [Complex], decisions: [Complex]) -> Offset? {
  require halfway.size == decisions.size + 1

  var lean = 0.0, change = 0.0
  for index in 1..decisions.size {
    step = decisions[index] - decisions[index - 1]
    lean += (halfway[index] * step.conj()).re
    change += step.power()
  }

  activity = try @activity(change, decisions.size - 1)
  @offset_of(lean, halfway_slope, (1.0 - @bit_error) * activity * F64(decisions.size - 1))
}

// Returns 1 if `count` pairs of decisions differ by as much power as random bits' do, and 0 if they
// differ only by noise. Returns none if that's too little to show the clock.
fn Detector.activity(self, change: F64, count: Int) -> F64? {
  certainty = 1.0 - @bit_error
  activity = (change / (2.0 * F64(count)) / certainty - @bit_error) / certainty
  if activity < 0.3 { none } else { activity }
}

// Turns a lean into an offset, if the symbols are worth `count` sure and random ones.
fn Detector.offset_of(self, lean: F64, slope: F64, count: F64) -> Offset {
  weight = 2.0 * slope * count
  Offset { ahead: lean / (@amplitude * weight), variance: 1.0 / (2.0 * @snr * slope * weight) }
}

// Returns how steeply a filtered pulse crosses zero at the next symbol.
fn crossing_slope(rolloff: F64) -> F64 {
  if rolloff.is_near(0.5, 1e-6) { return pi / 4.0 }
  (pi * rolloff).cos() / (1.0 - 4.0 * rolloff * rolloff)
}
