// Judges symbols that have had their carrier removed, and says how sure each of their bits is.

import ./complex { Complex }
import ./level { Level, strictest_snr }
import ./modulation { Modulation }
import ./output { Confidence }

// A confidence is a bit's log-likelihood ratio, in this many steps for each nat.
const steps_per_nat = 8.0

// What's expected of symbols at one level.
pub type Detector {
  pub readonly modulation: Modulation,
  pub readonly snr: F64,
  pub readonly amplitude: F64,

  // These two take `strictest_snr` into account. The gain turns I or Q into a log-likelihood ratio.
  pub readonly noise: F64,
  gain: F64,

  // For one bit, its own signal-to-noise ratio, and the mean square error of a soft decision.
  pub readonly bit_snr: F64,
  pub readonly bit_error: F64,
}

pub fn Detector.new(modulation: Modulation, level: Level) -> Detector {
  snr = level.snr(modulation)
  amplitude = (level.power * snr / (1.0 + snr)).sqrt()
  noise = amplitude * amplitude / min(snr, strictest_snr)
  bits = F64(modulation.bits_per_symbol)
  bit_snr = 2.0 * min(snr, strictest_snr) / bits

  // This is a fit to an integral that has no closed form.
  bit_error = (-bit_snr / 2.0).exp() / (1.0 + 0.77 * bit_snr).sqrt()
  Detector {
    modulation,
    snr,
    amplitude,
    noise,
    gain: 4.0 * amplitude / bits.sqrt() / noise,
    bit_snr,
    bit_error,
  }
}

// Adds the confidence of each bit in `symbols` to `bits`.
pub fn Detector.add_bits(self, symbols: [Complex], edit bits: List<Confidence>) {
  claim bits.size == (old bits).size + symbols.size * @modulation.bits_per_symbol
  claim bits[..(old bits).size] == old bits

  // Each symbol's bits go in its own place, with I before Q.
  claim every at, symbol in symbols {
    place = (old bits).size + at * @modulation.bits_per_symbol
    bits[place] == confidence(symbol.re * @scale())
      and (@modulation is :bpsk or bits[place + 1] == confidence(symbol.im * @scale()))
  }

  scale = @scale()
  for symbol in symbols {
    bits.push(confidence(symbol.re * scale))
    if @modulation is :qpsk { bits.push(confidence(symbol.im * scale)) }
  }
}

// What turns I or Q into a confidence.
fn Detector.scale(self) -> F64 { steps_per_nat * @gain * @snr / min(@snr, strictest_snr) }

fn confidence(steps: F64) -> Confidence {
  claim (result < 0) == (steps < 0.0)

  size = i8((steps.abs() + 0.5).to_int_clamped(1, 127))
  if steps < 0.0 { -size } else { size }
}

// For a log-likelihood ratio x that isn't negative, tanh(x / 2) and ln((1 + e^-x) / 2).
data Softness { mean: F64, excess: F64 }

const softness_steps = 32.0

const softness_table: List<Softness> = List.filled_by(512, index => {
  ratio = (F64(index) + 0.5) / softness_steps
  Softness { mean: (ratio / 2.0).tanh(), excess: ((1.0 + (-ratio).exp()) / 2.0).ln() }
})

fn softness(ratio: F64) -> Softness {
  softness_table[(ratio.abs() * softness_steps).to_int_clamped(0, 511)]
}

// Returns the mean of the symbols that may have been sent, weighted by how likely each is.
pub fn Detector.decide(self, symbol: Complex) -> Complex {
  re = softness(symbol.re * @gain).mean.copysign(symbol.re)
  match @modulation {
    :bpsk => Complex { re, im: 0.0 }
    :qpsk => Complex { re, im: softness(symbol.im * @gain).mean.copysign(symbol.im) } * 0.5.sqrt()
  }
}

// The part of a symbol's log-likelihood in lock that depends on its phase.
pub fn Detector.affinity(self, symbol: Complex) -> F64 {
  match @modulation {
    :bpsk => log_cosh_half(symbol.re * @gain)
    :qpsk => log_cosh_half(symbol.re * @gain) + log_cosh_half(symbol.im * @gain)
  }
}

fn log_cosh_half(ratio: F64) -> F64 { ratio.abs() / 2.0 + softness(ratio).excess }
