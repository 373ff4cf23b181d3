// How strong the signal is, and how that swings.

import math
import ./complex { Complex, correlate }
import ./modulation { Modulation }

// Averages over the latest `count` symbols. The power is that of signal and noise together.
pub data Level { amplitude: F64, power: F64, count: F64 }

// How many symbols a level is averaged over.
const level_memory = 256.0

// Past this, the receiver's own errors are as large as the noise.
const most_snr = 100.0

// Symbols are weighed as if Es/N0 were no more than this, so that a strong signal doesn't lose lock
// over a small change in its strength.
pub const strictest_snr = 10.0

// Returns Es/N0, as a ratio.
pub fn Level.snr(self, modulation: Modulation) -> F64 {
  signal = @amplitude * @amplitude
  noise = @power - signal
  if signal >= most_snr * noise { most_snr } else { max(signal / noise, modulation.least_snr) }
}

pub fn Level.absorb(edit self, latest: Level) {
  @count = min(@count + latest.count, level_memory)
  @amplitude += (latest.amplitude - @amplitude) * latest.count / @count
  @power += (latest.power - @power) * latest.count / @count
}

pub fn mean_power(symbols: [Complex]) -> F64 {
  math.sum_of(symbols, symbol => symbol.power()) / F64(symbols.size)
}

pub fn level_of(symbols: [Complex], decisions: [Complex]) -> Level {
  require decisions.size == symbols.size

  count = F64(symbols.size)
  Level { amplitude: correlate(symbols, decisions).re / count, power: mean_power(symbols), count }
}

// How many nats likelier a block has to be at its own amplitude than at the average. A steady
// signal doesn't give that, and nor does a plain one with a few symbols faded.
const swing_evidence = 16.0

// A swing keeps the amplitude within this factor of its average. A larger step loses lock.
const largest_swing = 4.0

// Returns a block's own level, if it's plainly a signal and plainly stronger or weaker than this
// average, as when a satellite tumbles. A weak signal needs the average.
pub fn Level.swing_in(self, symbols: [Complex], modulation: Modulation) -> Level? {
  count = F64(symbols.size)
  amplitude = match modulation {
    :bpsk => math.sum_of(symbols, symbol => symbol.re.abs()) / count
    :qpsk => math.sum_of(symbols, symbol => symbol.re.abs() + symbol.im.abs()) / count / 2.0.sqrt()
  }

  swing = amplitude / @amplitude
  evidence = count * (swing - 1.0).powi(2) * min(@snr(modulation), strictest_snr)
  if not (evidence > swing_evidence and 1.0 / largest_swing < swing < largest_swing) { return none }

  // Noise alone, taken for symbols, seems to have an Es/N0 of about 2, or more in a small block.
  own = Level { amplitude, power: mean_power(symbols), count }
  if own.snr(modulation) < 4.0 + 32.0 / count { none } else { own }
}

// The average goes only halfway to a swing, since a fast one may already be on its way back.
pub fn Level.move_toward(edit self, swing: Level) {
  (@amplitude, @power) = ((@amplitude + swing.amplitude) / 2.0, (@power + swing.power) / 2.0)
}
