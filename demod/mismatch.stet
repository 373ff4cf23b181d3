// Notices a signal that isn't the kind that the settings describe. It may be close enough to clear
// the threshold and to keep lock, and its bits would then be confident but in the wrong places.

import ./complex { Complex }
import ./detector { mean_power }
import ./filter { Strobes }
import ./follow { Receiver }
import ./search { Fit }
import ./settings { Problem }

// How many nats likelier another kind of signal has to be. Noise seldom gives that to a good burst.
const least_evidence = 10.0

// The clock can slip unseen once its rate is about 1% off, and the pattern is found up to about 5%.
const wrong_spacings = [0.97, 0.985, 1.015, 1.03]

// Another kind of signal, and the pattern's symbols if the recording is read as that kind.
data Rival { problem: Problem, symbols: List<Complex> }

// Fails if the pattern fits much better as another kind of signal than it does as `fit`.
pub fn check(receiver: Receiver, pattern: [Complex], fit: Fit) fails Problem {
  var rivals = wrong_spacings.map(spacing => Rival {
    problem: :wrong_symbol_rate,
    symbols: read(receiver, fit, pattern.size, 0.0, spacing),
  })

  // Offset QPSK sends I and Q half a symbol apart, so its best fit as QPSK is between the two.
  if receiver.modulation is :qpsk {
    early = read(receiver, fit, pattern.size, -0.25, 1.0)
    late = read(receiver, fit, pattern.size, 0.25, 1.0)
    rivals.push(Rival { problem: :offset_qpsk, symbols: combine(early, late) })
    rivals.push(Rival { problem: :offset_qpsk, symbols: combine(late, early) })
  }

  best = rivals.max_by(rival => explained(rival.symbols, pattern)) else return
  if is_likelier(best.symbols, pattern, fit) { fail best.problem }
}

fn is_likelier(symbols: [Complex], pattern: [Complex], fit: Fit) -> Bool {
  require symbols.size == pattern.size

  // With a short pattern, a wrong reading may gather more power and yet be less like it.
  rival = explained(symbols, pattern)
  if rival <= fit.score * fit.score * mean_power(symbols) { return false }

  // However clean the signal is, the receiver's own errors are about 20 dB under it.
  signal = fit.amplitude * fit.amplitude
  noise = fit.power - signal + 0.01 * signal

  // The fit took up four of the pattern's degrees of freedom, which hides some of its noise.
  F64(pattern.size - 2) * (rival - signal) > least_evidence * noise
}

// Reads symbols that are `spacing` apart, and whose middle is `delay` after the fit's. The carrier
// is the fit's.
fn read(receiver: Receiver, fit: Fit, count: Size, delay: F64, spacing: F64) -> List<Complex> {
  require 0.9 <= spacing <= 1.1

  claim result.size == count

  later = delay + (1.0 - spacing) * F64(count - 1) / 2.0
  phase = fit.phase + fit.frequency * later
  strobes = Strobes { first: fit.time + later, spacing, phase, frequency: fit.frequency }
  receiver.filter.read(receiver.samples, strobes, count)
}

fn combine(on_i: [Complex], on_q: [Complex]) -> List<Complex> {
  require on_i.size == on_q.size

  List.filled_by(on_i.size, index => Complex { re: on_i[index].re, im: on_q[index].im })
}

// Returns the power of the part of `symbols` that the pattern explains.
fn explained(symbols: [Complex], pattern: [Complex]) -> F64 {
  require symbols.size == pattern.size

  (complex.correlate(symbols, pattern) / F64(pattern.size)).power()
}
