// Notices a signal that isn't the kind that the settings describe. It may be close enough to clear
// the threshold and to keep lock, and its bits would then be confident but in the wrong places.

import ./complex { Complex }
import ./filter { Strobes }
import ./follow { Receiver }
import ./level { mean_power }
import ./search { Fit }
import ./settings { Problem }

// How many nats likelier another kind of signal has to be. Noise seldom gives that to a good burst.
const least_evidence = 10.0

// The pattern shows a rate that's about 1% off or more, and is found up to about 5%.
const wrong_spacings = [0.97, 0.985, 1.015, 1.03]

// Another kind of signal, and the pattern's symbols if the recording is read as that kind.
data Rival { problem: Problem, symbols: List<Complex> }

// Fails if the pattern fits much better as another kind of signal than it does as `fit`.
pub fn check(receiver: Receiver, pattern: [Complex], fit: Fit) fails Problem {
  var rivals = wrong_spacings.map(spacing => Rival {
    problem: :wrong_symbol_rate,
    symbols: read(receiver, fit, pattern.size, 0.0, spacing),
  })

  // Offset QPSK sends I and Q half a symbol apart, so its best fit as QPSK is between the two.
  if receiver.modulation is :qpsk {
    early = read(receiver, fit, pattern.size, -0.25, 1.0)
    late = read(receiver, fit, pattern.size, 0.25, 1.0)
    rivals.push(Rival { problem: :offset_qpsk, symbols: combine(early, late) })
    rivals.push(Rival { problem: :offset_qpsk, symbols: combine(late, early) })
  }

  best = rivals.max_by(rival => explained(rival.symbols, pattern)) else return
  if is_likelier(best, pattern, fit) { fail best.problem }
}

fn is_likelier(rival: Rival, pattern: [Complex], fit: Fit) -> Bool {
  require rival.symbols.size == pattern.size

  // The fit took up four of the pattern's degrees of freedom, which hides some of its noise. And
  // however clean the signal is, the receiver's own errors are about 20 dB under it.
  count = F64(pattern.size - 2)
  signal = fit.amplitude * fit.amplitude
  noise = fit.power - signal + 0.01 * signal

  // With a short pattern, a wrong reading may gather more power and yet be less like it.
  gathered = explained(rival.symbols, pattern)
  unexplained = 1.01 - gathered / mean_power(rival.symbols)
  likeness = count * ((1.01 - fit.score * fit.score) / unexplained).ln()
  likeness > least_likeness(rival.problem, count)
    and count * (gathered - signal) > least_evidence * noise
}

// Returns how many nats more like the pattern a rival has to be. At another rate, a pattern's ends
// can gather power from the symbols beside them, which matters more the shorter it is. So that
// takes about 4 for 13 symbols, and a half for 32.
fn least_likeness(problem: Problem, count: F64) -> F64 {
  if problem is :wrong_symbol_rate { 500.0 / (count * count) } else { 0.0 }
}

// Reads symbols that are `spacing` apart, and whose middle is `delay` after the fit's. The carrier
// is the fit's.
fn read(receiver: Receiver, fit: Fit, count: Size, delay: F64, spacing: F64) -> List<Complex> {
  require 0.9 <= spacing <= 1.1

  claim result.size == count

  later = delay + (1.0 - spacing) * F64(count - 1) / 2.0
  phase = fit.phase + fit.frequency * later
  strobes = Strobes { first: fit.time + later, spacing, phase, frequency: fit.frequency }
  receiver.filter.read(receiver.samples, strobes, count)
}

fn combine(on_i: [Complex], on_q: [Complex]) -> List<Complex> {
  require on_i.size == on_q.size

  List.filled_by(on_i.size, index => Complex { re: on_i[index].re, im: on_q[index].im })
}

// Returns the power of the part of `symbols` that the pattern explains.
fn explained(symbols: [Complex], pattern: [Complex]) -> F64 {
  require symbols.size == pattern.size

  (complex.correlate(symbols, pattern) / F64(pattern.size)).power()
}
