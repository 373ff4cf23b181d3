// Finds the signal again after lock was lost, with no pattern to go by. Raising the symbols to a
// power takes their bits away and leaves a tone, whose frequency and phase are the carrier's.

import ./complex { Complex }
import ./detector { Detector }
import ./fft { Fft }
import ./follow { Receiver, Run }
import ./level { Level, level_of, mean_power }
import ./lock { SaneLock }
import ./modulation { Modulation }
import ./track { Reading }

// How many symbols are searched at once.
const window = 512

// The tone is summed in groups of this many symbols, which narrows the search to near the last
// known frequency: within 1/16 of the symbol rate for BPSK, and 1/32 for QPSK.
const group = 4

// How many times the noise's power a tone needs to be worth following. Noise passes this in about
// one window in a hundred, and then fails `least_evidence`.
const least_tone = 11.0
const least_evidence = 30.0

// How many symbols the first estimates of phase and level come from.
const foothold = 64

// How far a search has got. Its next window starts at `time`, and a run has to end after `floor`.
pub data Progress { floor: F64, time: F64 } where 0.0 <= floor <= time

pub fn Progress.at(time: F64) -> Progress {
  floor = time.max_ignoring_nan(0.0)
  Progress { floor, time: floor }
}

// Returns the next run that's found in a window that starts before `until`. Its symbol numbers may
// be off by a whole number, and its carrier by a multiple of the modulation's ambiguity.
pub fn next_run(receiver: Receiver, last: SaneLock, edit progress: Progress, until: F64) -> Run? {
  claim if result is some(run) {
    run.direction is :forward and run.modulation == receiver.modulation
  }

  claim if result is some(run) { receiver.gave(run) }
  claim if result is not none {
    (old progress).floor <= follow.latest_time and progress.floor > (old progress).floor + 0.5
  }

  // Making the transform would cost more than following a short frame does.
  if progress.time >= until or progress.time >= receiver.end_time() { return none }

  var fft = Fft.new(2 * window / group), time = progress.time, floor = progress.floor
  while time < until and time < receiver.end_time() {
    invariant progress.floor <= floor <= time
    decreases quarters_left(time)

    if find_lock(receiver, edit fft, last, time) is some(lock) {
      if run_around(receiver, lock, floor) is some(run) {
        // The run ends past the floor that the search began with, too.
        prove progress.floor + 0.5 <= floor + 0.5
        progress = Progress { floor: run.end_time(), time: run.end_time() }
        return run
      }

      // This keeps a long run that ends up rejected from being followed over and over.
      floor = max(floor, time - F64(8 * window))
    }

    proof half_a_symbol_counts(time, time + F64(window / 2))
    time += F64(window / 2)
  }

  progress = Progress { floor, time }
  none
}

// Counts the quarters of a symbol from `time` to past any recording's end. Each search uses some.
pub spec fn quarters_left(time: F64) -> Int { (1 << 52) - (4.0 * time).to_int_clamped(0, 1 << 52) }

pub proof fn half_a_symbol_counts(from: F64, to: F64) {
  require 0.0 <= from <= follow.latest_time, to > from + 0.5

  claim 0 <= quarters_left(to) < quarters_left(from)
}

// Follows a rough lock forward until it has settled, back to where the signal starts, and then
// forward again for good.
fn run_around(receiver: Receiver, lock: SaneLock, floor: F64) -> Run? {
  claim if result is some(run) { receiver.gave(run) and run.end_time() > floor + 0.5 }

  settled_by = min(lock.clock.time + F64(window), receiver.end_time())
  first = try lock.clock.phase.round().to_int(-(1 << 52), 1 << 52)
  trial = receiver.follow(lock, first, settled_by)
  if trial.count == 0 { return none }

  rewind = receiver.follow(trial.lock, trial.symbol(trial.count - 1), floor, :backward)
  if rewind.evidence < least_evidence { return none }

  run = receiver.follow(rewind.lock, rewind.symbol(rewind.count - 1), receiver.end_time())

  // A run may be cut back to nothing, and the next search would then find the same one forever.
  makes_progress = run.count > 0 and run.end_time() > floor + 0.5
  if makes_progress and run.evidence >= least_evidence { run } else { none }
}

// The strongest tone in a window whose first strobe is at `time`.
data Tone { time: F64, symbols: List<Complex>, frequency: F64, power: F64, noise: F64 }

// Returns a rough lock on the signal in the window that starts at `time`, if there seems to be one.
fn find_lock(receiver: Receiver, edit fft: Fft, last: SaneLock, time: F64) -> SaneLock? {
  require fft.size == 2 * window / group

  claim fft.size == old fft.size

  var tones = List<Tone>()
  for quarter in 0..4 {
    tones.push(tone_at(receiver, edit fft, last, time + F64(quarter) / 4.0))
  }

  tone = try tones.max_by(tone => tone.power)
  if tone.power <= least_tone * tone.noise { return none }

  // The signal may fill only part of the window, so start where its tone is strongest.
  modulation = receiver.modulation
  steady = List.filled_by(
    window,
    index => tone.symbols[index] * complex.unit(-tone.frequency * F64(index)),
  )
  stripped = steady.map(symbol => strip(symbol, modulation, last.level))
  sums = List.filled_by(2 * window / foothold - 1, index => {
    sum_of(stripped[index * foothold / 2..][..foothold])
  })

  // A signal that only begins at the window's end gives a poor frequency. It's left to the next.
  best = try sums[..sums.size * 3 / 4].find_max_by(sum => sum.power())
  if sums.any(sum => sum.power() > 1.5 * sums[best].power()) { return none }

  start = best * foothold / 2
  phase = sums[best].angle() * modulation.ambiguity()
  symbols = steady[start..start + foothold].map(symbol => symbol * complex.unit(-phase))

  middle = F64(start + foothold / 2)
  at = tone.time + middle / last.clock.rate
  clock = Reading { time: at, phase: last.clock.phase_at(at).round(), variance: 0.1 * 0.1 }
  carrier = Reading {
    time: at,
    phase: last.carrier.phase_at(at) + tone.frequency * middle + phase,
    variance: (modulation.ambiguity() / 16.0).powi(2),
  }

  lock.Lock {
    clock: lock.new_clock(clock, last.clock.rate),
    carrier: lock.new_carrier(
      carrier,
      last.carrier.rate + tone.frequency * last.clock.rate,
      2.5e-4,
    ),
    level: level_in(symbols, modulation),
  }
}

fn tone_at(receiver: Receiver, edit fft: Fft, last: SaneLock, time: F64) -> Tone {
  require fft.size == 2 * window / group

  claim result.symbols.size == window and fft.size == old fft.size

  symbols = receiver.filter.read(receiver.samples, last.strobes(last.clock.phase_at(time)), window)

  var spectrum = List.filled(2 * window / group, complex.zero), noise = 0.0
  for index, symbol in symbols {
    stripped = strip(symbol, receiver.modulation, last.level)
    spectrum[index / group] += stripped
    noise += stripped.power()
  }

  fft.transform(edit spectrum)
  bin = spectrum.find_max_by(value => value.power()) else never
  turns = F64(bin) / F64(spectrum.size)
  frequency = (turns - turns.round()) / F64(group) * receiver.modulation.ambiguity()
  Tone { time, symbols, frequency, power: spectrum[bin].power(), noise }
}

// Turns every symbol of the modulation into the same positive number. Its size is limited, so that
// a burst of interference can't drown the rest of the window.
fn strip(symbol: Complex, modulation: Modulation, level: Level) -> Complex {
  power = symbol.power()
  if power == 0.0 { return complex.zero }

  doubled = symbol * symbol * (1.0 / power)
  size = min(power / level.power, 3.0)
  match modulation {
    :bpsk => doubled * size
    :qpsk => doubled * doubled * -size
  }
}

fn sum_of(values: [Complex]) -> Complex {
  var sum = complex.zero
  for value in values { sum += value }
  sum
}

// Estimates a level from nothing, by deciding on the symbols and measuring them in turn.
fn level_in(symbols: [Complex], modulation: Modulation) -> Level {
  var level = Level { amplitude: 0.0, power: mean_power(symbols), count: 0.0 }
  for _ in 0..4 {
    judge = Detector.new(modulation, level)
    level = level_of(symbols, symbols.map(symbol => judge.decide(symbol)))
  }

  level
}
