// Gathers the bits that follow the opening pattern. The first run starts at the pattern. A later
// one counts only if its clock and its carrier can both be tied to the runs before it.

import ./bridge { Prior }
import ./filter { whole }
import ./follow { Readings, Receiver, Run }
import ./lock { Lock }
import ./modulation { Modulation }
import ./output { Confidence, Stretch }
import ./regain
import ./search { Fit }
import ./track { Reading }

// The count is of all the bits from the pattern's end to the recording's, in lock or not.
pub data Payload { stretches: List<Stretch>, bit_count: Size }

// The runs so far whose place and phase are known.
type Chain {
  modulation: Modulation,
  pattern_size: Size,
  stretches: List<Stretch> = [],
  readings: Readings,

  // The lock at the end of the last run, and the symbol after it.
  lock: Lock,
  end: Int,
}

pub fn receive(edit receiver: Receiver, fit: Fit, pattern_size: Size) -> Payload {
  modulation = receiver.modulation
  opening = Lock.of_pattern(fit, pattern_size, modulation)
  readings = Readings { clock: [opening.clock.reading()], carrier: [opening.carrier.reading()] }
  var chain = Chain { modulation, pattern_size, readings, lock: opening, end: pattern_size }

  first = receiver.follow(opening, pattern_size, receiver.end_time())
  var searched = first.end_time()
  chain.add(first)
  while regain.next_run(edit receiver, chain.lock, searched) is some(run) {
    searched = run.end_time()
    if chain.align(run) is some(aligned) { chain.add(aligned) }
  }

  // The clock coasts through whatever is left.
  end = max(whole(chain.lock.clock.phase_at(receiver.end_time()).floor()) + 1, chain.end)
  Payload { stretches: chain.stretches, bit_count: chain.bits_before(end) }
}

fn Chain.bits_before(self, symbol: Int) -> Size {
  (symbol - @pattern_size) * @modulation.bits_per_symbol
}

fn Chain.add(edit self, take run: Run) {
  @stretches.push(Stretch { first_bit: @bits_before(run.first), bits: run.bits })
  @readings.clock.append(run.readings.clock)
  @readings.carrier.append(run.readings.carrier)
  (@lock, @end) = (run.lock, run.first + run.count)
}

// Returns a run in its true place and phase, or none if either is in doubt.
fn Chain.align(self, take run: Run) -> Run? {
  // The rates' spreads are wide, as the readings themselves have to show the rates.
  symbols = try bridge.cycles_ahead(@readings.clock, run.readings.clock, Prior {
    cycle: 1.0,
    rate: 1.0,
    rate_spread: 3.0 * lock.clock_rate_spread,
    drift_spread: lock.clock_drift_spread,
    wander: lock.clock_wander,
  })

  turns = try bridge.cycles_ahead(@readings.carrier, run.readings.carrier, Prior {
    cycle: @modulation.ambiguity(),
    rate: @lock.carrier.rate,
    rate_spread: 0.05,
    drift_spread: lock.carrier_drift_spread,
    wander: lock.carrier_wander,
  })

  if run.first - symbols < @end { return none }

  var aligned = take run
  aligned.first -= symbols
  shift(edit aligned.lock.clock, edit aligned.readings.clock, -F64(symbols))
  shift(
    edit aligned.lock.carrier,
    edit aligned.readings.carrier,
    -F64(turns) * @modulation.ambiguity(),
  )
  turn_bits(edit aligned.bits, @modulation, turns)
  aligned
}

fn shift(edit phase: track.Track, edit readings: [Reading], offset: F64) {
  phase.shift(offset)
  for edit reading in readings { reading.phase += offset }
}

// Changes bits as if their symbols had been turned anticlockwise by `count` times the ambiguity.
fn turn_bits(edit bits: [Confidence], modulation: Modulation, count: Int) {
  for _ in 0..count.floor_mod(2 * modulation.bits_per_symbol) {
    match modulation {
      :bpsk => for edit bit in bits { bit = -bit }
      :qpsk => for at in 0..bits.size / 2 {
        (bits[2 * at], bits[2 * at + 1]) = (-bits[2 * at + 1], bits[2 * at])
      }
    }
  }
}
