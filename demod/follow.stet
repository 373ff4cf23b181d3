// Follows the signal a block of symbols at a time, until lock is lost.

import ./complex { Complex }
import ./detector { Detector, level_of, mean_power }
import ./filter { Filter, Sample, Scratch, whole }
import ./lock { Lock }
import ./modulation { Modulation }
import ./output { Confidence }
import ./tally { Tally }
import ./track { Reading, Track }

pub data Receiver { samples: [Sample], filter: Filter, modulation: Modulation }

pub table Direction | step: Int {
  forward           | 1
  backward          | -1
}

// What the clock and the carrier were measured to be, in the order that they were followed.
pub data Readings { clock: List<Reading> = [], carrier: List<Reading> = [] }

// Symbols that were followed in unbroken lock, starting from the symbol `first`.
pub data Run {
  first: Int,
  direction: Direction,
  count: Size = 0,
  bits: List<Confidence> = [],
  readings: Readings = Readings {},

  // The most evidence that the run gathered for being a signal, in nats, and the lock at that
  // point.
  evidence: F64 = 0.0,
  lock: Lock,
}

const largest_block = 32

// How far the evidence may fall before lock is lost. Each nat makes a false alarm e times rarer.
const presence_limit = 20.0

// This starts lower, since a slip of the phase is brief, and likeliest before the tracks settle.
fn steadiness_limit(followed: Size) -> F64 { min(11.0 + F64(followed) / 100.0, 17.0) }

// A symbol counts as recorded if its centre is no later than this, half a sample past the last one.
pub fn Receiver.end_time(self) -> F64 { (F64(@samples.size) - 0.5) / @filter.samples_per_symbol }

// Follows the signal from the symbol `first`, no further than the time `until`.
pub fn Receiver.follow(
  self,
  start: Lock,
  first: Int,
  until: F64,
  direction: Direction = :forward,
) -> Run {
  var run = Run { first, direction, lock: start }, lock = copy start, scratch = Scratch {}
  var symbols = List<Complex>(), against_noise = List<F64>(), against_spin = List<F64>()
  var presence = Tally.new(@modulation.toll, start)
  var steadiness = Tally.new(0.0, start)
  loop {
    // Blocks start small, so that the tracks are corrected often while they're still rough.
    next = run.symbol(presence.count)
    left = whole((F64(direction.step) * (lock.clock.phase_at(until) - F64(next))).floor()) + 1
    size = min(left, (lock.level.count / 4.0).to_int_clamped(4, largest_block))
    if size <= 0 { break }

    lock.move_to(F64(next) + F64(direction.step * (size - 1)) / 2.0)
    if not lock.is_sure(@modulation) { break }

    @read(lock, next, size, direction, edit scratch, edit symbols)
    detector = Detector.new(@modulation, lock.level)
    detector.add_bits(symbols, edit run.bits)
    detector.weigh(symbols, :noise(mean_power(symbols)), edit against_noise)
    detector.weigh(symbols, :spinning, edit against_spin)

    presence.add(against_noise, presence_limit, lock)
    counted = against_spin[..presence.count - steadiness.count]
    steadiness.add(counted, steadiness_limit(steadiness.count), lock)
    if presence.is_lost or steadiness.is_lost { break }

    if direction is :backward { symbols.reverse() }
    @learn(edit lock, detector, symbols, edit run.readings)
  }

  (run.evidence, run.lock) = (presence.best, presence.lock)
  var count = steadiness.count
  if presence.is_doubtful() { count = min(count, @find_edge(run, presence)) }

  // Where the signal has simply gone, its phase means nothing.
  if steadiness.is_doubtful() and not presence.is_lost and steadiness.safe < count {
    (count, run.lock) = (steadiness.safe, steadiness.lock)
  }

  run.keep(count, @modulation)
  run
}

// Replaces `symbols` with the `count` symbols from `first` on, in the order of travel.
fn Receiver.read(
  self,
  lock: Lock,
  first: Int,
  count: Size,
  direction: Direction,
  edit scratch: Scratch,
  edit symbols: List<Complex>,
) {
  symbols.truncate(count)
  symbols.grow_to(count, complex.zero)
  earliest = if direction is :forward { first } else { first - count + 1 }
  @filter.read_into(@samples, lock.strobes(F64(earliest)), edit scratch, edit symbols)
  if direction is :backward { symbols.reverse() }
}

// Corrects the lock by a block of symbols that it was centred on, which are in order of time.
fn Receiver.learn(
  self,
  edit lock: Lock,
  judge: Detector,
  symbols: [Complex],
  edit readings: Readings,
) {
  decisions = symbols.map(symbol => judge.decide(symbol))
  correct(edit lock.carrier, judge.carrier_offset(symbols, decisions), edit readings.carrier)
  if judge.clock_offset(symbols, decisions, @filter.rolloff) is some(offset) {
    correct(edit lock.clock, offset, edit readings.clock)
  }

  lock.level.absorb(level_of(symbols, decisions))
}

fn correct(edit track: Track, offset: detector.Offset, edit readings: List<Reading>) {
  reading = Reading {
    time: track.time,
    phase: track.phase + offset.ahead,
    variance: offset.variance,
  }

  _ = track.observe(reading)
  readings.push(reading)
}

// How far to each side of the evidence's peak the true edge may be.
const edge_reach = 128

// Returns how many of a run's symbols came before the signal ended. Now that the noise after the
// peak can be measured, the symbols near it can be told from that noise far more sharply.
fn Receiver.find_edge(self, run: Run, presence: Tally) -> Size {
  from = max(presence.peak - edge_reach, 0)
  var symbols = List<Complex>(), scratch = Scratch {}
  count = min(presence.peak + edge_reach, presence.count) - from
  @read(run.lock, run.symbol(from), count, run.direction, edit scratch, edit symbols)

  rival_power = mean_power(symbols[presence.peak - from..])
  var weights = List<F64>()
  Detector.new(@modulation, run.lock.level).weigh(symbols, :noise(rival_power), edit weights)
  var totals: List<F64> = [0.0], total = 0.0, best = 0.0
  for weight in weights {
    total += weight - presence.toll
    totals.push(total)
    best = max(best, total)
  }

  kept = totals.find_where(sum => sum > best - tally.margin) else panic("the best is among them")

  // Strong interference leaks through the filter's tails, and can turn one symbol into another.
  spoiled = if rival_power > 4.0 * run.lock.level.power { whole(@filter.reach.floor()) } else { 0 }
  max(from + kept - spoiled, 0)
}

// Drops all that was gathered past the first `count` symbols.
fn Run.keep(edit self, count: Size, modulation: Modulation) {
  @count = count
  @bits.truncate(count * modulation.bits_per_symbol)
  (end, step) = (@end_time(), F64(@direction.step))
  @readings.clock.retain(reading => step * reading.time < step * end)
  @readings.carrier.retain(reading => step * reading.time < step * end)
}

// Returns the number of the symbol that's `steps` along the run.
pub fn Run.symbol(self, steps: Int) -> Int { @first + @direction.step * steps }

// The time halfway from the run's last symbol to the next one.
pub fn Run.end_time(self) -> F64 {
  @lock.clock.time_of(F64(@symbol(@count)) - F64(@direction.step) / 2.0)
}
