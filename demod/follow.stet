// Follows the signal a block of symbols at a time, until lock is lost.

import ./complex { Complex }
import ./detector { Detector }
import ./evidence
import ./filter { Filter, Sample, Scratch, Strobes }
import ./level { level_of, mean_power }
import ./lock { Lock, SaneLock }
import ./modulation { Modulation }
import ./offset { Offset }
import ./output { Confidence }
import ./tally { Tally }
import ./track { Reading, Track }

pub data Receiver {
  samples: [Sample],
  filter: Filter,
  modulation: Modulation,

  // Marks take memory, and only frames need them.
  keeps_marks: Bool = false,
}

pub table Direction | step: Int {
  forward           | 1
  backward          | -1
}

// The first symbol of a block, and the strobes that the block was read with.
pub data Mark { symbol: F64, strobes: Strobes }

// What the clock and the carrier were measured to be, and where each block was read, in the order
// that they were followed.
pub data Readings { clock: List<Reading> = [], carrier: List<Reading> = [], marks: List<Mark> = [] }

// The number of a symbol. A track's phase can't tell one from the next past these limits.
pub type Symbol = Int where -(1 << 53) <= it <= 1 << 53

// Symbols that were followed in unbroken lock, starting from the symbol `first`. Only this module
// can make one, or change its bits.
pub type Run {
  pub readonly modulation: Modulation,
  pub readonly first: Symbol,
  pub readonly start: SaneLock,  // The lock that it was followed from.
  pub readonly direction: Direction,
  pub readonly count: Size = 0,
  pub readonly bits: List<Confidence> = [],
  pub readonly readings: Readings = Readings {},

  // The most evidence that the run gathered for being a signal, in nats, and the lock at that
  // point.
  pub readonly evidence: F64 = 0.0,
  pub readonly lock: SaneLock,
}
  claim @bits.size == @count * @modulation.bits_per_symbol

const largest_block = 32

// How far the evidence may fall before lock is lost. Each nat makes a false alarm e times rarer.
const presence_limit = 20.0
const timing_limit = 17.0

// This starts lower, since a slip of the phase is brief, and likeliest before the tracks settle.
fn steadiness_limit(followed: Size) -> F64 { min(11.0 + F64(followed) / 100.0, 17.0) }

// A symbol counts as recorded if its centre is no later than this, half a sample past the last one.
pub fn Receiver.end_time(self) -> F64 {
  claim result <= latest_time

  (F64(@samples.size) - 0.5) / @filter.samples_per_symbol
}

// No recording that fits in memory goes on past this.
pub const latest_time = 3e14

// Each symbol takes a sample or more, so a clock that counts more than this has run away.
pub fn Receiver.most_symbols(self) -> Size { 2 * @samples.size }

// The run's bits are all that following these samples gives, from the lock that it started with.
pub spec fn Receiver.gave(self, run: Run) -> Bool {
  run.bits == @follow(run.start, run.first, @end_time()).bits
}

// Follows the signal from the symbol `first`, no further than the time `until`.
pub fn Receiver.follow(
  self,
  start: SaneLock,
  first: Symbol,
  until: F64,
  direction: Direction = :forward,
) -> Run {
  claim result.first == first and result.direction == direction
  claim result.modulation == @modulation and identical(result.start, start)
  claim never panics
  claim terminates

  // Every run is cut back, and takes no more bits after that.
  claim Run.finish called
  claim before Run.extend(_, _, _, _, _, _) { Run.finish never called }

  var run = Run { modulation: @modulation, first, start, direction, lock: start }
  var lock: Lock = copy start, scratch = Scratch {}
  var symbols = List<Complex>(), against_noise = List<F64>(), against_spin = List<F64>()
  var presence = Tally.new(@modulation.toll, start)
  var steadiness = Tally.new(0.0, start)
  var halfway = List<Complex>(), against_slip = List<F64>()
  var timing = Tally.new(0.0, start), timing_while_present = Tally.new(0.0, start)
  loop {
    invariant run.count == presence.count == steadiness.count and run.count <= @most_symbols()
    invariant timing.is_lost or timing.count == run.count
    decreases @most_symbols() - run.count

    // Blocks start small, so that the tracks are corrected often while they're still rough.
    next = run.symbol(run.count)
    ahead = F64(direction.step) * (lock.clock.phase_at(until) - F64(next))
    left = (ahead.floor() + 1.0).to_int_clamped(0, @most_symbols() - run.count)
    size = min(left, (lock.level.count / 4.0).to_int_clamped(4, largest_block))
    if size <= 0 { break }

    lock.move_to(F64(next) + F64(direction.step * (size - 1)) / 2.0)
    if not lock.is_sure(@modulation) { break }

    detector = run.extend(self, edit lock, size, edit scratch, edit symbols)
    evidence.weigh_presence(detector, symbols, mean_power(symbols), edit against_noise)
    evidence.weigh_steadiness(detector, symbols, edit against_spin)

    // A clock that slips has to pass through half a symbol out, so the filter is read there too.
    before_next = F64(next) - F64(direction.step) / 2.0
    @read(lock, before_next, size + 1, direction, edit scratch, edit halfway)
    evidence.weigh_timing(detector, symbols, halfway, edit against_slip)

    presence.add(against_noise, presence_limit, lock)
    counted = against_spin[..presence.count - steadiness.count]
    steadiness.add(counted, steadiness_limit(steadiness.count), lock)
    if presence.peak > run.count - size { timing_while_present = timing }
    if not timing.is_lost {
      timing.add(against_slip[..steadiness.count - timing.count], timing_limit, lock)
    }

    // A fade counts against the timing too, and its edge is found far better once presence is lost.
    may_be_fading = presence.is_doubtful() and timing.safe > 0
    if presence.is_lost or steadiness.is_lost or (timing.is_lost and not may_be_fading) { break }

    if direction is :backward {
      symbols.reverse()
      halfway.reverse()
    }

    @learn(edit lock, detector, symbols, halfway, edit run.readings)
  }

  // Where the signal has simply gone, its timing means nothing.
  if presence.is_lost { timing = timing_while_present }
  run.finish(self, presence, steadiness, timing)
  run
}

// Reads the run's next `count` symbols into `symbols`, and adds their bits. Nothing else adds any.
// Returns the detector that judged them. The lock's level follows any swing that they show.
fn Run.extend(
  edit self,
  receiver: Receiver,
  edit lock: Lock,
  count: Size,
  edit scratch: Scratch,
  edit symbols: List<Complex>,
) -> Detector {
  // No bit comes from a clock or a carrier that may have slipped.
  proved require lock.is_sure(@modulation)

  claim identical(lock.clock, (old lock).clock) and identical(lock.carrier, (old lock).carrier)
  claim @count == old @count + count and symbols.size == count
  claim @bits[..(old @bits).size] == old @bits

  next = F64(@symbol(@count))
  if receiver.keeps_marks {
    @readings.marks.push(Mark { symbol: next, strobes: lock.strobes(next) })
  }

  receiver.read(lock, next, count, @direction, edit scratch, edit symbols)
  swing = lock.level.swing_in(symbols, @modulation)
  detector = Detector.new(@modulation, swing else lock.level)
  if swing is some(own) { lock.level.move_toward(own) }

  detector.add_bits(symbols, edit @bits)
  @count += count
  detector
}

// Cuts a run back to where the evidence for its lock ended.
fn Run.finish(edit self, receiver: Receiver, presence: Tally, steadiness: Tally, timing: Tally) {
  proved require steadiness.count <= presence.count <= @count

  claim @bits == (old @bits)[..@bits.size]

  // Nothing is kept past the symbol at which lock was lost, or far past the evidence's peak.
  claim @count <= steadiness.count
  claim if presence.is_lost { @count <= presence.peak + edge_reach }
  claim if steadiness.is_lost and not presence.is_lost { @count <= steadiness.safe }
  claim if timing.is_lost { @count <= timing.safe }

  // Nothing is given up without a doubt.
  claim presence.is_doubtful()
    or steadiness.is_doubtful()
    or timing.is_doubtful()
    or @count == steadiness.count

  (@evidence, @lock) = (presence.best, presence.lock)
  var count = steadiness.count
  if presence.is_doubtful() { count = min(count, receiver.find_edge(self, presence)) }

  // Where the signal has simply gone, its phase means nothing.
  if steadiness.is_doubtful() and not presence.is_lost and steadiness.safe < count {
    (count, @lock) = (steadiness.safe, steadiness.lock)
  }

  // A clock that has once been sure slips slowly, and loses lock before any bit is out of place.
  // One that never was may have slipped from the start, so a doubt is enough.
  may_have_slipped = timing.is_lost or (timing.is_doubtful() and timing.safe == 0)
  if may_have_slipped and timing.safe < count { (count, @lock) = (timing.safe, timing.lock) }

  @keep(count)
}

// Replaces `symbols` with the `count` symbols from `first` on, in the order of travel. A fraction
// reads between them.
fn Receiver.read(
  self,
  lock: SaneLock,
  first: F64,
  count: Size,
  direction: Direction,
  edit scratch: Scratch,
  edit symbols: List<Complex>,
) {
  claim symbols.size == count

  symbols.truncate(count)
  symbols.grow_to(count, complex.zero)
  earliest = if direction is :forward { first } else { first - F64(count - 1) }
  @filter.read_into(@samples, lock.strobes(earliest), edit scratch, edit symbols)
  if direction is :backward { symbols.reverse() }
}

// Corrects the lock by a block of symbols that it was centred on, which are in order of time.
fn Receiver.learn(
  self,
  edit lock: Lock,
  judge: Detector,
  symbols: [Complex],
  halfway: [Complex],
  edit readings: Readings,
) {
  require halfway.size == symbols.size + 1

  decisions = symbols.map(symbol => judge.decide(symbol))
  lock.level.absorb(level_of(symbols, decisions))

  // The two tracks could slip together here, with no sign in either's readings.
  if offset.is_circling(judge, decisions) { return }

  correct(edit lock.carrier, offset.of_carrier(judge, symbols, decisions), edit readings.carrier)
  if offset.of_clock(judge, symbols, halfway, decisions, @filter.rolloff) is some(measured) {
    correct(edit lock.clock, measured, edit readings.clock)
  }
}

fn correct(edit track: Track, measured: Offset, edit readings: List<Reading>) {
  reading = Reading {
    time: track.time,
    phase: track.phase + measured.ahead,
    variance: measured.variance,
  }

  _ = track.observe(reading)
  readings.push(reading)
}

// How far to each side of the evidence's peak the true edge may be.
const edge_reach = 128

// Returns how many of a run's symbols came before the signal ended. Now that the noise after the
// peak can be measured, the symbols near it can be told from that noise far more sharply.
fn Receiver.find_edge(self, run: Run, presence: Tally) -> Size {
  proved require presence.count <= run.count

  claim result <= presence.peak + edge_reach

  from = max(presence.peak - edge_reach, 0)
  var symbols = List<Complex>(), scratch = Scratch {}
  count = min(presence.peak + edge_reach, presence.count) - from
  @read(run.lock, F64(run.symbol(from)), count, run.direction, edit scratch, edit symbols)

  rival_power = mean_power(symbols[presence.peak - from..])
  var weights = List<F64>()
  detector = Detector.new(@modulation, run.lock.level)
  evidence.weigh_presence(detector, symbols, rival_power, edit weights)
  kept = tally.count_to_best(weights, presence.toll)

  // Strong interference leaks through the filter's tails, and can turn one symbol into another.
  spoiled = if rival_power > 4.0 * run.lock.level.power {
    @filter.reach.to_int_clamped(0)
  } else {
    0
  }

  max(from + kept - spoiled, 0)
}

// Drops all that was gathered past the first `count` symbols.
fn Run.keep(edit self, count: Size) {
  proved require count <= @count

  @count = count
  @bits.truncate(count * @modulation.bits_per_symbol)
  (end, step) = (@end_time(), F64(@direction.step))
  @readings.clock.retain(reading => step * reading.time < step * end)
  @readings.carrier.retain(reading => step * reading.time < step * end)

  next = F64(@symbol(count))
  @readings.marks.retain(mark => step * mark.symbol < step * next)
}

// Returns the number of the symbol that's `steps` along the run.
pub fn Run.symbol(self, steps: Int) -> Int {
  require -1 <= steps <= 1 << 48

  @first + @direction.step * steps
}

// The time halfway from the run's last symbol to the next one.
pub fn Run.end_time(self) -> F64 {
  @lock.clock.time_of(F64(@symbol(@count)) - F64(@direction.step) / 2.0)
}
