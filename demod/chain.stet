// Runs whose places and phases are tied to each other.

import ./bridge { Prior }
import ./filter { Strobes }
import ./follow { Mark, Readings, Run }
import ./lock { Lock, SaneLock }
import ./modulation { Modulation }
import ./output { Confidence }
import ./track { Reading, Track }

// No run ends past this, and none is placed there.
pub const last_symbol = 1 << 54

// The number of a symbol that isn't before the pattern.
pub type Place = Int where 0 <= it <= last_symbol

// A count of the modulation's ambiguities.
pub type Turns = Int where 0 <= it < 4

// The bits of one run, and the numbers of its first symbol and of the one after its last.
pub data Link {
  first: Int,
  end: Int,

  // These are as they were followed, with a carrier that was `turns` ambiguities ahead.
  bits: List<Confidence>,
  turns: Turns,

  run: ProofOnly<Run>,
}

pub type Chain {
  pub readonly modulation: Modulation,
  pub readonly links: List<Link>,
  readings: Readings,

  // The lock at the end of the last run.
  pub readonly lock: SaneLock,

  // The first run's first symbol, and the symbol after the last run.
  pub readonly start: Int,
  pub readonly end: Int,
}
  // Each run holds whole symbols, and no two have the same one.
  claim -last_symbol <= @start <= @end <= last_symbol
  claim every link in @links {
    @start <= link.first <= link.end <= @end
      and link.bits == link.run.bits
      and link.bits.size == (link.end - link.first) * @modulation.bits_per_symbol
  }
  claim every later in 0..@links.size {
    every earlier in 0..later { @links[earlier].end <= @links[later].first }
  }

pub fn Chain.of_run(take run: Run) -> Chain {
  proved require run.direction is :forward

  claim result.links.size == 1 and identical(result.links[0].run, old run)
  claim result.links[0].first == (old run).first and result.links[0].turns == 0

  end = run.symbol(run.count)
  Chain {
    modulation: run.modulation,
    links: [Link { first: run.first, end, bits: run.bits, turns: 0, run: proof_only(old run) }],
    readings: run.readings,
    lock: run.lock,
    start: run.first,
    end,
  }
}

// The same for the run that starts at the pattern, whose readings follow those of its `opening`.
pub fn Chain.of_first_run(opening: Lock, take run: Run) -> Chain {
  proved require run.direction is :forward

  var chain = Chain.of_run(run)
  chain.readings.clock.insert(0, opening.clock.reading())
  chain.readings.carrier.insert(0, opening.carrier.reading())
  chain
}

// How many symbols, and how many of the modulation's ambiguities, one chain is ahead of another.
pub data Lead { symbols: Int, turns: Int }

// Returns how far a later chain is ahead of this one, or none if that's in doubt.
pub fn Chain.lead_of(self, later: Chain) -> Lead? {
  claim if result is some(lead) {
    later.start - lead.symbols >= @end and later.end - lead.symbols <= last_symbol
  }

  // The rates' spreads are wide, as the readings themselves have to show the rates.
  clock = Prior {
    cycle: 1.0,
    rate: 1.0,
    rate_spread: 3.0 * lock.clock_rate_spread,
    drift_spread: lock.clock_drift_spread,
    wander: lock.clock_wander,
  }

  // The caller's symbol rate may be far off, and short runs then look like a good signal between
  // fades. That's likelier for a strong signal, as a weak one's runs are given up whole.
  weight = (@lock.level.snr(@modulation) / 60.0).powi(2)
  wrong_clock = Prior { ..clock, rate_spread: 0.01, weight }
  carrier = Prior {
    cycle: @modulation.ambiguity(),
    rate: @lock.carrier.rate,
    rate_spread: 0.05,
    drift_spread: lock.carrier_drift_spread,
    wander: lock.carrier_wander,
  }

  symbols = try bridge.cycles_ahead(@readings.clock, later.readings.clock, [clock, wrong_clock])
  turns = try bridge.cycles_ahead(@readings.carrier, later.readings.carrier, [carrier])

  // Two runs can't have the same symbol.
  if later.start - symbols < @end or later.end - symbols > last_symbol { return none }
  Lead { symbols, turns }
}

// Tells whether a later chain is so long that more runs at its end couldn't show its lead.
pub fn Chain.has_enough_of(self, later: Chain) -> Bool {
  bridge.has_enough(@readings.clock, later.readings.clock)
    and bridge.has_enough(@readings.carrier, later.readings.carrier)
}

// Takes a later chain's lead away, and adds it to the end of this one.
pub fn Chain.append(edit self, take later: Chain, lead: Lead) {
  // No run is placed by a guess.
  proved require @lead_of(later) == lead and later.modulation == @modulation

  claim @start == old @start and @modulation == old @modulation

  // The earlier runs stay where they are, and all the later ones move and turn by the lead.
  spec kept = (old @links).size

  claim @links.size == kept + (old later).links.size and identical(@links[..kept], old @links)
  claim every at, link in (old later).links {
    identical(@links[kept + at].run, link.run)
      and @links[kept + at].first == link.first - lead.symbols
      and @links[kept + at].turns == (link.turns + lead.turns).floor_mod(4)
  }

  for link in take later.links {
    @links.push(Link {
      first: link.first - lead.symbols,
      end: link.end - lead.symbols,
      turns: (link.turns + lead.turns).floor_mod(4),
      run: link.run,
      bits: link.bits,
    })
  }

  for mark in later.readings.marks {
    phase = mark.strobes.phase - F64(lead.turns) * @modulation.ambiguity()
    @readings.marks.push(Mark {
      symbol: mark.symbol - F64(lead.symbols),
      strobes: Strobes { ..mark.strobes, phase },
    })
  }

  var lock = later.lock
  carry(edit lock.clock, later.readings.clock, -F64(lead.symbols), edit @readings.clock)
  carry(
    edit lock.carrier,
    later.readings.carrier,
    -F64(lead.turns) * @modulation.ambiguity(),
    edit @readings.carrier,
  )

  (@lock, @end) = (lock, later.end - lead.symbols)
}

// Adds `offset` to a track and to its readings, which go on the end of `kept`.
fn carry(edit track: Track, readings: [Reading], offset: F64, edit kept: List<Reading>) {
  track.shift(offset)
  for reading in readings {
    kept.push(Reading { ..reading, phase: reading.phase + offset })
  }
}

// Returns the mark whose `key` is nearest to `target`. Keys have to rise along the chain.
pub fn Chain.mark_near(self, target: F64, key: fn(Mark) -> F64) -> Mark? {
  marks = @readings.marks
  after = marks.partition_point(mark => key(mark) < target)
  marks[max(after - 1, 0)..min(after + 1, marks.size)].min_by(mark => (key(mark) - target).abs())
}

// Returns the symbol that arrives nearest to `time`, by the clock that was followed.
pub fn Chain.symbol_at(self, time: F64) -> Place {
  clock = @lock.clock
  symbol = if time < clock.time and @mark_near(time, mark => mark.strobes.first) is some(mark) {
    mark.symbol + (time - mark.strobes.first) / mark.strobes.spacing
  } else {
    // Over a long gap, a rate that was barely measured could be further out than the caller's.
    is_measured = (clock.rate - 1.0).abs() > 3.0 * clock.rate_spread()
    clock.phase + (time - clock.time) * if is_measured { clock.rate } else { 1.0 }
  }

  symbol.round().to_int_clamped(0, last_symbol)
}

// The link holds some of the symbols from `from` up to `to`.
pub spec fn Link.meets(self, from: Int, to: Int) -> Bool { max(@first, from) < min(@end, to) }

// Tells whether any of the symbols from `from` up to `to` was followed.
pub fn Chain.reaches(self, from: Int, to: Int) -> Bool {
  claim result == any link in @links { link.meets(from, to) }

  (start, end) = @links_in(from, to)
  @links[start..end].any(link => max(link.first, from) < min(link.end, to))
}

// Returns the first symbol from `from` on that wasn't followed in one run with it.
pub fn Chain.break_after(self, from: Int) -> Int {
  require from <= 1 << 60

  claim result == from or -last_symbol <= result <= last_symbol

  (start, end) = @links_in(from, from + 1)
  if start < end { @links[start].end } else { from }
}

// Returns a range of the links, outside which none holds a symbol from `from` up to `to`.
fn Chain.links_in(self, from: Int, to: Int) -> (Size, Size) {
  claim result.0 <= result.1 <= @links.size
  claim every at, link in @links {
    if link.meets(from, to) { result.0 <= at < result.1 }
  }

  start = @links.partition_point(link => link.end <= from)
  (start, max(@links.partition_point(link => link.first < to), start))
}

// The bits of the symbols from `first` up to `end`, which are all in the chain's link `link`.
pub data Piece { first: Int, end: Int, bits: List<Confidence>, link: ProofOnly<Size> }

// The piece is all that its link has from `from` up to `to`, turned alike, and in its own place.
pub spec fn Chain.gives(self, piece: Piece, from: Int, to: Int, turns: Turns) -> Bool {
  if piece.link >= @links.size { return false }

  (link, width) = (@links[piece.link], @modulation.bits_per_symbol)
  piece.first == max(link.first, from)
    and piece.end == min(link.end, to)
    and piece.first < piece.end
    and is_turned(
      piece.bits,
      link.bits[(piece.first - link.first) * width..(piece.end - link.first) * width],
      @modulation,
      link.turns + turns,
    )
}

// Returns what was followed from the symbol `from` up to `to`, in the phase of a carrier that the
// chain's is `turns` ambiguities ahead of.
pub fn Chain.cut(self, from: Int, to: Int, turns: Turns) -> List<Piece> {
  claim every piece in result { @gives(piece, from, to, turns) }
  claim every at, link in @links {
    if link.meets(from, to) {
      any piece in result { piece.link == at }
    }
  }

  claim every piece in result {
    from <= piece.first < piece.end <= to
      and piece.bits.size == (piece.end - piece.first) * @modulation.bits_per_symbol
  }

  claim every later in 0..result.size {
    every earlier in 0..later { result[earlier].end <= result[later].first }
  }

  (start, stop) = @links_in(from, to)
  var pieces = List<Piece>()
  for at in start..stop {
    link = @links[at]
    (first, end) = (max(link.first, from), min(link.end, to))
    if first >= end { continue }

    width = @modulation.bits_per_symbol
    bits = link.bits[(first - link.first) * width..(end - link.first) * width]
    turned = turn_bits(bits, @modulation, link.turns + turns)
    pieces.push(Piece { first, end, bits: turned, link: proof_only(at) })
  }

  pieces
}

// Returns 1 or -1 for each bit of `count` symbols from `from` on, or 0 if it wasn't followed.
pub fn Chain.signs(self, from: Int, count: Int) -> List<F32> {
  require -(1 << 60) <= from <= 1 << 60, 0 <= count <= 1 << 55

  claim result.size == count * @modulation.bits_per_symbol

  width = @modulation.bits_per_symbol
  var signs = List.filled(count * width, F32(0.0))
  for piece in @cut(from, from + count, 0) {
    for at, bit in piece.bits { signs[(piece.first - from) * width + at] = F32(bit.sign()) }
  }

  signs
}

// The bit at `at`, once its symbol has been turned anticlockwise by `count` times the ambiguity.
spec fn turned_bit(bits: [Confidence], modulation: Modulation, count: Int, at: Int) -> Int {
  if modulation is :bpsk {
    return if count.floor_mod(2) == 0 { bits[at] } else { -bits[at] }
  }

  (i, q) = (bits[at - at % 2], bits[at - at % 2 + 1])
  match count.floor_mod(4) {
    0 => if at % 2 == 0 { i } else { q }
    1 => if at % 2 == 0 { -q } else { i }
    2 => if at % 2 == 0 { -i } else { -q }
    else => if at % 2 == 0 { q } else { -i }
  }
}

pub spec fn is_turned(
  turned: [Confidence],
  bits: [Confidence],
  modulation: Modulation,
  count: Int,
) -> Bool {
  turned.size == bits.size
    and bits.size % modulation.bits_per_symbol == 0
    and every at in 0..bits.size { turned[at] == turned_bit(bits, modulation, count, at) }
}

// Returns bits as if their symbols had been turned anticlockwise by `count` times the ambiguity.
pub fn turn_bits(bits: [Confidence], modulation: Modulation, count: Int) -> List<Confidence> {
  require bits.size % modulation.bits_per_symbol == 0

  claim is_turned(result, bits, modulation, count)

  quarters = count.floor_mod(2 * modulation.bits_per_symbol) * (2 / modulation.bits_per_symbol)
  if quarters == 0 { return copy bits }

  // A quarter turn takes I to Q, and Q to -I.
  List.filled_by(bits.size, at => {
    if quarters == 2 { return -bits[at] }
    other = if at % 2 == 0 { -bits[at + 1] } else { bits[at - 1] }
    if quarters == 1 { other } else { -other }
  })
}
