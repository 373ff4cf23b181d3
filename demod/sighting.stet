// Looks for copies of the pattern among the symbols that were followed.

import math
import ./chain { Chain, Place, Turns }
import ./complex { Complex }
import ./follow { Receiver }
import ./modulation { Modulation }
import ./search { Fit, Target }

// What a copy shows of a chain's carrier. It's some ambiguities ahead of the copy's, or it doesn't
// fit the copy in any phase, or too little of the copy was followed to tell.
pub type Carrier = ahead(Turns) | adrift | unseen

// How the pattern fits the recording at one of a chain's symbols.
pub data Sighting { symbol: Place, fit: Fit, carrier: Carrier }

// The symbols in a frame. No recording that fits in memory could hold a longer one.
pub type FrameSize = Int where 1 <= it <= 1 << 49

// What a copy of the pattern is, and how many symbols there are from one to the next.
pub type Framing {
  pub readonly modulation: Modulation,
  pub readonly target: Target,
  pub readonly frame_size: FrameSize,

  // The signs of the pattern's bits, and for QPSK those that a quarter turn gives too.
  shapes: List<List<F32>>,

  // The shifts, in symbols, at which the pattern resembles itself. A good one has none.
  sidelobes: List<Size>,
}
  claim every shape in @shapes {
    shape.size == @target.pattern.size * @modulation.bits_per_symbol
  }
  claim every shift in @sidelobes { shift < @target.pattern.size }

pub spec fn Framing.accepts(self, receiver: Receiver, fit: Fit) -> Bool {
  @target.accepts(receiver.samples, receiver.filter, fit)
}

// If a copy was rightly followed, its symbols and their signs have this share of its score or more.
const least_share = 0.7

pub fn Framing.new(modulation: Modulation, target: Target, frame_size: FrameSize) -> Framing {
  pattern = target.pattern
  width = modulation.bits_per_symbol
  shapes = List.filled_by(width, quarters => List.filled_by(pattern.size * width, at => {
    symbol = pattern[at / width] * complex.unit(F64(quarters) / 4.0)
    F32(1.0.copysign(if at % width == 0 { symbol.re } else { symbol.im }))
  }))

  var sidelobes = List<Size>()
  padded = shapes[0] + List.filled(pattern.size * width, F32(0.0))
  for shift in 1..pattern.size {
    if likeness(shapes, padded[shift * width..]) >= target.threshold / 2.0 { sidelobes.push(shift) }
  }

  Framing { modulation, target, frame_size, shapes, sidelobes }
}

// Returns how like the pattern `signs` begin, from 0 to 1, in whichever phase suits them best.
simd fn likeness(shapes: [List<F32>], signs: [F32]) -> F64 {
  proved require every shape in shapes { shape.size <= signs.size }

  var best = 0.0
  for shape in shapes {
    best = max(best, F64(math.dot(shape, signs[..shape.size]).abs()) / F64(shape.size))
  }

  best
}

// Returns the copy that begins at one of a chain's symbols, if one there clears the threshold.
pub fn Framing.copy_at(self, receiver: Receiver, chain: Chain, symbol: Int) -> Sighting? {
  proved require chain.modulation == @modulation

  claim if result is some(seen) { seen.symbol == symbol and @accepts(receiver, seen.fit) }
  claim if result is some(seen) { seen.carrier is :ahead(_) }

  seen = try look_at(receiver, @target.pattern, chain, symbol)
  if seen.fit.score >= @target.threshold and not @is_sidelobe(chain, seen.symbol) {
    seen
  } else {
    none
  }
}

// Tells whether a better copy overlaps the one at `symbol`, which would be only its sidelobe.
fn Framing.is_sidelobe(self, chain: Chain, symbol: Place) -> Bool {
  proved require chain.modulation == @modulation

  if @sidelobes.is_empty() { return false }

  (size, width) = (@target.pattern.size, chain.modulation.bits_per_symbol)
  signs = chain.signs(symbol - size, 3 * size)
  here = likeness(@shapes, signs[size * width..])
  @sidelobes.any(shift => {
    likeness(@shapes, signs[(size - shift) * width..]) > here
      or likeness(@shapes, signs[(size + shift) * width..]) > here
  })
}

// Returns the first copy from the symbol `from` up to `to` that's out of step with the one at
// `last`, and has another one frame later. Their signs propose them, which takes a small part of
// the time that a scan of the samples would.
pub fn Framing.first_of_pair(
  self,
  receiver: Receiver,
  chain: Chain,
  last: Place,
  from: Size,
  to: Int,
) -> Sighting? {
  proved require chain.modulation == @modulation

  claim if result is some(seen) {
    @accepts(receiver, seen.fit)
      and seen.carrier is :ahead(_)
      and @copy_at(receiver, chain, seen.symbol + @frame_size) is not none
  }

  end = min(to, chain.end - @frame_size)
  if from >= end { return none }

  signs = chain.signs(from, end - from + @target.pattern.size)
  for symbol in from..end {
    at = (symbol - from) * chain.modulation.bits_per_symbol
    if likeness(@shapes, signs[at..]) < least_share * @target.threshold { continue }
    if (symbol - last) % @frame_size == 0 { continue }

    first = @copy_at(receiver, chain, symbol) else continue
    if @copy_at(receiver, chain, symbol + @frame_size) is not none { return first }
  }

  none
}

// Tells whether copies could be hidden from a chain's bits where it expects one at `symbol`. Lock
// can hold on a carrier that's one ambiguity out in each symbol, if the largest shift reaches one.
pub fn Framing.may_be_aliased(self, receiver: Receiver, chain: Chain, symbol: Int) -> Bool {
  mark = chain.mark_near(F64(symbol), mark => mark.symbol) else return false
  mark.strobes.frequency.abs() + @target.max_frequency >= @modulation.ambiguity()
    and look_at(receiver, @target.pattern, chain, symbol) is some(seen)
    and seen.fit.score < least_share * @target.threshold
}

// A clock and a carrier are carried no further than this many symbols into a gap.
const reach = 128.0

// Measures the pattern from `symbol` on, with the clock and the carrier that were followed there.
// Those know far more than one copy could, so there's no need to search around them.
pub fn look_at(receiver: Receiver, pattern: [Complex], chain: Chain, symbol: Int) -> Sighting? {
  claim if result is some(seen) {
    seen.symbol == symbol
      and seen.carrier is :ahead(_)
      and search.is_measured(receiver.samples, receiver.filter, pattern, seen.fit)
  }

  if not 0 <= symbol < chain.end { return none }

  half = F64(pattern.size - 1) / 2.0
  middle = F64(symbol) + half
  mark = try chain.mark_near(middle, mark => mark.symbol)
  if (middle - mark.symbol).abs() > half + reach { return none }

  (strobes, later) = (mark.strobes, (middle - mark.symbol) * mark.strobes.spacing)
  if strobes.first + later + half > receiver.end_time() { return none }

  time = strobes.first + later - half
  fit = search.fit_at(receiver.samples, receiver.filter, pattern, time, strobes.frequency)
  ahead = strobes.phase + strobes.frequency * (later - half) - fit.phase
  turns = try (ahead / receiver.modulation.ambiguity()).round().to_int()
  Sighting {
    symbol,
    fit,
    carrier: :ahead(turns.floor_mod(2 * receiver.modulation.bits_per_symbol)),
  }
}

// Returns what a chain makes of a copy that was found without its help.
pub fn meet(receiver: Receiver, pattern: [Complex], chain: Chain, fit: Fit) -> Sighting {
  half = pattern.size / 2
  symbol = max(chain.symbol_at(fit.time + F64(half)) - half, 0)
  followed = chain.signs(symbol, pattern.size).count(sign => sign != 0.0)
  seen = if followed > 0 { look_at(receiver, pattern, chain, symbol) } else { none }
  carrier: Carrier = match seen {
    some(view) if view.fit.score >= least_share * fit.score => view.carrier
    else => if followed > half * chain.modulation.bits_per_symbol { :adrift } else { :unseen }
  }

  Sighting { symbol, fit, carrier }
}
