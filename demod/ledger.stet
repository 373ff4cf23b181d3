// The copies of the pattern that count, and the bits between them. Bits are entered only once the
// next copy has had its say about them.

import ./chain { Chain, Piece, Place, Turns }
import ./modulation { Modulation }
import ./output { Stretch }
import ./search { Fit }
import ./sighting { FrameSize, Sighting }

// A copy that counts, the bit at which its payload begins, and whether it showed the bits before it
// to be shifted or turned.
pub data Counted { payload_bit: Size, fit: Fit, found_astray: Bool = false }

// What was received. The count is of all the bits from the opening's end to the recording's.
pub data Frames { stretches: List<Stretch>, bit_count: Size, copies: List<Counted> }

// When a copy began, its first symbol in the chain that's followed from it, and how many
// ambiguities that chain's carrier is ahead of its own.
pub data Footing { time: F64, symbol: Place = 0, turns: Turns = 0 }

// No recording that fits in memory has a payload that begins past this bit.
pub const last_payload = 1 << 54

// Each copy's payload begins at a multiple of the frame length, and after those before it.
pub spec fn are_on_frames(copies: [Counted], frame_length: Int) -> Bool {
  frame_length > 0
    and (every counted in copies { counted.payload_bit % frame_length == 0 })
    and every later in 0..copies.size {
      every earlier in 0..later { copies[earlier].payload_bit < copies[later].payload_bit }
    }
}

// There are no bits between a copy that found them astray and the one before it.
pub spec fn none_is_astray(stretches: [Stretch], copies: [Counted]) -> Bool {
  every at in 1..copies.size {
    every stretch in stretches {
      not copies[at].found_astray
        or stretch.end() <= copies[at - 1].payload_bit
        or stretch.first_bit >= copies[at].payload_bit
    }
  }
}

// The stretches are the pieces, and the symbol `start` is at `first_bit`.
pub spec fn are_pieces(
  stretches: [Stretch],
  pieces: [Piece],
  start: Int,
  first_bit: Int,
  width: Int,
) -> Bool {
  stretches.size == pieces.size and every at, piece in pieces {
    stretches[at].first_bit == first_bit + (piece.first - start) * width
      and stretches[at].bits == piece.bits
  }
}

pub type Ledger {
  pub readonly modulation: Modulation,

  // These two are in symbols.
  pub readonly pattern_size: Size where it <= 1 << 48,
  pub readonly frame_size: FrameSize,

  pub readonly copies: List<Counted>,
  pub readonly stretches: List<Stretch> = [],

  // The last copy that counted, and its payload's first bit.
  pub readonly last: Footing,
  pub readonly last_bit: Size where it <= last_payload = 0,
}
  claim @copies.size >= 1 and @copies[@copies.size - 1].payload_bit == @last_bit
  claim are_on_frames(@copies, @frame_size * @modulation.bits_per_symbol)
  claim output.are_in_order(@stretches)
    and every stretch in @stretches { stretch.end() <= @last_bit }
  claim none_is_astray(@stretches, @copies)

pub fn Ledger.new(
  modulation: Modulation,
  pattern_size: Size,
  frame_size: FrameSize,
  opening: Fit,
) -> Ledger {
  require pattern_size <= 1 << 48

  Ledger {
    modulation,
    pattern_size,
    frame_size,
    copies: [Counted { payload_bit: 0, fit: opening }],
    last: Footing { time: opening.time },
  }
}

// Bits run into the copy anywhere but a whole number of frames after the last, or in another phase.
pub spec fn Ledger.is_astray(self, chain: Chain, next: Sighting) -> Bool {
  elapsed = next.symbol - @last.symbol
  is_shifted = elapsed <= 0 or elapsed % @frame_size != 0
  match next.carrier {
    :ahead(turns) => is_shifted or turns != @last.turns
    :adrift => true
    :unseen => is_shifted
      and any link in chain.links { link.meets(next.symbol, next.symbol + @pattern_size) }
  }
}

// Counts the copy that's `next` in the chain, and enters the bits since the last unless it shows
// them to be shifted or turned. Bits go on from `footing`, which may be in another chain. Returns
// false if its payload would begin past `last_payload`.
pub fn Ledger.count(edit self, chain: Chain, next: Sighting, footing: Footing) -> Bool {
  proved require chain.modulation == @modulation

  spec kept = (old @copies).size
  spec before = old self
  spec frames = frames_in(next.symbol - before.last.symbol, before.frame_size)
  spec bit = before.last_bit + frames * before.frame_size * before.modulation.bits_per_symbol

  claim result == (bit <= last_payload)
  claim @modulation == old @modulation and @frame_size == old @frame_size
  claim if result {
    @copies.size == kept + 1
      and identical(@copies[..kept], old @copies)
      and identical(@copies[kept].fit, next.fit)
      and @copies[kept].found_astray == before.is_astray(chain, next)
      and @last_bit == bit
      and @last_bit > old @last_bit
  } else {
    identical(self, old self)
  }

  // Earlier bits stay, and a copy that's in step keeps all that were followed since the last.
  spec entered = before.stretches.size
  spec start = before.last.symbol + before.pattern_size

  claim @stretches.size >= entered and identical(@stretches[..entered], before.stretches)
  claim if result and next.carrier is :ahead(_) and not before.is_astray(chain, next) {
    pieces = chain.cut(start, next.symbol + before.pattern_size, before.last.turns)
    are_pieces(@stretches[entered..], pieces, start, before.last_bit, @modulation.bits_per_symbol)
  }

  elapsed = next.symbol - @last.symbol
  span = frames_in(elapsed, @frame_size) * @frame_size
  payload_bit = @last_bit + span * @modulation.bits_per_symbol
  if payload_bit > last_payload { return false }

  // The copy's own bits are kept only if they were seen to be in step.
  copy_end = next.symbol + @pattern_size
  kept_end: Int? = match next.carrier {
    :ahead(turns) if turns == @last.turns and elapsed == span => copy_end
    :unseen if elapsed == span or not chain.reaches(next.symbol, copy_end) =>
      @last.symbol + min(elapsed, span)
    else => none
  }

  if kept_end is some(end) {
    enter(edit @stretches, @last_bit, chain, @last.symbol + @pattern_size, end, @last.turns)
  }

  (@last, @last_bit) = (footing, payload_bit)
  @copies.push(Counted { payload_bit, fit: next.fit, found_astray: kept_end is none })
  true
}

// Returns the count of frames that's nearest to `elapsed` symbols. A tie goes to the larger, and
// it's at least 1.
pub fn frames_in(elapsed: Int, frame_size: FrameSize) -> Int {
  require -chain.last_symbol <= elapsed <= chain.last_symbol

  claim result >= 1 and 2 * (elapsed - result * frame_size) < frame_size
  claim result == 1 or 2 * (result * frame_size - elapsed) <= frame_size
  claim (result * frame_size == elapsed) == (elapsed > 0 and elapsed % frame_size == 0)

  max((2 * elapsed + frame_size) / (2 * frame_size), 1)
}

// Enters the bits after the last copy, which nothing can check. The recording ends before `end`.
pub fn Ledger.close(take self, chain: Chain, end: Place) -> Frames {
  proved require chain.modulation == @modulation

  claim identical(result.copies, (old self).copies)
  claim output.are_in_order(result.stretches) and none_is_astray(result.stretches, result.copies)

  start = @last.symbol + @pattern_size
  bit_count = @last_bit + max(end - start, 0) * @modulation.bits_per_symbol
  Ledger { copies, last, last_bit, stretches, .. } = take self
  var all = stretches
  enter(edit all, last_bit, chain, start, end, last.turns)
  Frames { stretches: all, bit_count, copies }
}

// Enters what was followed from the symbol `start` up to `end`, with `start` at `first_bit`.
fn enter(
  edit stretches: List<Stretch>,
  first_bit: Size,
  chain: Chain,
  start: Size,
  end: Int,
  turns: Turns,
) {
  proved require first_bit <= last_payload
  proved require output.are_in_order(stretches)
    and every stretch in stretches { stretch.end() <= first_bit }

  spec kept = (old stretches).size
  spec width = chain.modulation.bits_per_symbol

  claim stretches.size >= kept and identical(stretches[..kept], old stretches)
  claim are_pieces(stretches[kept..], chain.cut(start, end, turns), start, first_bit, width)
  claim output.are_in_order(stretches)
  claim every at in kept..stretches.size {
    first_bit <= stretches[at].first_bit
      and stretches[at].end() <= first_bit + (end - start) * width
  }

  for piece in take chain.cut(start, end, turns) {
    offset = (piece.first - start) * chain.modulation.bits_per_symbol
    stretches.push(Stretch { first_bit: first_bit + offset, bits: piece.bits })
  }
}
