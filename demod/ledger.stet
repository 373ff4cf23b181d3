// The copies of the pattern that count, and the bits between them. Bits are entered only once the
// next copy has had its say about them.

import ./chain { Chain, Turns }
import ./modulation { Modulation }
import ./output { Stretch }
import ./search { Fit }
import ./sighting { Sighting }

// A copy that counts, and the bit at which its payload begins.
pub data Counted { payload_bit: Size, fit: Fit }

// What was received. The count is of all the bits from the opening's end to the recording's.
pub data Frames { stretches: List<Stretch>, bit_count: Size, copies: List<Counted> }

// When a copy began, its first symbol in the chain that's followed from it, and how many
// ambiguities that chain's carrier is ahead of its own.
pub data Footing { time: F64, symbol: Int = 0, turns: Turns = 0 }

pub type Ledger {
  modulation: Modulation,

  // These two are in symbols.
  pattern_size: Size,
  frame_size: Int,

  copies: List<Counted>,
  stretches: List<Stretch> = [],

  // The last copy that counted, and its payload's first bit.
  pub readonly last: Footing,
  last_bit: Size = 0,
}

pub fn Ledger.new(
  modulation: Modulation,
  pattern_size: Size,
  frame_size: Int,
  opening: Fit,
) -> Ledger {
  Ledger {
    modulation,
    pattern_size,
    frame_size,
    copies: [Counted { payload_bit: 0, fit: opening }],
    last: Footing { time: opening.time },
  }
}

// Counts the copy that's `next` in the chain, and enters the bits since the last unless it shows
// them to be shifted or turned. Bits go on from `footing`, which may be in another chain.
pub fn Ledger.count(edit self, chain: Chain, next: Sighting, footing: Footing) {
  elapsed = next.symbol - @last.symbol
  span = frames_in(elapsed, @frame_size) * @frame_size
  is_shifted = elapsed != span and chain.followed_in(next.symbol, next.symbol + @pattern_size) > 0
  match next.carrier {
    :ahead(turns) if turns == @last.turns and elapsed == span =>
      @enter(chain, next.symbol + @pattern_size)
    :unseen if not is_shifted => @enter(chain, @last.symbol + min(elapsed, span))
    else => {}
  }

  @last_bit += span * @modulation.bits_per_symbol
  @last = footing
  @copies.push(Counted { payload_bit: @last_bit, fit: next.fit })
}

// Returns the count of frames that's nearest to `elapsed` symbols. A tie goes to the larger, and
// it's at least 1.
fn frames_in(elapsed: Int, frame_size: Int) -> Int {
  max((2 * elapsed + frame_size) / (2 * frame_size), 1)
}

// Enters the bits after the last copy, which nothing can check. The recording ends before `end`.
pub fn Ledger.close(take self, chain: Chain, end: Int) -> Frames {
  @enter(chain, end)
  rest = max(end - @last.symbol - @pattern_size, 0) * @modulation.bits_per_symbol
  Frames { stretches: @stretches, bit_count: @last_bit + rest, copies: @copies }
}

// Enters what was followed from the last copy's end up to the symbol `end`.
fn Ledger.enter(edit self, chain: Chain, end: Int) {
  start = @last.symbol + @pattern_size
  for link in chain.links_in(start, end) {
    (from, to) = (max(link.first, start), min(link.end, end))
    if from >= to { continue }

    @stretches.push(Stretch {
      first_bit: @last_bit + (from - start) * @modulation.bits_per_symbol,
      bits: link.cut(@modulation, from, to, @last.turns),
    })
  }
}
