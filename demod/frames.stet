// Follows a pass whose pattern comes again in every frame, from one copy that counts to the next.

import ./anchor { Anchor }
import ./chain { Chain }
import ./follow { Receiver }
import ./ledger { Footing, Frames, Ledger }
import ./output
import ./restart
import ./scan
import ./search { Finder, Fit }
import ./sighting { Framing, Sighting }
import ./trail { Trail }

// Other copies are looked for in at least this many symbols at a time, however short a frame is.
const least_window = 2048

// A copy that counts. If the old trail can't carry the bits on from it, there's a fresh one.
data Next { seen: Sighting, fresh: Trail? = none }

spec fn Next.is_good(self, receiver: Receiver, framing: Framing) -> Bool {
  framing.accepts(receiver, @seen.fit) and (@fresh is not some(trail) or trail.is_of(receiver))
}

pub fn receive(receiver: Receiver, framing: Framing, opening: Fit, anchor: Anchor) -> Frames {
  proved require framing.modulation == receiver.modulation and framing.accepts(receiver, opening)
  proved require scan.can_scan(receiver.filter, framing.target.pattern)

  // Every copy that counts clears the threshold, and has a frame of its own. The opening is first.
  claim every counted in result.copies { framing.accepts(receiver, counted.fit) }
  claim ledger.are_on_frames(result.copies, framing.frame_size * framing.modulation.bits_per_symbol)
  claim result.copies.size >= 1 and result.copies[0].payload_bit == 0
  claim identical(result.copies[0].fit, opening)

  claim output.are_in_order(result.stretches)
  claim ledger.none_is_astray(result.stretches, result.copies)

  pattern_size = framing.target.pattern.size
  var trail = Trail.new(receiver, anchor, pattern_size)
  var book = Ledger.new(receiver.modulation, pattern_size, framing.frame_size, opening)
  var finder = Finder.new(receiver.samples, receiver.filter, framing.target)
  while next_copy(receiver, framing, edit finder, edit trail, book.last) is some(next) {
    invariant every counted in book.copies { framing.accepts(receiver, counted.fit) }
    decreases ledger.last_payload - book.last_bit

    time = next.seen.fit.time
    footing = match next.seen.carrier {
      :ahead(turns) if next.fresh is none => Footing { time, symbol: next.seen.symbol, turns }
      else => Footing { time }
    }

    if not book.count(trail.trusted, next.seen, footing) { break }
    if take next.fresh is some(fresh) { trail = fresh }
  }

  trail.advance(receiver, receiver.end_time())
  book.close(trail.trusted, trail.end_symbol(receiver))
}

// Returns the first copy after `last` that counts, and advances the trail past it.
fn next_copy(
  receiver: Receiver,
  framing: Framing,
  edit finder: Finder,
  edit trail: Trail,
  last: Footing,
) -> Next? {
  proved require framing.modulation == receiver.modulation and trail.is_of(receiver)
  proved require finder.is_for(receiver.samples, receiver.filter, framing.target)

  claim trail.is_of(receiver)
  claim if result is some(next) { next.is_good(receiver, framing) }

  (pattern_size, frame_size) = (framing.target.pattern.size, framing.frame_size)
  first = (last.time + F64(pattern_size)).to_int_clamped(0, receiver.most_symbols())
  end = receiver.end_time().to_int_clamped(0, receiver.most_symbols())
  window = max(frame_size, least_window)

  // One damaged copy doesn't mean that the expected ones have stopped. So another counts only if
  // none of them does in the two frames after it.
  patience = 2 * frame_size
  var place = last.symbol + frame_size
  for from in first..end by window {
    horizon = F64(from + window + patience)

    // It can take as much signal after a fade as the fade was long to cross it, and more if that
    // comes in snatches. Starting afresh sooner would lose bits that are kept without frames.
    fade = max(horizon - trail.trusted.lock.clock.time, 0.0)
    trail.advance(receiver, horizon + F64(pattern_size) + 2.0 * fade)

    chain = trail.trusted
    places_end = min(chain.end, chain.symbol_at(horizon))
    var expected: Sighting? = none
    while expected is none and place < places_end {
      invariant if expected is some(seen) { framing.accepts(receiver, seen.fit) }
      decreases places_end - place

      expected = framing.copy_at(receiver, chain, place)
      place += frame_size
    }

    until = (expected?.fit.time else horizon) - F64(patience)
    other = other_copy(receiver, framing, edit finder, chain, last, F64(from), until)
    if other is not none { return other }
    if expected is some(seen) {
      return Next { seen, fresh: restart.resume(receiver, framing.target.pattern, chain, seen) }
    }
  }

  none
}

// Returns the first copy from the time `from` up to `until` whose bits reach another one frame
// later.
fn other_copy(
  receiver: Receiver,
  framing: Framing,
  edit finder: Finder,
  chain: Chain,
  last: Footing,
  from: F64,
  until: F64,
) -> Next? {
  proved require framing.modulation == receiver.modulation == chain.modulation
  proved require finder.is_for(receiver.samples, receiver.filter, framing.target)

  claim if result is some(next) { next.is_good(receiver, framing) }

  if from >= until { return none }

  pattern = framing.target.pattern
  start = max(chain.symbol_at(from), last.symbol + pattern.size)
  followed = framing.first_of_pair(receiver, chain, last.symbol, start, chain.symbol_at(until))

  // The samples are scanned only where the bits might not show a pair.
  place = start + (last.symbol - start).floor_mod(framing.frame_size)
  shown = if framing.may_be_aliased(receiver, chain, place) {
    0
  } else {
    max(chain.break_after(start) - start - framing.frame_size - pattern.size, 0)
  }

  scan_until = if followed is some(seen) { seen.fit.time - F64(pattern.size) } else { until }
  if restart.find(receiver, framing, edit finder, from + F64(shown), scan_until) is some(found) {
    return Next { seen: sighting.meet(receiver, pattern, chain, found.fit), fresh: found.trail }
  }

  Next { seen: try followed }
}
