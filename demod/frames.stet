// Follows a pass whose pattern comes again in every frame, from one copy that counts to the next.

import ./anchor { Anchor }
import ./chain
import ./follow { Receiver }
import ./ledger { Frames, Ledger }
import ./search { Fit }
import ./sighting { Framing, Sighting }
import ./trail { Trail }

// Other copies are looked for in at least this many symbols at a time, however short a frame is.
const least_window = 2048

pub fn receive(receiver: Receiver, framing: Framing, opening: Fit, anchor: Anchor) -> Frames {
  var trail = Trail.new(receiver, anchor, framing.pattern.size)
  var ledger = Ledger.new(receiver.modulation, framing.pattern.size, framing.frame_size, opening)
  while next_copy(receiver, framing, edit trail, ledger.last) is some(next) {
    ledger.count(trail.trusted, next)
  }

  trail.advance(receiver, receiver.end_time())
  ledger.close(trail.trusted, trail.end_symbol(receiver))
}

// Returns the first copy after `last` that counts, and advances the trail past it.
fn next_copy(receiver: Receiver, framing: Framing, edit trail: Trail, last: Sighting) -> Sighting? {
  (pattern_size, frame_size) = (framing.pattern.size, framing.frame_size)
  if frame_size > receiver.most_symbols() { return none }

  first = (last.fit.time + F64(pattern_size)).to_int_clamped(0, receiver.most_symbols())
  end = receiver.end_time().to_int_clamped(0, receiver.most_symbols())
  window = max(frame_size, least_window)

  // One damaged copy doesn't mean that the expected ones have stopped. So another counts only if
  // none of them does in the two frames after it.
  patience = 2 * frame_size
  var place = last.symbol + frame_size
  for from in first..end by window {
    horizon = F64(from + window + patience)
    trail.advance(receiver, horizon + F64(pattern_size))

    var expected: Sighting? = none
    while expected is none and place < min(trail.trusted.end, symbol_at(trail, horizon)) {
      expected = framing.copy_at(receiver, trail.trusted, place)
      place += frame_size
    }

    until = (if expected is some(seen) { seen.fit.time } else { horizon }) - F64(patience)
    start = max(symbol_at(trail, F64(from)), last.symbol + pattern_size)
    other = framing.first_of_pair(receiver, trail.trusted, start, symbol_at(trail, until))
    if (other else expected) is some(next) { return next }
  }

  none
}

fn symbol_at(trail: Trail, time: F64) -> Int {
  trail.trusted.symbol_at(time).round().to_int_clamped(0, chain.last_symbol)
}
