// Follows a pass whose pattern comes again in every frame, from one copy that counts to the next.

import ./anchor { Anchor }
import ./complex { Complex }
import ./follow { Receiver }
import ./ledger { Frames, Ledger }
import ./search { Fit }
import ./sighting { Sighting }
import ./trail { Trail }

// What a copy of the pattern is, and how many symbols there are from one to the next.
pub data Framing { pattern: [Complex], frame_size: Int, threshold: F64 }

pub fn receive(receiver: Receiver, framing: Framing, opening: Fit, anchor: Anchor) -> Frames {
  var trail = Trail.new(receiver, anchor, framing.pattern.size)
  var ledger = Ledger.new(receiver.modulation, framing.pattern.size, framing.frame_size, opening)
  trail.advance(receiver, receiver.end_time())
  while next_copy(receiver, framing, trail, ledger.last) is some(next) {
    ledger.count(trail.trusted, next)
  }

  ledger.close(trail.trusted, trail.end_symbol(receiver))
}

// Returns the first copy after `last` that counts.
fn next_copy(receiver: Receiver, framing: Framing, trail: Trail, last: Sighting) -> Sighting? {
  if framing.frame_size > receiver.most_symbols() { return none }

  for symbol in last.symbol + framing.frame_size..trail.trusted.end by framing.frame_size {
    seen = sighting.look_at(receiver, framing.pattern, trail.trusted, symbol) else continue
    if seen.fit.score >= framing.threshold { return seen }
  }

  none
}
