// Takes the signal up again from a later copy of the pattern, with nothing else to go by.

import ./anchor
import ./chain { Chain }
import ./complex { Complex }
import ./follow { Receiver }
import ./scan { Guess }
import ./search { Finder, Fit }
import ./sighting { Framing, Sighting }
import ./trail { Trail }

// A copy, and the trail that's followed from it.
pub data Restart { fit: Fit, trail: Trail }

// A fade is crossed only with enough signal after it, so a trial has a frame and this many symbols
// to spare.
const spare = 512

// Scans from the time `from` up to `until`, and returns the first copy whose bits reach another
// exactly one frame later.
pub fn find(
  receiver: Receiver,
  framing: Framing,
  edit finder: Finder,
  from: F64,
  until: F64,
) -> Restart? {
  proved require framing.modulation == receiver.modulation
  proved require finder.is_for(receiver.samples, receiver.filter, framing.target)

  claim if result is some(found) {
    framing.accepts(receiver, found.fit)
      and found.trail.is_of(receiver)
      and framing.copy_at(receiver, found.trail.trusted, framing.frame_size) is not none
  }

  (pattern, frame_size) = (framing.target.pattern, framing.frame_size)

  // There has to be room for the second copy, even if the clock is 1% fast.
  latest = min(until, receiver.end_time() - 0.99 * F64(frame_size + pattern.size - 1))

  // Each copy is tried in a recording that's cut short, or every one that fails could be followed
  // to the end of the pass.
  cut = (latest + F64(2 * frame_size + pattern.size + spare)) * receiver.filter.samples_per_symbol
  end = latest.ceil().to_int_clamped(0, receiver.most_symbols())
  var time = from.to_int_clamped(0, end), failed: Trail? = none
  while time < end and from < latest {
    decreases end - time

    fit = try finder.first_between(F64(time), latest)
    time = (fit.time + F64(pattern.size - 1)).to_int_clamped(time + 1, end)
    if failed is some(trail) and rules_out(receiver, framing, trail, fit) { continue }

    short = Receiver {
      ..receiver,
      samples: receiver.samples[..cut.to_int_clamped(0, receiver.samples.size)],
    }

    trial = follow_frame(short, framing, fit)
    if framing.copy_at(short, trial.trusted, frame_size) is none {
      failed = trial
      continue
    }

    trail = follow_frame(receiver, framing, fit)
    if framing.copy_at(receiver, trail.trusted, frame_size) is not none {
      return Restart { fit, trail }
    }
  }

  none
}

// A run's end may be this many symbols out.
const edge_slack = 32

// Returns a fresh trail from an expected copy at which the chain ends, unless the signal ends there
// too. The old trail is then kept, as it has more to cross a fade with.
pub fn resume(receiver: Receiver, pattern: [Complex], chain: Chain, seen: Sighting) -> Trail? {
  claim if result is some(trail) { trail.is_of(receiver) }

  if chain.end > seen.symbol + pattern.size + edge_slack { return none }

  guess = Guess { time: seen.fit.time, frequency: seen.fit.frequency, score: seen.fit.score }
  fit = search.refine(receiver.samples, receiver.filter, pattern, guess)
  trail = trail_from(receiver, pattern, fit)
  if trail.trusted.end > pattern.size + 2 * edge_slack { trail } else { none }
}

fn trail_from(receiver: Receiver, pattern: [Complex], fit: Fit) -> Trail {
  Trail.new(receiver, anchor.choose(receiver.samples, receiver.filter, pattern, fit), pattern.size)
}

// Returns the trail from a copy, once it has had every chance to reach the next.
fn follow_frame(receiver: Receiver, framing: Framing, fit: Fit) -> Trail {
  claim result.is_of(receiver)

  var trail = trail_from(receiver, framing.target.pattern, fit)
  trail.advance(receiver, fit.time + F64(2 * framing.frame_size + framing.target.pattern.size))
  trail
}

// Tells whether an earlier trial already followed the frame after a copy, and met no other there.
fn rules_out(receiver: Receiver, framing: Framing, trial: Trail, fit: Fit) -> Bool {
  proved require trial.trusted.modulation == framing.modulation

  chain = trial.trusted
  symbol = chain.symbol_at(fit.time)
  next = symbol + framing.frame_size
  chain.break_after(symbol) >= next + framing.target.pattern.size
    and framing.copy_at(receiver, chain, symbol) is not none
    and framing.copy_at(receiver, chain, next) is none
}
