// The runs that are followed from one copy of the pattern. The first starts at that copy. A later
// one counts only if its clock and its carrier can both be tied to the runs before it.

import ./anchor { Anchor }
import ./chain { Chain, Link, Place }
import ./follow { Receiver, Run }
import ./lock { Lock }
import ./regain { Progress }

// Its symbols are numbered from the copy's first.
pub type Trail {
  pub readonly trusted: Chain,

  // Runs that are too short to be tied to the trusted ones alone may be enough together.
  pub readonly waiting: Chain?,
  pub readonly progress: Progress,
}
  claim if @waiting is some(later) { later.modulation == @trusted.modulation }

pub spec fn all_came_from(receiver: Receiver, links: [Link]) -> Bool {
  every link in links { receiver.gave(link.run) }
}

// All of its runs were followed in the receiver's samples.
pub spec fn Trail.is_of(self, receiver: Receiver) -> Bool {
  @trusted.modulation == receiver.modulation
    and all_came_from(receiver, @trusted.links)
    and (@waiting is not some(later) or all_came_from(receiver, later.links))
}

// Follows the first run, from the pattern's end.
pub fn Trail.new(receiver: Receiver, anchor: Anchor, pattern_size: Size) -> Trail {
  require pattern_size <= 1 << 48

  opening = Lock.of_pattern(anchor, receiver.modulation)
  first = receiver.follow(opening, pattern_size, receiver.end_time())
  progress = Progress.at(first.end_time())
  Trail { trusted: Chain.of_first_run(opening, first), waiting: none, progress }
}

// Follows each run that's found before the time `until`, all the way to its end. Doing that in
// several steps gives the same runs as doing it in one.
pub fn Trail.advance(edit self, receiver: Receiver, until: F64) {
  proved require @is_of(receiver)

  claim terminates
  claim @is_of(receiver) and @trusted.start == (old @trusted).start

  // The runs that were trusted stay as they were.
  spec kept = (old @trusted).links

  claim @trusted.links.size >= kept.size and identical(@trusted.links[..kept.size], kept)

  while @next_run(receiver, until) is some(run) {
    invariant @is_of(receiver) and @trusted.start == (old @trusted).start
    decreases regain.quarters_left(@progress.floor)

    @add(run)
  }
}

// Follows the next run that's found before the time `until`. It's not on the trail until it's
// added.
pub fn Trail.next_run(edit self, receiver: Receiver, until: F64) -> Run? {
  claim if result is some(run) {
    receiver.gave(run) and run.direction is :forward and run.modulation == receiver.modulation
  }

  claim if result is not none {
    0 <= regain.quarters_left(@progress.floor) < regain.quarters_left((old @progress).floor)
  }

  spec searched = @progress.floor
  run = try regain.next_run(receiver, @trusted.lock, edit @progress, until)
  proof regain.half_a_symbol_counts(searched, @progress.floor)
  run
}

// Each link's run is one of those in `chain`, or is `run`.
pub spec fn are_among(links: [Link], chain: Chain?, run: Run) -> Bool {
  every link in links {
    identical(link.run, run)
      or (chain is some(earlier) and any other in earlier.links { identical(link.run, other.run) })
  }
}

// Adds a run to the waiting ones, and trusts them all if they can now be tied.
pub fn Trail.add(edit self, take run: Run) {
  proved require run.direction is :forward and run.modulation == @trusted.modulation

  claim @trusted.start == (old @trusted).start and @trusted.modulation == (old @trusted).modulation

  // The runs that were trusted stay as they were, and any others were waiting or are this one.
  spec kept = (old @trusted).links

  claim @trusted.links.size >= kept.size and identical(@trusted.links[..kept.size], kept)
  claim are_among(@trusted.links[kept.size..], old @waiting, old run)
  claim if @waiting is some(later) { are_among(later.links, old @waiting, old run) }

  // A run whose place has been worked out isn't dropped.
  claim after Chain.lead_of(_, _) returned some(found) { Chain.append(_, _, found) called }

  alone = Chain.of_run(run)
  if take @waiting.take() is some(earlier) and earlier.lead_of(alone) is some(lead) {
    // Once the waiting runs have been tried with all the readings that count, one more of them
    // would get the same answer. Trying is slow after a long fade.
    is_spent = @trusted.has_enough_of(earlier)
    var both = earlier
    both.append(alone, lead)
    if is_spent { @waiting = both } else { @try_to_trust(both) }
  } else {
    // Any waiting runs are given up. This one hasn't been tried, however often they were.
    @try_to_trust(alone)
  }
}

fn Trail.try_to_trust(edit self, take later: Chain) {
  proved require later.modulation == @trusted.modulation

  if @trusted.lead_of(later) is some(lead) {
    @trusted.append(later, lead)
  } else {
    @waiting = later
  }
}

// Returns the number of the symbol after the recording's last. The clock coasts through whatever
// wasn't followed.
pub fn Trail.end_symbol(self, receiver: Receiver) -> Place {
  last = @trusted.lock.clock.phase_at(receiver.end_time()).floor()
  max((last + 1.0).to_int_clamped(0, receiver.most_symbols()), @trusted.end)
}
