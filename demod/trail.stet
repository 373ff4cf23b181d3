// The runs that are followed from one copy of the pattern. The first starts at that copy. A later
// one counts only if its clock and its carrier can both be tied to the runs before it.

import ./anchor { Anchor }
import ./chain { Chain, Link, Place }
import ./follow { Receiver }
import ./lock { Lock }
import ./lookout { Lookout }
import ./regain { Progress }
import ./scan

// Its symbols are numbered from the copy's first.
pub type Trail {
  pub readonly trusted: Chain,

  // Runs that are too short to be tied to the trusted ones alone may be enough together.
  waiting: Chain?,
  progress: Progress,
}
  claim if @waiting is some(later) { later.modulation == @trusted.modulation }

pub spec fn all_came_from(receiver: Receiver, links: [Link]) -> Bool {
  every link in links { receiver.gave(link.run) }
}

// All of its runs were followed in the receiver's samples.
pub spec fn Trail.is_of(self, receiver: Receiver) -> Bool {
  @trusted.modulation == receiver.modulation
    and all_came_from(receiver, @trusted.links)
    and (@waiting is not some(later) or all_came_from(receiver, later.links))
}

// None of the runs begins with a copy of the pattern.
pub spec fn none_is_new(receiver: Receiver, lookout: Lookout, links: [Link]) -> Bool {
  every link in links { not lookout.sees_copy(receiver, link.run) }
}

// None of its runs after the first is another burst.
pub spec fn Trail.is_one_burst(self, receiver: Receiver, lookout: Lookout) -> Bool {
  @trusted.links.size >= 1
    and none_is_new(receiver, lookout, @trusted.links[1..])
    and (@waiting is not some(later) or none_is_new(receiver, lookout, later.links))
}

// Follows the first run, from the pattern's end.
pub fn Trail.new(receiver: Receiver, anchor: Anchor, pattern_size: Size) -> Trail {
  require pattern_size <= 1 << 48

  opening = Lock.of_pattern(anchor, receiver.modulation)
  first = receiver.follow(opening, pattern_size, receiver.end_time())
  progress = Progress.at(first.end_time())
  Trail { trusted: Chain.of_first_run(opening, first), waiting: none, progress }
}

// Follows each run that's found before the time `until`, all the way to its end. Doing that in
// several steps gives the same runs as doing it in one. With a lookout, it stops at a run that's
// another burst, and the trail then mustn't be advanced again.
pub fn Trail.advance(edit self, receiver: Receiver, until: F64, lookout: Lookout? = none) {
  proved require @is_of(receiver)
  proved require if lookout is some(watch) {
    scan.can_scan(receiver.filter, watch.target.pattern) and @is_one_burst(receiver, watch)
  }

  claim terminates
  claim @is_of(receiver) and @trusted.start == (old @trusted).start

  claim if lookout is some(watch) { @is_one_burst(receiver, watch) }

  // The runs that were trusted stay as they were.
  spec kept = (old @trusted).links

  claim @trusted.links.size >= kept.size and identical(@trusted.links[..kept.size], kept)

  // A run whose place has been worked out isn't dropped.
  claim after Chain.lead_of(_, _) returned some(found) { Chain.append(_, _, found) called }

  loop {
    invariant @is_of(receiver) and @trusted.start == (old @trusted).start
    invariant if lookout is some(watch) { @is_one_burst(receiver, watch) }
    decreases regain.quarters_left(@progress.floor)

    spec searched = @progress.floor
    run = regain.next_run(receiver, @trusted.lock, edit @progress, until) else return
    proof regain.half_a_symbol_counts(searched, @progress.floor)

    // This comes before any tie is tried, since a later run of that burst might be tied without it.
    if lookout is some(watch) and watch.sees_copy(receiver, run) { return }

    // Once the waiting runs have been tried with all the readings that count, one more of them
    // would get the same answer. Trying is slow after a long fade.
    is_spent = @waiting is some(later) and @trusted.has_enough_of(later)
    latest = join(@waiting.take(), Chain.of_run(run))
    is_worth_trying = not is_spent or latest.links.size == 1
    if is_worth_trying and @trusted.lead_of(latest) is some(lead) {
      @trusted.append(latest, lead)
    } else {
      @waiting = latest
    }
  }
}

// Returns the number of the symbol after the recording's last. The clock coasts through whatever
// wasn't followed.
pub fn Trail.end_symbol(self, receiver: Receiver) -> Place {
  last = @trusted.lock.clock.phase_at(receiver.end_time()).floor()
  max((last + 1.0).to_int_clamped(0, receiver.most_symbols()), @trusted.end)
}

// Returns both chains as one, or just the later if they can't be tied.
fn join(take earlier: Chain?, take later: Chain) -> Chain {
  proved require if earlier is some(both) { both.modulation == later.modulation }

  claim result.modulation == (old later).modulation

  var both = earlier else return later
  lead = both.lead_of(later) else return later
  both.append(later, lead)
  both
}
