// The runs that are followed from one copy of the pattern. The first starts at that copy. A later
// one counts only if its clock and its carrier can both be tied to the runs before it.

import ./anchor { Anchor }
import ./chain { Chain, Link, Place }
import ./follow { Receiver }
import ./lock { Lock }
import ./regain { Progress }

// Its symbols are numbered from the copy's first.
pub type Trail {
  pub readonly trusted: Chain,

  // Runs that are too short to be tied to the trusted ones alone may be enough together.
  waiting: Chain?,
  progress: Progress,
}
  claim if @waiting is some(later) { later.modulation == @trusted.modulation }

pub spec fn all_came_from(receiver: Receiver, links: [Link]) -> Bool {
  every link in links { receiver.gave(link.run) }
}

// All of its runs were followed in the receiver's samples.
pub spec fn Trail.is_of(self, receiver: Receiver) -> Bool {
  @trusted.modulation == receiver.modulation
    and all_came_from(receiver, @trusted.links)
    and (@waiting is not some(later) or all_came_from(receiver, later.links))
}

// Follows the first run, from the pattern's end.
pub fn Trail.new(receiver: Receiver, anchor: Anchor, pattern_size: Size) -> Trail {
  require pattern_size <= 1 << 48

  opening = Lock.of_pattern(anchor, receiver.modulation)
  first = receiver.follow(opening, pattern_size, receiver.end_time())
  progress = Progress.at(first.end_time())
  Trail { trusted: Chain.of_first_run(opening, first), waiting: none, progress }
}

// Follows each run that's found before the time `until`, all the way to its end. Doing that in
// several steps gives the same runs as doing it in one.
pub fn Trail.advance(edit self, receiver: Receiver, until: F64) {
  proved require @is_of(receiver)

  claim terminates
  claim @is_of(receiver) and @trusted.start == (old @trusted).start

  // The runs that were trusted stay as they were.
  spec kept = (old @trusted).links

  claim @trusted.links.size >= kept.size and identical(@trusted.links[..kept.size], kept)

  // A run that can be placed isn't dropped.
  claim after Chain.lead_of(_, _) returned some(found) { Chain.append(_, _, found) called }

  loop {
    invariant @is_of(receiver) and @trusted.start == (old @trusted).start
    decreases regain.quarters_left(@progress.floor)

    spec searched = @progress.floor
    run = regain.next_run(receiver, @trusted.lock, edit @progress, until) else return
    proof regain.half_a_symbol_counts(searched, @progress.floor)
    latest = join(@waiting.take(), Chain.of_run(run))
    if @trusted.lead_of(latest) is some(lead) {
      @trusted.append(latest, lead)
    } else {
      @waiting = latest
    }
  }
}

// Returns the number of the symbol after the recording's last. The clock coasts through whatever
// wasn't followed.
pub fn Trail.end_symbol(self, receiver: Receiver) -> Place {
  last = @trusted.lock.clock.phase_at(receiver.end_time()).floor()
  max((last + 1.0).to_int_clamped(0, receiver.most_symbols()), @trusted.end)
}

// Returns both chains as one, or just the later if they can't be tied.
fn join(take earlier: Chain?, take later: Chain) -> Chain {
  proved require if earlier is some(both) { both.modulation == later.modulation }

  claim result.modulation == (old later).modulation

  var both = earlier else return later
  lead = both.lead_of(later) else return later
  both.append(later, lead)
  both
}
