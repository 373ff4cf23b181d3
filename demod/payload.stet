// Gathers the bits that follow the opening pattern. The first run starts at the pattern. A later
// one counts only if its clock and its carrier can both be tied to the runs before it.

import ./anchor { Anchor }
import ./chain { Chain, Link }
import ./follow { Receiver }
import ./lock { Lock }
import ./output { Stretch }
import ./regain

pub data Payload {
  stretches: List<Stretch>,

  // All the bits from the pattern's end to the recording's, in lock or not.
  bit_count: Size,

  // Where each stretch came from.
  links: ProofOnly<List<Link>>,
}

spec fn all_came_from(receiver: Receiver, links: [Link]) -> Bool {
  every link in links { receiver.gave(link.run) }
}

pub fn receive(receiver: Receiver, anchor: Anchor, pattern_size: Size) -> Payload {
  require pattern_size <= 1 << 48

  // Stretches are in order and don't overlap. They hold whole symbols, and lie within the count.
  claim output.are_in_order(result.stretches)
  claim result.bit_count % receiver.modulation.bits_per_symbol == 0
  claim every stretch in result.stretches {
    stretch.first_bit % receiver.modulation.bits_per_symbol == 0
      and stretch.bits.size % receiver.modulation.bits_per_symbol == 0
      and stretch.end() <= result.bit_count
  }

  // The first stretch is just what was followed from the pattern's end.
  spec start = Lock.of_pattern(anchor, receiver.modulation)

  claim result.stretches.size >= 1 and result.stretches[0].first_bit == 0
  claim result.stretches[0].bits == receiver.follow(start, pattern_size, receiver.end_time()).bits

  // Every stretch is a whole run that was followed in lock, placed and turned as its chain says.
  claim result.links.size == result.stretches.size and all_came_from(receiver, result.links)
  claim every at, link in result.links {
    result.stretches[at].first_bit
        == (link.first - pattern_size) * receiver.modulation.bits_per_symbol
      and chain.is_turned(result.stretches[at].bits, link.run.bits, receiver.modulation, link.turns)
  }

  // A run that can be placed isn't dropped.
  claim after Chain.lead_of(_, _) returned some(found) { Chain.append(_, _, found) called }

  modulation = receiver.modulation
  opening = Lock.of_pattern(anchor, modulation)
  first = receiver.follow(opening, pattern_size, receiver.end_time())
  var searched = first.end_time().max_ignoring_nan(0.0)
  var trusted = Chain.of_first_run(opening, first)
  spec first_link = trusted.links[0]

  // Runs that are too short to be tied to the trusted ones alone may be enough together.
  var waiting: Chain? = none
  while regain.next_run(receiver, trusted.lock, searched) is some(run) {
    invariant all_came_from(receiver, trusted.links)
    invariant trusted.links.size >= 1 and identical(trusted.links[0], first_link)
    invariant if waiting is some(later) {
      later.modulation == modulation and all_came_from(receiver, later.links)
    }

    decreases regain.quarters_left(searched)

    proof regain.half_a_symbol_counts(searched, run.end_time())
    searched = run.end_time()
    latest = join(waiting.take(), Chain.of_run(run))
    if trusted.lead_of(latest) is some(lead) {
      trusted.append(latest, lead)
    } else {
      waiting = latest
    }
  }

  // The clock coasts through whatever is left.
  last = trusted.lock.clock.phase_at(receiver.end_time()).floor()
  end = max((last + 1.0).to_int_clamped(0, receiver.most_symbols()), trusted.end)
  width = modulation.bits_per_symbol
  Payload {
    stretches: trusted.links.map(link => Stretch {
      first_bit: (link.first - pattern_size) * width,
      bits: chain.turn_bits(link.bits, modulation, link.turns),
    }),
    bit_count: (end - pattern_size) * width,
    links: proof_only(trusted.links),
  }
}

// Returns both chains as one, or just the later if they can't be tied.
fn join(take earlier: Chain?, take later: Chain) -> Chain {
  proved require if earlier is some(both) { both.modulation == later.modulation }

  claim result.modulation == (old later).modulation

  var both = earlier else return later
  lead = both.lead_of(later) else return later
  both.append(later, lead)
  both
}
