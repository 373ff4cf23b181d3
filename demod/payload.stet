// Gathers the bits that follow the opening pattern, up to the end of the recording.

import ./anchor { Anchor }
import ./chain { Link }
import ./follow { Receiver }
import ./lock { Lock }
import ./lookout { Lookout }
import ./output { Stretch }
import ./regain
import ./scan
import ./trail { Trail, all_came_from }

pub data Payload {
  stretches: List<Stretch>,

  // All the bits from the pattern's end to the recording's, in lock or not.
  bit_count: Size,

  // Where each stretch came from.
  links: ProofOnly<List<Link>>,
}

spec fn none_begins_with_copy(receiver: Receiver, lookout: Lookout, links: [Link]) -> Bool {
  every link in links { not lookout.sees_copy(receiver, link.run) }
}

// With a lookout, the bits end where another burst begins.
pub fn receive(
  receiver: Receiver,
  anchor: Anchor,
  pattern_size: Size,
  lookout: Lookout?,
) -> Payload {
  require pattern_size <= 1 << 48
  proved require if lookout is some(watch) { scan.can_scan(receiver.filter, watch.target.pattern) }

  // Stretches are in order and don't overlap. They hold whole symbols, and lie within the count.
  claim output.are_in_order(result.stretches)
  claim result.bit_count % receiver.modulation.bits_per_symbol == 0
  claim every stretch in result.stretches {
    stretch.first_bit % receiver.modulation.bits_per_symbol == 0
      and stretch.bits.size % receiver.modulation.bits_per_symbol == 0
      and stretch.end() <= result.bit_count
  }

  // The first stretch is just what was followed from the pattern's end.
  spec start = Lock.of_pattern(anchor, receiver.modulation)

  claim result.stretches.size >= 1 and result.stretches[0].first_bit == 0
  claim result.stretches[0].bits == receiver.follow(start, pattern_size, receiver.end_time()).bits

  // Every stretch is a whole run that was followed in lock, placed and turned as its chain says.
  claim result.links.size == result.stretches.size and all_came_from(receiver, result.links)
  claim every at, link in result.links {
    result.stretches[at].first_bit
        == (link.first - pattern_size) * receiver.modulation.bits_per_symbol
      and chain.is_turned(result.stretches[at].bits, link.run.bits, receiver.modulation, link.turns)
  }

  // No stretch after a gap begins with a copy of the pattern.
  claim if lookout is some(watch) { none_begins_with_copy(receiver, watch, result.links[1..]) }

  modulation = receiver.modulation
  var trail = Trail.new(receiver, anchor, pattern_size)
  while trail.next_run(receiver, receiver.end_time()) is some(run) {
    invariant trail.is_of(receiver) and trail.trusted.links.size >= 1
    invariant if lookout is some(watch) {
      none_begins_with_copy(receiver, watch, trail.trusted.links[1..])
        and (trail.waiting is not some(later)
          or none_begins_with_copy(receiver, watch, later.links))
    }

    decreases regain.quarters_left(trail.progress.floor)

    // Nothing after another burst is looked at, since a later run of it might be tied without it.
    if lookout is some(watch) and watch.sees_copy(receiver, run) { break }
    trail.add(run)
  }

  width = modulation.bits_per_symbol
  Payload {
    stretches: trail.trusted.links.map(link => Stretch {
      first_bit: (link.first - pattern_size) * width,
      bits: chain.turn_bits(link.bits, modulation, link.turns),
    }),
    bit_count: (trail.end_symbol(receiver) - pattern_size) * width,
    links: proof_only(trail.trusted.links),
  }
}
