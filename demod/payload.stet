// Gathers the bits that follow the opening pattern. The first run starts at the pattern. A later
// one counts only if its clock and its carrier can both be tied to the runs before it.

import ./chain { Chain, Lead }
import ./filter { whole }
import ./follow { Receiver }
import ./lock { Lock }
import ./output { Stretch }
import ./regain
import ./search { Fit }

// The count is of all the bits from the pattern's end to the recording's, in lock or not.
pub data Payload { stretches: List<Stretch>, bit_count: Size }

pub fn receive(receiver: Receiver, fit: Fit, pattern_size: Size) -> Payload {
  modulation = receiver.modulation
  opening = Lock.of_pattern(fit, pattern_size, modulation)
  first = receiver.follow(opening, pattern_size, receiver.end_time())
  var searched = first.end_time(), trusted = Chain.of_pattern(opening, pattern_size, modulation)
  trusted.append(Chain.of_run(first, modulation), Lead {})

  // Runs that are too short to be tied to the trusted ones alone may be enough together.
  var waiting: Chain? = none
  while regain.next_run(receiver, trusted.lock, searched) is some(run) {
    searched = run.end_time()
    latest = join(waiting.take(), Chain.of_run(run, modulation))
    if trusted.lead_of(latest) is some(lead) {
      trusted.append(latest, lead)
    } else {
      waiting = latest
    }
  }

  // The clock coasts through whatever is left.
  end = max(whole(trusted.lock.clock.phase_at(receiver.end_time()).floor()) + 1, trusted.end)
  width = modulation.bits_per_symbol
  Payload {
    stretches: trusted.links.map(link => Stretch {
      first_bit: (link.first - pattern_size) * width,
      bits: link.bits,
    }),
    bit_count: (end - pattern_size) * width,
  }
}

// Returns both chains as one, or just the later if they can't be tied.
fn join(take earlier: Chain?, take later: Chain) -> Chain {
  var both = earlier else return later
  lead = both.lead_of(later) else return later
  both.append(later, lead)
  both
}
