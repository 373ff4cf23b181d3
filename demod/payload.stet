// Gathers the bits that follow the opening pattern.

import ./filter { whole }
import ./follow { Receiver }
import ./lock { Lock }
import ./output { Stretch }
import ./search { Fit }

// The count is of all the bits from the pattern's end to the recording's, in lock or not.
pub data Payload { stretches: List<Stretch>, bit_count: Size }

pub fn receive(edit receiver: Receiver, fit: Fit, pattern_size: Size) -> Payload {
  lock = Lock.of_pattern(fit, pattern_size, receiver.modulation)
  run = receiver.follow(lock, pattern_size, receiver.end_time())

  // The clock coasts through whatever is left.
  end = max(whole(run.lock.clock.phase_at(receiver.end_time()).floor()) + 1, run.first + run.count)
  Payload {
    stretches: [Stretch { first_bit: 0, bits: run.bits }],
    bit_count: (end - pattern_size) * receiver.modulation.bits_per_symbol,
  }
}
