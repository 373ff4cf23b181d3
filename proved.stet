// Rules about more than one call. Nothing here is built into the library.

import ./burst
import ./demod/filter { Sample }
import ./demod/settings { Settings }

// A smaller buffer gets the same first bits as a larger one, and is told of the same total.
pub fn smaller_buffer_agrees(
  samples: [Sample],
  settings: Settings,
  pattern: [u8],
  edit small: [i8],
  edit large: [i8],
) -> ProofOnly<Bool> {
  require small.size <= large.size

  claim if succeeds { result }

  few = burst.demodulate(samples, settings, pattern, edit small)
  many = burst.demodulate(samples, settings, pattern, edit large)
  proof_only(
    few.bit_count == min(many.bit_count, small.size)
      and few.bit_count + few.bits_left_out == many.bit_count + many.bits_left_out
      and every bit in 0..few.bit_count { small[bit] == large[bit] },
  )
}
