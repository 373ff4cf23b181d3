// Rules about more than one call. Nothing here is built into the library.

import ./burst
import ./demod/filter { Sample }
import ./demod/output
import ./demod/settings { Problem, Settings }

// A smaller buffer gets the same first bits as a larger one, and is told of the same total.
pub fn smaller_buffer_agrees(
  samples: [Sample],
  settings: Settings,
  pattern: [u8],
  edit small: [i8],
  edit large: [i8],
) -> ProofOnly<Bool> {
  require small.size <= large.size

  claim if succeeds { result }

  few = burst.demodulate(samples, settings, pattern, edit small)
  many = burst.demodulate(samples, settings, pattern, edit large)
  proof_only(
    few.bit_count == min(many.bit_count, small.size)
      and few.bit_count + few.bits_left_out == many.bit_count + many.bits_left_out
      and every bit in 0..few.bit_count { small[bit] == large[bit] },
  )
}

// The known pattern changes no bit outside its places, gives no confidence to a bit that had none,
// and leaves the opening, the counts and the copies as they were.
pub fn known_pattern_changes_only_its_places(
  samples: [Sample],
  settings: Settings,
  pattern: [u8],
  edit plain: [i8],
  edit known: [i8],
) -> ProofOnly<Bool> {
  require plain == known

  claim if succeeds { result }

  off = burst.demodulate(
    samples,
    Settings { ..settings, known_pattern: false },
    pattern,
    edit plain,
  )
  on = burst.demodulate(samples, Settings { ..settings, known_pattern: true }, pattern, edit known)
  proof_only(
    identical(on.opening, off.opening)
      and on.bit_count == off.bit_count
      and on.bits_left_out == off.bits_left_out
      and identical(on.copies, off.copies)
      and every bit in 0..plain.size {
        (known[bit] == 0) == (plain[bit] == 0)
          and (known[bit] == plain[bit]
            or output.is_place(bit, pattern.size, settings.frame_length))
      },
  )
}

// Nor does it change whether a call is refused, or why.
pub fn known_pattern_changes_no_refusal(
  samples: [Sample],
  settings: Settings,
  pattern: [u8],
  edit soft: [i8],
) -> Bool {
  claim result

  var off: Problem? = none, on: Problem? = none
  _ = burst.demodulate(
    samples,
    Settings { ..settings, known_pattern: false },
    pattern,
    edit soft,
  ) catch problem {
    off = problem
  }

  _ = burst.demodulate(
    samples,
    Settings { ..settings, known_pattern: true },
    pattern,
    edit soft,
  ) catch problem {
    on = problem
  }

  on == off
}
