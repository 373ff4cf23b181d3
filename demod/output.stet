// Lays the bits that were received in lock into the caller's buffer, and marks the rest.

// A bit that was received in lock. Zero is kept for those that weren't.
pub type Confidence = i8 where it != 0 and it != -128

// Bits that were received in unbroken lock, and the place of the first of them in the burst.
pub data Stretch { first_bit: Size, bits: List<Confidence> }

// The bits from `start` up to, but not including, `end`, which were received without lock.
pub data Gap { start: Size, end: Size }

pub spec fn Stretch.covers(self, bit: Int) -> Bool { @first_bit <= bit < @first_bit + @bits.size }

pub spec fn Stretch.end(self) -> Int { @first_bit + @bits.size }

// Stretches are in order, and don't overlap.
pub spec fn are_in_order(stretches: [Stretch]) -> Bool {
  every later in 0..stretches.size {
    every earlier in 0..later { stretches[earlier].end() <= stretches[later].first_bit }
  }
}

// Each bit of a stretch that fits is in its own place in `soft`, and every other bit is zero.
pub spec fn is_laid_out(stretches: [Stretch], soft: [i8]) -> Bool {
  (every stretch in stretches {
    every bit in 0..soft.size {
      if stretch.covers(bit) { soft[bit] == stretch.bits[bit - stretch.first_bit] }
    }
  })
    and every bit in 0..soft.size {
      (soft[bit] != 0) == any stretch in stretches { stretch.covers(bit) }
    }
}

// The bit is among the last `pattern_size` before a multiple of the frame length other than 0.
pub spec fn is_place(bit: Int, pattern_size: Int, frame_length: Int) -> Bool {
  frame_length > 0 and bit % frame_length >= frame_length - pattern_size
}

// What a bit that was received as `received` is written as, if the pattern is known.
pub spec fn with_known(pattern: [u8], frame_length: Int, bit: Int, received: Int) -> Int {
  if received == 0 or not is_place(bit, pattern.size, frame_length) { return received }
  if pattern[bit % frame_length - (frame_length - pattern.size)] == 1 { 127 } else { -127 }
}

// This is `is_laid_out`, but with the pattern's bits for those that were received in its places.
pub spec fn is_laid_out_known(
  stretches: [Stretch],
  pattern: [u8],
  frame_length: Int,
  soft: [i8],
) -> Bool {
  (every stretch in stretches {
    every bit in 0..soft.size {
      if stretch.covers(bit) {
        soft[bit] == with_known(pattern, frame_length, bit, stretch.bits[bit - stretch.first_bit])
      }
    }
  })
    and every bit in 0..soft.size {
      (soft[bit] != 0) == any stretch in stretches { stretch.covers(bit) }
    }
}

pub spec fn is_marked(gaps: [Gap], bit: Int) -> Bool {
  any gap in gaps { gap.start <= bit < gap.end }
}

// Gaps are in order, aren't empty, don't touch, and lie in the first `count` bits.
pub spec fn are_tidy(gaps: [Gap], count: Int) -> Bool {
  (every gap in gaps { gap.start < gap.end <= count })
    and every i in 1..gaps.size { gaps[i - 1].end < gaps[i].start }
}

// Fills all of `soft`, leaving out whatever doesn't fit.
pub fn write(stretches: [Stretch], edit soft: [i8]) {
  proved require are_in_order(stretches)

  claim is_laid_out(stretches, soft)

  soft.fill(0)
  for stretch in stretches {
    for bit in stretch.first_bit..min(stretch.first_bit + stretch.bits.size, soft.size) {
      soft[bit] = stretch.bits[bit - stretch.first_bit]
    }
  }
}

// Writes the pattern at full confidence just before each multiple of the frame length but 0. A zero
// is kept, since a bit without lock never has any confidence.
pub fn write_pattern(pattern: [u8], frame_length: Int, edit soft: [i8]) {
  require frame_length > pattern.size

  claim every bit in 0..soft.size {
    soft[bit] == with_known(pattern, frame_length, bit, (old soft)[bit])
  }

  for start in frame_length - pattern.size..soft.size by frame_length {
    invariant start % frame_length == frame_length - pattern.size or pattern.size == 0
    invariant every bit in 0..soft.size {
      soft[bit]
        == if bit < start {
          with_known(pattern, frame_length, bit, (old soft)[bit])
        } else {
          (old soft)[bit]
        }
    }

    for at in 0..min(pattern.size, soft.size - start) {
      if soft[start + at] != 0 {
        soft[start + at] = if pattern[at] == 1 { 127 } else { -127 }
      }
    }
  }
}

// Returns the runs of zeros in `soft`.
pub fn find_gaps(soft: [i8]) -> List<Gap> {
  claim every bit in 0..soft.size { (soft[bit] == 0) == is_marked(result, bit) }
  claim are_tidy(result, soft.size)

  var gaps = List<Gap>(), at: Size = 0
  while at < soft.size {
    start = at
    while at < soft.size and soft[at] == 0 { at += 1 }
    if at > start { gaps.push(Gap { start, end: at }) }
    while at < soft.size and soft[at] != 0 { at += 1 }
  }

  gaps
}
