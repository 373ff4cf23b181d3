# Notes

## Open questions
- **Which modulation?** SPEC.md names none. The library takes BPSK and Gray-coded QPSK, with
  root-raised-cosine pulses. It doesn't take offset QPSK or split-phase signals.
- **What if the signal comes back, but its phase or its count of symbols is in doubt?** The pattern
  only opens the burst, so nothing later can settle either. That's treated as no lock, and the bits
  stay zero, since bits that are inverted or shifted would do more harm than bits that are missing.
- **Who sets the detection threshold?** The caller does, since a good one depends on the pattern.

## Rules that must always hold
1. I get no bits unless the opening pattern clears my detection threshold.
2. A bit from a stretch without lock has exactly zero confidence, and the stretch is marked.
3. Bits keep their places: losing lock never shifts the bits that come after it.
4. Bits never come back confidently inverted or swapped after lock was lost.
5. The bit count never exceeds my buffer's capacity, and nothing past that count is written.
6. My samples are never changed.
