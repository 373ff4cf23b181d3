# Notes

## Open questions
- **Which modulation?** SPEC.md names none. The library takes BPSK and Gray-coded QPSK, with
  root-raised-cosine pulses. It doesn't take offset QPSK or split-phase signals.
  Some weather satellites send offset QPSK, which is refused when the pattern shows it.
- **What if the signal comes back, but its phase or its count of symbols is in doubt?** The pattern
  only opens the burst, so nothing later can settle either. That's treated as no lock, and the bits
  stay zero, since bits that are inverted or shifted would do more harm than bits that are missing.
- **Can the radio drop samples?** The library assumes not. A drop shifts the later bits with no sign
  in a fifth to a third of bursts, which breaks rule 3. A stricter test for jumps would catch more,
  and would also zero the rest of a burst after a harmless one. Only the caller, or a repeat of the
  pattern, can tell of them all.
- **Is the data scrambled, and the symbol rate right to 0.2%?** The library assumes so. Nothing tests
  for a clock that's slipping, so otherwise a weak signal can break rule 3. README.md has the
  figures. Such a test would need the filter to be read twice for each symbol.
- **Should a pattern that repeats itself be refused?** It's accepted, since a receiver that finds its
  own frames can still use the bits. But their places and signs may be wrong.
- **Who sets the detection threshold?** The caller does, since a good one depends on the pattern.

## Rules that must always hold
1. I get no bits unless the opening pattern clears my detection threshold.
2. A bit from a stretch without lock has exactly zero confidence, and the stretch is marked.
3. Bits keep their places: losing lock never shifts the bits that come after it.
4. Bits never come back confidently inverted or swapped after lock was lost.
5. The bit count never exceeds my buffer's capacity, and nothing past that count is written.
6. My samples are never changed.
7. A call ends, and nothing in a recording can crash my process.

## Other rules
- The first place that clears the threshold opens the burst, unless a better one overlaps it. Later
  copies of the pattern are returned as ordinary bits.
- If that place fits much better as offset QPSK or at another symbol rate, the call is refused, and
  no later copy of the pattern is tried. Once in a few hundred, so is a pattern that partly faded.
- If the signal faded during the pattern, lock starts from the best unbroken part of it. Of a long
  pattern, it starts from the last 256 symbols or fewer that hold a signal. The score and the
  opening that are reported are still those of the whole pattern.
- The whole pattern has to be in the recording, give or take about a symbol at each end.
- A symbol is in the recording if its centre is no more than half a sample past the last one.
- If the recording ends without lock, the last gap's length comes from the last known symbol rate,
  so it may be off by a few symbols.
- At a gap's edges, doubtful symbols are given up. Beside interference that's much stronger than the
  signal, so are all that the matched filter could have carried it to.
- Hundreds of symbols that are nearly all constant or alternating show too little of the clock, and
  lose lock once it could have slipped. That comes later if its rate has been measured for longer.
- QPSK symbols that keep stepping round by a quarter turn, as a repeated 0x1E or 0x4B does, show
  nothing of the clock or the carrier, and lose lock sooner.
- A smaller buffer gets the same first bits as a larger one.
- One infinite or NaN sample anywhere refuses the whole call.
- I and Q are taken as given. A recording with an inverted spectrum has to be put right first.
