# Notes

## Open questions
Does rule 9 ask for every burst, or for 99% of the bits? BPSK at 0 dB, with a rolloff of 0.8 and a clock
that's 200 ppm off, keeps 99.5% of its bits, but about 1 burst in 250 loses most of its own. None of 600
did with `widest_for_symbols` in demod/offset.stet at 0.65. That changes answers at rolloffs from
0.65 to 0.8, so it's left at 0.8.

## Rules that must always hold
1. I get no bits unless the opening pattern clears my detection threshold. Every later copy that
   counts has cleared it too, and its payload begins at a multiple of the frame length that no other has.
2. A pattern that clears my threshold within the largest shift opens the burst, however wide that
   is. README.md gives the limits: a huge sample, and a very strong tone at the band's edge.
3. A pattern that only repeats a group of 8 bits or fewer gives me no bits, and leaves my buffer as
   it was.
4. A bit from a stretch without lock has exactly zero confidence, and the stretch is marked.
5. Bits keep their places in a recording with no samples missing. Losing lock, or a clock that slips,
   costs me bits, and doesn't hand me confident ones in the wrong places. README.md gives the limits:
   a jump in the symbol rate, a burst that's too short or too weak to show a slip, and whole frames
   that are miscounted across a gap.
6. Bits never come back confidently inverted or swapped after lock was lost, unless the phase jumped.
   A fade can cause such a jump, as when an echo nearly cancels the signal.
7. Bits that a copy that counts shows to be shifted or turned never reach me with any confidence.
8. With a frame length of 0, a signal that comes back from a gap with a copy of the pattern never
   reaches me as part of the burst before. That's a copy that clears my threshold, and has a symbol
   within 32 of where the bits would resume, so a burst with a preamble may still be joined to the
   last. The gap then runs to the end.
9. The signals that README.md promises keep their bits. They aren't given up for fear of a slip, or
   because their strength swings.
10. The known pattern setting changes no bit outside the pattern's places.
11. My samples are never changed. The bit count never exceeds my buffer's capacity, and nothing past
    that count is written.
12. A call ends, and nothing in a recording can crash my process.

## Other rules

### The opening
- The first place that clears the threshold opens the burst, unless a better one overlaps it. Better
  means a higher score, or a stronger signal if their shifts are over half the symbol rate apart.
- If that place fits much better as offset QPSK or at another symbol rate, the call is refused, and
  no later copy of the pattern is tried. Once in a few hundred, so is a pattern that partly faded.
- If the signal faded during the pattern, lock starts from the best unbroken part of it. Of a long
  pattern, it starts from the last 256 symbols or fewer that hold a signal. The score and the
  opening that are reported are still those of the whole pattern.
- The whole pattern has to be in the recording, give or take about a symbol at each end.

### Samples and refusals
- I and Q are taken as given. A recording with an inverted spectrum has to be put right first.
- A symbol is in the recording if its centre is no more than half a sample past the last one.
- One infinite or NaN sample anywhere refuses the whole call.
- `bad_frame_length` comes after the other checks of the settings and pattern, and before `bad_sample`.

### Gaps
- At a gap's edges, doubtful symbols are given up. Beside interference that's much stronger than the
  signal, so are all that the matched filter could have carried it to.
- When the clock slips, bits are given up back to where it was last sure, which may be the pattern.
  A dropped sample that moves the clock by a quarter of a symbol or more can look the same, and then
  costs the rest of the burst, or the bits up to the next copy that counts.
- Short runs on each side of a gap are tied only if they show that the symbol rate isn't far off.
- Hundreds of symbols that are nearly all constant or alternating show too little of the clock, and
  lose lock once it could have slipped. That comes later if its rate has been measured for longer.
  With a rolloff over 0.8, alternating symbols do show it.
- QPSK symbols that keep stepping round by a quarter turn, as a repeated 0x1E or 0x4B does, show
  nothing of the clock or the carrier, and lose lock sooner.
- A copy that makes another burst is looked for at the carrier of the signal that came back, even past
  the largest shift. It may lie before a short gap, but the opening itself is never one. It ends the
  burst even if the signal that came with it couldn't have been placed.

### Frames
- No later copy refuses the call. Copies that aren't expected are looked for within the largest shift,
  but an expected one counts wherever the carrier has been followed to.
- A copy among the followed bits is scored with their clock and carrier, and not at its own best fit,
  so its score may be a little lower than an opening's would be. All of it has to be in the recording.
- If a later copy overlaps a better one, it doesn't count.
- The time between two copies is counted in whole symbols, and a tie between two frames goes to the
  later. Across a gap that's by the measured symbol rate, if it clearly differs from the caller's.
- Bits run into a copy if any one of its symbols was followed.
- The expected copies have stopped coming when two in a row are missing. So one damaged copy doesn't
  hand the frames to a pair of copies in the payloads around it, but two do.

### Time
- A pass that keeps its lock may take a quarter longer with frames than without, if they're at least
  eight times the pattern's length. The exception is a wrong frame length in a wide search, which
  takes about 11 times as long with a largest shift of 20,000 Hz.
- No bits are given up to save time, even among pulses from the mains.
