# Reviews

## 2027-01-09, of 905caa2

I called the built library from C, with the transmitter in hosts/c/stream.h. Unless I say otherwise, the
signal is QPSK with random bits after FCA2B63DB00D9794, at 72,000 symbols and 250,000 samples a second.
The rolloff is 0.6, Es/N0 is 10 dB, the largest shift is 4,000 Hz, the threshold is 0.75 and the frame
length is 0. Each run has its own noise, start and phase.

I tried random passes over rolloffs, rates, patterns, scales, shifts and fades, each without frames, with
them and with the known pattern. I also tried echoes, tones, pulsed interference, steps in gain and in
frequency, fast Doppler, idle data, extreme settings and frame lengths, empty buffers and the limits that
README.md names. Nothing crashed. The known pattern changed only its places, and the confidences
predicted the count of errors well.

### Bugs, worst first

**1. After a fade that an echo causes, the bits come back confidently inverted.**
- Input: 40,960 symbols. Before adding the noise, multiply the signal by
  `(1 + 0.97 * exp(2πi * t / 40000)) / 1.97`, where t is in symbols. That's a direct path and one
  reflection, which nearly cancel at symbol 20,000. No sample is dropped, and the phase never jumps,
  though it swings by nearly half a turn inside the fade.
- Right answer: after the gap, the bits are right or zero. Rule 4 of NOTES.md says that they never come
  back confidently inverted after lock was lost. If the owner counts this as the accepted "jump in
  phase", then rule 4 and README.md should say that a fade can cause one.
- What it did: the later bits were inverted in 100 of 100 runs, and as often in BPSK. One run had a gap
  from bit 28,870 to 50,212, and then about 31,600 wrong bits, which is all the rest. With a reflection
  of 0.9, it was 72 of 100 in QPSK. With the frame length set, no run had inverted bits.

**2. A good burst is refused as `no_pattern` when the largest shift is wide.**
- Input A: 1,000 symbols at 9,600 symbols and 96,000 samples a second, with a rolloff of 0.35 and a
  shift of 500 Hz. Add a tone at -9,000 Hz, 25 dB above the signal. That's 3 kHz outside its band.
- Input B: 1,000 symbols at 1,200 symbols and 48,000 samples a second, with a rolloff of 0.5, a shift of
  300 Hz, and no noise or tone at all.
- Right answer: the burst opens, since its pattern clears the threshold within the largest shift. The
  same samples are received in 100 of 100 runs if that's 1,000 Hz for A, or 500 Hz for B.
- What it did: `no_pattern` in 100 of 100 runs of A with 12,000 Hz, and 99 of 100 of B with 4,000 Hz.
  A radio's DC offset does it too. With A's rates, a shift of 10,000 Hz and an offset 20 dB above the
  signal, 90 of 100 were missed. In passes at 60 dB, the first copies were sometimes missed and a later
  one opened the burst.

**3. Pulsed interference after a long fade takes minutes.**
- Input: 120 s of signal, which is gone from 2 s to 5 s. From 2 s on, add noise with a standard
  deviation of 10 on I and on Q, for the first 250 of every 2,500 samples. That's 100 pulses a second,
  as from the mains.
- Right answer: a few seconds. Without the pulses, the call takes 1.6 s, and 98% of the bits are zero
  either way. README.md gives 7 to 12 s for a whole 15-minute pass.
- What it did: it took 321 s, so a whole pass would take about 40 minutes. 20 s of it took 38 s, in
  either modulation. With pulses of 25 samples, 40 s took 84 s. With a frame length of 16,384, the
  120 s took 31 s, against 3 s without the pulses.

**4. With a rolloff of 1 and two samples a symbol, the widest search reports the wrong shift.**
- Input: 1,000 symbols at 9,600 symbols and 19,200 samples a second, with a rolloff of 1, at 20 dB. The
  shift is 300 Hz, and the largest shift is 9,600 Hz, which is allowed.
- Right answer: a shift of 300 Hz and the burst's bits, as in 100 of 100 runs with 4,000 Hz.
- What it did: the call succeeded with a wrong shift in 74 of 100 runs. In longer QPSK passes that
  opened like that, nearly all the bits were zero.

**5. A jump in the symbol rate shifts bits far more often than README.md says.**
- Input: 16,384 symbols, whose rate steps up or down at symbol 8,192, with no jump in time or phase.
- Right answer: shifted bits in no more than 10% of bursts. README.md gives "1% to 10%" for a jump of
  0.2% to 1%, and that's the limit that the owner accepted.
- What it did: over 100 confident bits were out of place in 66 of 100 bursts for a step of 0.5%, and
  about 4,300 on average. It was 83 of 100 for 0.8%, and 48 for 1%. At 6 dB, it was 8 of 100 at most.

### Gaps that could hurt, for the owner to decide

The first three aren't in README.md's limits.

- **A copy at the same place in every payload can take over the frames.** After a null of about 18
  frames, it did in 49 of 100 passes, and later payloads came back confident and out of place. The rule
  for pairs allows it. Repeating one random payload in every frame did no harm in 400 passes.
- **A step in frequency,** as when a radio is retuned for Doppler, can garble bits. A step of 1,000 Hz
  did in 3 of 100 QPSK bursts at 6 dB. Steps of 100 Hz or less never did.
- **A DC offset that's left after a BPSK burst is slow.** With one of 0.3, 120 s took 33 s.
- **The known pattern isn't written in a gap,** though the ticket says "by place alone". That's the open
  question in NOTES.md. After a quarter turn in frame 4, frame 5 was whole, but had zeros for its pattern
  in 50 of 50 runs. A decoder that looks for the pattern would lose that good frame.
- **The known pattern can vouch for wrong bits.** With 7 samples dropped in frame 10 of 12, frame 11 was
  shifted in 52 of 100 runs, behind a pattern at full confidence. Bits after the last copy that counts
  aren't checked. A wrong frame length overwrites payload bits, as README.md warns.
- **Confident wrong bits, in cases that the owner has already accepted,** out of 100 runs each:

  | Case | Runs |
  |-|-|
  | 7 samples are dropped, without frames | 51 |
  | The phase jumps by a random angle, without frames | 35 |
  | 0.6 of a frame is dropped, with a copy in it, so later frames are miscounted | 100 |
  | A tone at the carrier, after a BPSK burst, passes for over 100 bits | 90 |
  | 200 BPSK symbols at 0 dB have a rate that's 1% off, at a threshold of 0.65 | 4 |

- **Data with 2% ones** lost 97% of its bits, as README.md warns.

## 2027-01-09, a second review, of ee48df6

The code is as it was for the review above, and I used the same caller's settings and transmitter. BPSK
opens with 1ACFFC1D, unless I say otherwise.

I looked where that review didn't. I tried README.md's promised signals at rolloffs from 0.05 to 1,
patterns of 8 to 4,096 symbols, payloads from one symbol up, and every repeated byte as fill. I tried
preambles, recordings that start in the middle of a frame, two bursts in one recording, and short frames
across long gaps. I also tried clipping, I/Q imbalance, neighbouring channels, spikes, swings in strength,
memory use and eight threads at once.

Nothing crashed or leaked, and the threads agreed. No pattern was missed with a threshold just under its
own score. In 2,800 hard passes, frames never cost 1,000 bits that were rightly received without them.

### Bugs, worst first

**1. With a rolloff near 1, the weakest promised BPSK signal loses its bits.**
- Input: 10,000 BPSK symbols at 0 dB after FCA2B63DB00D9794, with a rolloff of 1, an exact clock, no
  Doppler and a threshold of 0.6.
- Right answer: nearly all the bits. README.md promises BPSK at 0 dB with a 64-symbol pattern, and rule 10
  of NOTES.md says that such signals keep their bits. With a rolloff of 0.6, only 0.2% are zero.
- What it did: 47% of the bits were zero, and 87 of 200 bursts lost more than half. One had a gap from bit
  383 to the end. With a rolloff of 0.9, 8 of 200 lost more than half. At 2 dB, none did.

**2. A very strong signal loses about half of its bits if its strength swings quickly.**
- Input: 20,480 BPSK symbols at 30 dB, with `swell_db` of 5 and `swell_period` of 1,000. So Es/N0 moves
  smoothly between 25 and 35 dB, as it might from a spinning satellite. The phase and clock are steady.
- Right answer: every bit, since the signal is always 25 dB above the weakest that's promised, and
  README.md names no such limit. A swing of 3 dB, or a period of 3,000, loses none.
- What it did: 42% of the bits were zero, over 100 runs, and as many with frames. One run had gaps at
  bits 243 to 686, 1,259 to 1,688, and so on in every period. With a period of 300, it was 54% in BPSK
  and 61% in QPSK. 120 s of that QPSK took 12 s, against 0.8 s without the swing.

**3. Rarely, frames are miscounted across a gap although the clock is exact.**
- Input: frames of 256 bits at 8 dB, with 1.6 samples a symbol, a threshold of 0.8 and no clock error.
  Send 600 symbols, fade out for 400,000, and send about 2,000 more.
- Right answer: each frame in its own place. Rule 3 allows a miscount only if the clock drifts by half a
  frame in the gap, and this one doesn't drift.
- What it did: in 1 of 100 runs, frame 3,130 was listed as 3,131, and the later ones were out of place
  too. It's hard to repeat. I saw it once more in about 2,300 runs with other lengths and strengths.

**4. With a wide largest shift, a wrong frame length makes the call 17 to 33 times slower.**
- Input: 120 s of frames of 16,384 bits, with a frame length of 16,000 and a largest shift of 20,000 Hz.
  Lock is never lost.
- Right answer: about a second. NOTES.md allows a pass that keeps its lock a quarter longer with frames,
  and README.md gives about 15% for a wrong frame length. With a largest shift of 4,000 Hz, it takes 1 s.
- What it did: it took 16 s for the same bits, so a whole pass would take two minutes. At 9,600 symbols
  and 48,000 samples a second, with 10,000 Hz, 15 minutes took 28 s against 0.85 s without frames.

**5. BPSK with frames takes more memory than README.md says.**
- Input: 64.8 million BPSK symbols, which is 15 minutes, in frames of 2,048 bits, at 1.6 samples a symbol.
- Right answer: up to 4 bytes for each bit, which README.md gives for just those frames.
- What it did: peak resident memory rose by 4.8 bytes for each bit, or 311 MB. QPSK took 3.4.

### Gaps that could hurt, for the owner to decide

- **A second burst can come back confidently turned, as part of the first.** I sent two bursts of 5,000
  symbols, 2,000 apart, each with its own phase and timing. At 6 dB, the second had confident bits in 43
  of 200 runs, and they were wrong in 32. At 10 dB, it was 11 and 8. That may count as the accepted jump
  in phase. But README.md tells the caller to look for a later burst in the last gap, and it isn't there.
- **A good BPSK pass can be refused as `wrong_symbol_rate` if the recording starts in the middle of a
  frame.** With frames of 16,384 bits at 15 dB, 6 of 1,000 were. Another 125 opened on payload bits, and
  that false frame was rightly zero. README.md advises a higher threshold when data comes first, and
  NOTES.md says that no later copy is tried. Neither warns that the whole pass can be lost.
- **Frames are lost if the carrier is off for most of each one.** With frames of 8,192 symbols at 12 dB,
  and a signal for only the first tenth of each, 19 of 20 frames were zero, though every copy was sent.
  The rule for pairs allows it. With a frame length of 0, a caller could take each as a burst.
- **Idle bits that resemble part of the pattern make the search slow.** With AAAAAAAA1ACFFC1D in BPSK at
  15 dB, 20 s of alternating bits before it took 70 s, against 0.5 s for random bits. The burst opened in
  the right place. README.md warns only that a pattern like that may open out of place.
- **The last gap's length can be out by more than NOTES.md's "few symbols".** After 1,000 symbols and
  then 30 s of noise, the count was out by 15 to 120 symbols, with an exact clock.
