// Sends simulated bursts through the library, and counts what became of them.
#pragma once
#include "station.h"

// What became of some bursts. The first three count bits that were sent outside any fade.
typedef struct {
  long bits, zeros, errors;
  long leaked;   // Bits of a fade that weren't zero.
  long garbled;  // Bursts with a stretch of bits that were turned or shifted.
  long missed;   // Bursts whose pattern wasn't found.
  long refused;  // Bursts that were taken for another kind of signal.
  long strayed;  // Bursts that were opened by something other than their pattern.
  double seconds;
} Outcome;

static inline void add_bits(Outcome *outcome, const Pass *pass, long pattern_symbols, const int8_t *soft,
                            const uint8_t *sent, long count) {
  // This climbs while bits are confidently wrong more than a fifth of the time, as noise can't keep up.
  long suspicion = 0;

  // These climb while the bits are more like those a symbol earlier, or later. They see a shift even in
  // data so dull that few of its bits change.
  long leans[2] = {0, 0};
  bool is_garbled = false;
  for (long index = 0; index < count; index++) {
    long symbol = pattern_symbols + index / pass->bits_per_symbol;
    if (symbol >= pass->fade_start && symbol < pass->fade_end) {
      outcome->leaked += soft[index] != 0;
      continue;
    }

    bool is_wrong = soft[index] != 0 && (soft[index] > 0) != sent[index];
    outcome->bits++;
    outcome->zeros += soft[index] == 0;
    outcome->errors += is_wrong;
    suspicion += (is_wrong ? 4 : -1) * abs(soft[index]);
    if (suspicion < 0) suspicion = 0;
    is_garbled |= suspicion > 2000;

    for (int side = 0; side < 2; side++) {
      long other = index + (2 * side - 1) * pass->bits_per_symbol;
      if (other >= 0 && other < count) leans[side] += soft[index] * (sent[other] - sent[index]);
      if (leans[side] < 0) leans[side] = 0;
      is_garbled |= leans[side] > 500;
    }
  }
  outcome->garbled += is_garbled;
}

// Sends `bits`, which are a pattern and then `symbols` more symbols.
static inline void add_sent(Outcome *outcome, const Pass *pass, double threshold, const uint8_t *bits,
                            long pattern_symbols, long symbols) {
  size_t pattern_size = pattern_symbols * pass->bits_per_symbol, count = symbols * pass->bits_per_symbol;
  burst_SampleSlice samples = record(pass, bits, pattern_size + count);
  burst_Settings settings = settings_for(pass, threshold);
  Received got = call_library(samples, &settings, bits, pattern_size, count);
  outcome->seconds += got.seconds;

  if (is_refused(&got, burst_Problem_no_pattern)) outcome->missed++;
  else if (!got.is_ok) outcome->refused++;
  else if (fabs(got.report.opening.start / pass->samples_per_symbol - pass->delay) > 2) outcome->strayed++;
  else add_bits(outcome, pass, pattern_symbols, got.soft, bits + pattern_size, count);

  free_received(&got);
  free((void *)samples.data);
}
