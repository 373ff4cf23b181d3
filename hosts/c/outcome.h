// Sends simulated bursts through the library, and counts what became of them.
#pragma once
#include <stdio.h>
#include <time.h>
#include "burst.h"
#include "satellite.h"

#define EXPECT(condition) \
  do { \
    if (!(condition)) { \
      printf("FAILED at line %d: %s\n", __LINE__, #condition); \
      exit(1); \
    } \
  } while (0)

static inline uint8_t *random_bits(long count) {
  uint8_t *bits = allocate(count, 1);
  for (long index = 0; index < count; index++) bits[index] = uniform() < 0.5;
  return bits;
}

// Spells out the last `count` bits of `word`, highest first.
static inline void set_bits(uint8_t *bits, long count, uint64_t word) {
  for (long bit = 0; bit < count; bit++) bits[bit] = word >> (count - 1 - bit) & 1;
}

static inline Pass random_pass(int bits_per_symbol, double snr_db) {
  Pass pass = {.bits_per_symbol = bits_per_symbol, .snr_db = snr_db, .tail = 0.55};
  pass.samples_per_symbol = between(2, 3);
  pass.rolloff = 0.35;
  pass.delay = between(0, 300);
  pass.phase = uniform();
  pass.frequency = between(-0.05, 0.05);
  pass.drift = between(-1e-7, 1e-7);
  pass.clock_error = between(-2e-4, 2e-4);
  return pass;
}

static inline burst_Settings settings_for(const Pass *pass, double threshold) {
  return (burst_Settings){
    .sample_rate = 72000 * pass->samples_per_symbol,
    .symbol_rate = 72000,
    .modulation = pass->bits_per_symbol == 1 ? burst_Modulation_bpsk : burst_Modulation_qpsk,
    .rolloff = pass->rolloff,
    .max_shift = 4000,
    .threshold = threshold,
  };
}

// What became of some bursts. The first three count bits that were sent outside any fade.
typedef struct {
  long bits, zeros, errors;
  long leaked;   // Bits of a fade that weren't zero.
  long garbled;  // Bursts with a stretch of bits that were turned or shifted.
  long missed;   // Bursts whose pattern wasn't found.
  long refused;  // Bursts that were taken for another kind of signal.
  long strayed;  // Bursts that were opened by something other than their pattern.
  double seconds;
} Outcome;

static inline void add_bits(Outcome *outcome, const Pass *pass, long pattern_symbols, const int8_t *soft,
                            const uint8_t *sent, long count) {
  // This climbs while bits are confidently wrong more than a fifth of the time, as noise can't keep up.
  long suspicion = 0;

  // These climb while the bits are more like those a symbol earlier, or later. They see a shift even in
  // data so dull that few of its bits change.
  long leans[2] = {0, 0};
  bool is_garbled = false;
  for (long index = 0; index < count; index++) {
    long symbol = pattern_symbols + index / pass->bits_per_symbol;
    if (symbol >= pass->fade_start && symbol < pass->fade_end) {
      outcome->leaked += soft[index] != 0;
      continue;
    }

    bool is_wrong = soft[index] != 0 && (soft[index] > 0) != sent[index];
    outcome->bits++;
    outcome->zeros += soft[index] == 0;
    outcome->errors += is_wrong;
    suspicion += (is_wrong ? 4 : -1) * abs(soft[index]);
    if (suspicion < 0) suspicion = 0;
    is_garbled |= suspicion > 2000;

    for (int side = 0; side < 2; side++) {
      long other = index + (2 * side - 1) * pass->bits_per_symbol;
      if (other >= 0 && other < count) leans[side] += soft[index] * (sent[other] - sent[index]);
      if (leans[side] < 0) leans[side] = 0;
      is_garbled |= leans[side] > 500;
    }
  }
  outcome->garbled += is_garbled;
}

// Sends `bits`, which are a pattern and then `symbols` more symbols.
static inline void add_sent(Outcome *outcome, const Pass *pass, double threshold, const uint8_t *bits,
                            long pattern_symbols, long symbols) {
  size_t pattern_size = pattern_symbols * pass->bits_per_symbol, count = symbols * pass->bits_per_symbol;
  int8_t *soft = allocate(count, 1);
  burst_SampleSlice samples = record(pass, bits, pattern_size + count);
  burst_Settings settings = settings_for(pass, threshold);

  clock_t start = clock();
  burst_ReportOrProblem result = burst_demodulate(
      samples, &settings, (burst_Bytes){bits, pattern_size}, (burst_MutableI8Slice){soft, count});
  outcome->seconds += (double)(clock() - start) / CLOCKS_PER_SEC;

  if (result.kind == burst_ReportOrProblem_ok) {
    if (fabs(result.ok.opening.start / pass->samples_per_symbol - pass->delay) > 2) outcome->strayed++;
    else add_bits(outcome, pass, pattern_symbols, soft, bits + pattern_size, count);
    burst_drop_Report(&result.ok);
  } else if (result.failed == burst_Problem_no_pattern) {
    outcome->missed++;
  } else {
    outcome->refused++;
  }

  free((void *)samples.data);
  free(soft);
}
