// The station's signals and settings, and the one way in which the tests call the library.
#pragma once
#include <stdio.h>
#include <string.h>
#include <time.h>
#include "burst.h"
#include "../satellite.h"

#define EXPECT(condition) \
  do { \
    if (!(condition)) { \
      printf("FAILED at %s:%d: %s\n", __FILE__, __LINE__, #condition); \
      exit(1); \
    } \
  } while (0)

enum { SYMBOL_RATE = 72000, SAMPLE_RATE = 250000 };

#define ROLLOFF 0.6

// The station's patterns have 32 symbols, and its frames have these many bits.
#define BPSK_PATTERN 0x1ACFFC1D
#define QPSK_PATTERN 0xFCA2B63DB00D9794
#define THRESHOLD 0.75
enum { PATTERN_SYMBOLS = 32, BPSK_FRAME = 2048, QPSK_FRAME = 16384 };

// The weakest signals need a longer pattern, and a lower threshold.
#define LONG_THRESHOLD 0.6
enum { LONG_PATTERN_SYMBOLS = 64 };

static inline uint8_t *random_bits(long count) {
  uint8_t *bits = allocate(count, 1);
  for (long index = 0; index < count; index++) bits[index] = uniform() < 0.5;
  return bits;
}

// Spells out the last `count` bits of `word`, highest first.
static inline void set_bits(uint8_t *bits, long count, uint64_t word) {
  for (long bit = 0; bit < count; bit++) bits[bit] = word >> (count - 1 - bit) & 1;
}

static inline void set_pattern(uint8_t *bits, int bits_per_symbol) {
  set_bits(bits, PATTERN_SYMBOLS * bits_per_symbol, bits_per_symbol == 1 ? BPSK_PATTERN : QPSK_PATTERN);
}

// Any signal that's within README.md's promises. It has few samples, which makes it quick to send.
static inline Pass random_pass(int bits_per_symbol, double snr_db) {
  Pass pass = {.bits_per_symbol = bits_per_symbol, .snr_db = snr_db, .tail = 0.55};
  pass.samples_per_symbol = between(2, 3);
  pass.rolloff = 0.35;
  pass.delay = between(0, 300);
  pass.phase = uniform();
  pass.frequency = between(-0.05, 0.05);
  pass.drift = between(-1e-7, 1e-7);
  pass.clock_error = between(-2e-4, 2e-4);
  return pass;
}

// The station's own signal, with a clock that's within 50 ppm.
static inline Pass station_pass(int bits_per_symbol, double snr_db) {
  Pass pass = random_pass(bits_per_symbol, snr_db);
  pass.samples_per_symbol = (double)SAMPLE_RATE / SYMBOL_RATE;
  pass.rolloff = ROLLOFF;
  pass.clock_error = between(-5e-5, 5e-5);
  pass.drift = 0;
  return pass;
}

// Gives a pass an exact clock, and a shift within 2,900 Hz.
static inline void make_exact(Pass *pass) {
  pass->clock_error = 0;
  pass->frequency = between(-2900, 2900) / SYMBOL_RATE;
}

static inline burst_Settings settings_for(const Pass *pass, double threshold) {
  return (burst_Settings){
    .sample_rate = SYMBOL_RATE * pass->samples_per_symbol,
    .symbol_rate = SYMBOL_RATE,
    .modulation = pass->bits_per_symbol == 1 ? burst_Modulation_bpsk : burst_Modulation_qpsk,
    .rolloff = pass->rolloff,
    .max_shift = 4000,
    .threshold = threshold,
  };
}

// What a call gave. It has a report if it's ok, and a problem if it isn't.
typedef struct {
  bool is_ok;
  burst_Report report;
  burst_Problem problem;
  int8_t *soft;
  double seconds;
} Received;

// Also checks the rules that every report has to keep. The caller frees the result with `free_received`.
static inline Received call_library(burst_SampleSlice samples, const burst_Settings *settings, const uint8_t *pattern,
                                    size_t pattern_size, size_t capacity) {
  Received got = {.soft = allocate(capacity, 1)};
  clock_t start = clock();
  burst_ReportOrProblem result = burst_demodulate(samples, settings, (burst_Bytes){pattern, pattern_size},
                                                  (burst_MutableI8Slice){got.soft, capacity});
  got.seconds = (double)(clock() - start) / CLOCKS_PER_SEC;
  got.is_ok = result.kind == burst_ReportOrProblem_ok;
  if (!got.is_ok) {
    got.problem = result.failed;
    return got;
  }

  got.report = result.ok;
  const burst_PatternCopy *copies = got.report.copies.data;
  for (size_t at = 0; at < got.report.copies.size; at++) {
    EXPECT(copies[at].score >= settings->threshold && copies[at].payload_bit % settings->frame_length == 0);
    EXPECT(copies[at].payload_bit < got.report.bit_count);
    if (at) EXPECT(copies[at].payload_bit > copies[at - 1].payload_bit && copies[at].start > copies[at - 1].start);
  }
  return got;
}

static inline bool is_refused(const Received *got, burst_Problem problem) {
  return !got->is_ok && got->problem == problem;
}

static inline void expect_same_reports(const burst_Report *one, const burst_Report *other) {
  EXPECT(!memcmp(&one->opening, &other->opening, sizeof one->opening));
  EXPECT(one->bit_count == other->bit_count && one->bits_left_out == other->bits_left_out);
  EXPECT(one->gaps.size == other->gaps.size && one->copies.size == other->copies.size);
  for (size_t at = 0; at < one->gaps.size; at++) {
    EXPECT(!memcmp(&one->gaps.data[at], &other->gaps.data[at], sizeof(burst_Gap)));
  }
  for (size_t at = 0; at < one->copies.size; at++) {
    EXPECT(!memcmp(&one->copies.data[at], &other->copies.data[at], sizeof(burst_PatternCopy)));
  }
}

static inline bool have_same_bits(const Received *one, const Received *other) {
  return one->report.bit_count == other->report.bit_count && !memcmp(one->soft, other->soft, one->report.bit_count);
}

static inline void free_received(Received *got) {
  if (got->is_ok) burst_drop_Report(&got->report);
  free(got->soft);
}
