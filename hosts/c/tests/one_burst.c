// Tests of one burst that need C's view of memory, or more runs than the tests in Stet can make.
#include <sys/mman.h>
#include <unistd.h>
#include "outcome.h"

// This is low enough to find even the weakest bursts.
#define LOWEST_THRESHOLD 0.55

// Sends random bits after a long random pattern, which may be missed but not mistaken.
static void add_random_burst(Outcome *outcome, const Pass *pass, long symbols) {
  uint8_t *bits = random_bits((LONG_PATTERN_SYMBOLS + symbols) * pass->bits_per_symbol);
  add_sent(outcome, pass, LOWEST_THRESHOLD, bits, LONG_PATTERN_SYMBOLS, symbols);
  EXPECT(outcome->refused == 0 && outcome->strayed == 0);
  free(bits);
}

// The share of bits that a perfect receiver gets wrong.
static double ideal_error_rate(int bits_per_symbol, double snr_db) {
  return erfc(sqrt(pow(10, snr_db / 10) / bits_per_symbol)) / 2;
}

static void test_bursts_with_fades(int bits_per_symbol, double snr_db) {
  enum { BURSTS = 100 };
  Outcome outcome = {0};
  for (int burst = 0; burst < BURSTS; burst++) {
    Pass pass = random_pass(bits_per_symbol, snr_db);
    pass.fade_start = (long)between(2000, 6000);
    pass.has_agc = burst % 2;

    // A shorter fade holds too little evidence to be told from a weak signal, above all when the
    // power doesn't drop. test_hard_channels has those.
    pass.fade_end = pass.fade_start + (long)between(pass.has_agc ? 300 : 100, 1500);
    add_random_burst(&outcome, &pass, 10000);
  }

  double error_rate = (double)outcome.errors / (outcome.bits - outcome.zeros);
  printf("%d-bit symbols at %.0f dB: %.5f wrong (ideal %.5f), %.4f zero, %ld leaked\n", bits_per_symbol, snr_db,
         error_rate, ideal_error_rate(bits_per_symbol, snr_db), (double)outcome.zeros / outcome.bits, outcome.leaked);
  EXPECT(outcome.missed == 0 && outcome.garbled == 0);
  EXPECT(error_rate < ideal_error_rate(bits_per_symbol, snr_db - 0.3));
  EXPECT(outcome.zeros < 0.03 * outcome.bits);
  EXPECT(outcome.leaked < BURSTS);
}

// Bits may be lost here, but those that come back mustn't be turned or shifted.
static void test_hard_channels(void) {
  Outcome outcome = {0};
  for (int burst = 0; burst < 400; burst++) {
    int bits_per_symbol = 1 + burst % 2;
    Pass pass = random_pass(bits_per_symbol, between(-6, 3) + 4 * bits_per_symbol);
    pass.fade_start = (long)between(LONG_PATTERN_SYMBOLS, 3000);
    pass.fade_end = pass.fade_start + (long)pow(5000, uniform());
    pass.has_agc = uniform() < 0.5;
    pass.jitter = between(0, 1e-3);
    pass.swell_db = between(0, 10);
    pass.swell_period = between(1000, 10000);
    add_random_burst(&outcome, &pass, 10000);
  }

  printf("Hard channels: %.2f zero, %ld missed\n", (double)outcome.zeros / outcome.bits, outcome.missed);
  EXPECT(outcome.garbled == 0);
  EXPECT(outcome.zeros < 0.7 * outcome.bits);
}

// Whatever part of the pattern is lost, a burst that it opens has the right bits, and nearly all.
static void test_fades_in_the_pattern(void) {
  enum { BURSTS = 4000, SYMBOLS = 400 };
  Outcome outcome = {0};
  for (int burst = 0; burst < BURSTS; burst++) {
    int bits_per_symbol = 1 + burst % 2;
    Pass pass = random_pass(bits_per_symbol, between(-4, 16) + 4 * bits_per_symbol);
    pass.fade_start = (long)between(-10, LONG_PATTERN_SYMBOLS);
    pass.fade_end = pass.fade_start + (long)between(1, 50);
    pass.has_agc = uniform() < 0.5;
    uint8_t *bits = random_bits((LONG_PATTERN_SYMBOLS + SYMBOLS) * bits_per_symbol);
    add_sent(&outcome, &pass, LOWEST_THRESHOLD, bits, LONG_PATTERN_SYMBOLS, SYMBOLS);
    free(bits);
  }

  printf("Fades in the pattern: %ld garbled, %.3f zero, %ld missed, %ld refused, %ld strayed\n", outcome.garbled,
         (double)outcome.zeros / outcome.bits, outcome.missed, outcome.refused, outcome.strayed);
  EXPECT(outcome.garbled == 0);
  EXPECT(outcome.zeros < 0.015 * outcome.bits);
  EXPECT(outcome.missed < 0.2 * BURSTS);

  // What's left of a pattern may fit a rival better, and once it's missed, data may pass for it.
  EXPECT(outcome.refused + outcome.strayed < 0.005 * BURSTS);
}

// However long the pattern is, the weakest signals and the worst oscillators in README.md are received.
static void test_pattern_lengths(void) {
  Outcome outcome = {0};
  for (int burst = 0; burst < 300; burst++) {
    int bits_per_symbol = 1 + burst % 2;
    bool is_strong = burst / 2 % 2;
    Pass pass = random_pass(bits_per_symbol, is_strong ? 20 : 4 * (bits_per_symbol - 1));
    if (is_strong) pass.clock_error *= 5, pass.drift *= 10;
    long pattern_symbols = (long)(LONG_PATTERN_SYMBOLS * pow(18, uniform())), symbols = (long)between(100, 1000);
    uint8_t *bits = random_bits((pattern_symbols + symbols) * bits_per_symbol);
    add_sent(&outcome, &pass, LOWEST_THRESHOLD, bits, pattern_symbols, symbols);
    free(bits);
  }

  printf("Pattern lengths: %ld garbled, %.3f zero\n", outcome.garbled, (double)outcome.zeros / outcome.bits);
  EXPECT(outcome.garbled == 0);
  EXPECT(outcome.zeros < 0.03 * outcome.bits);
  EXPECT(outcome.missed + outcome.refused + outcome.strayed == 0);
}

// A satellite with nothing to say may repeat a few bits. Some such fills show nothing of the clock, so
// bits may be lost in them, but those that come back mustn't be turned or shifted.
static void test_repeated_fills(void) {
  enum { SYMBOLS = 6000 };
  Outcome outcome = {0};
  for (int burst = 0; burst < 2048; burst++) {
    int bits_per_symbol = 1 + burst % 2;
    Pass pass = random_pass(bits_per_symbol, between(-4, 16) + 4 * bits_per_symbol);
    uint8_t *bits = random_bits((LONG_PATTERN_SYMBOLS + SYMBOLS) * bits_per_symbol);
    uint8_t *fill = bits + (LONG_PATTERN_SYMBOLS + (long)(pow(500, uniform()) - 1)) * bits_per_symbol;

    // Each byte has its turns, and then random words of other lengths.
    int period = burst < 1536 ? 8 : (int)between(1, 25);
    if (burst < 1536) for (int bit = 0; bit < 8; bit++) fill[bit] = burst / 2 >> bit & 1;
    long length = (long)between(1000, 5000) * bits_per_symbol;
    for (long bit = period; bit < length; bit++) fill[bit] = fill[bit - period];

    add_sent(&outcome, &pass, LOWEST_THRESHOLD, bits, LONG_PATTERN_SYMBOLS, SYMBOLS);
    free(bits);
  }

  printf("Repeated fills: %ld garbled, %.3f zero\n", outcome.garbled, (double)outcome.zeros / outcome.bits);
  EXPECT(outcome.garbled == 0);
  EXPECT(outcome.zeros < 0.06 * outcome.bits);
  EXPECT(outcome.missed + outcome.refused + outcome.strayed == 0);
}

// Sends the station's QPSK pattern at 10 dB, and returns how many bursts in 200 fail with `problem`
// when they're given as QPSK at the nominal rate.
static int count_refusals(int bits_per_symbol, double q_delay, double clock_error, burst_Problem problem) {
  int refusals = 0;
  for (int burst = 0; burst < 200; burst++) {
    Pass pass = random_pass(bits_per_symbol, 10);
    pass.samples_per_symbol = 2;
    pass.rolloff = ROLLOFF;
    pass.q_delay = q_delay;
    pass.clock_error += clock_error;
    uint8_t *bits = random_bits(264);
    set_pattern(bits, 2);
    burst_SampleSlice samples = record(&pass, bits, 264);

    burst_Settings settings = settings_for(&pass, THRESHOLD);
    settings.modulation = burst_Modulation_qpsk;
    Received got = call_library(samples, &settings, bits, 64, 200);
    refusals += is_refused(&got, problem);
    free_received(&got);
    free((void *)samples.data);
    free(bits);
  }
  return refusals;
}

// All but the last would clear the threshold.
static void test_other_signals_are_refused(void) {
  EXPECT(count_refusals(2, 0.5, 0, burst_Problem_offset_qpsk) == 200);
  EXPECT(count_refusals(2, -0.5, 0, burst_Problem_offset_qpsk) == 200);
  EXPECT(count_refusals(2, 0, 0.025, burst_Problem_wrong_symbol_rate) == 200);
  EXPECT(count_refusals(2, 0, -0.025, burst_Problem_wrong_symbol_rate) == 200);
  EXPECT(count_refusals(2, 0, 0.032, burst_Problem_wrong_symbol_rate) == 200);
  EXPECT(count_refusals(2, 0, -0.032, burst_Problem_wrong_symbol_rate) == 200);
  EXPECT(count_refusals(1, 0, 0, burst_Problem_no_pattern) == 200);
}

static bool only_repeats(const uint8_t *pattern, size_t size) {
  for (size_t group = 1; group <= 8 && 2 * group <= size; group++) {
    size_t same = 0;
    while (same < size && pattern[same] == pattern[same % group]) same++;
    if (same == size) return true;
  }
  return false;
}

static void test_barker_13(double snr_db) {
  Outcome outcome = {0};
  for (int burst = 0; burst < 3000; burst++) {
    Pass pass = random_pass(1, snr_db);
    pass.samples_per_symbol = between(2, 4);
    pass.rolloff = ROLLOFF;
    pass.delay /= 10;
    pass.clock_error = between(-5e-5, 5e-5);
    uint8_t *bits = random_bits(13 + 300);
    set_bits(bits, 13, 0x1F35);
    add_sent(&outcome, &pass, 0.9, bits, 13, 300);
    free(bits);
  }

  printf("Barker 13 at %.0f dB: %ld refused, %ld missed\n", snr_db, outcome.refused, outcome.missed);
  EXPECT(outcome.refused <= 1 && outcome.garbled == 0);
  EXPECT(outcome.zeros < 0.01 * outcome.bits && outcome.missed + outcome.strayed < 10);
}

// However short the pattern is, a good burst isn't taken for another kind of signal.
static void test_short_patterns(void) {
  enum { BURSTS = 10000, SYMBOLS = 20 };
  Outcome outcome = {0};
  for (int burst = 0; burst < BURSTS; burst++) {
    int bits_per_symbol = 1 + burst % 2;
    Pass pass = random_pass(bits_per_symbol, between(12, 25));
    pass.rolloff = (1 + burst / (BURSTS / 5)) / 5.0;
    pass.delay /= 30;
    pass.clock_error *= 5;
    long pattern_symbols = (long)between(6, 25);
    uint8_t *bits = random_bits((pattern_symbols + SYMBOLS) * bits_per_symbol);
    if (!only_repeats(bits, pattern_symbols * bits_per_symbol)) {
      add_sent(&outcome, &pass, 0.95, bits, pattern_symbols, SYMBOLS);
    }
    free(bits);
  }

  printf("Short patterns: %ld refused, %ld missed\n", outcome.refused, outcome.missed);
  EXPECT(outcome.refused <= 2 && outcome.missed < 0.02 * BURSTS);
}

// Returns memory that ends where a page begins that can't be touched.
static void *fenced(size_t size, const void *contents, int protection) {
  size_t page = sysconf(_SC_PAGESIZE), rounded = (size / page + 1) * page;
  char *start = mmap(NULL, rounded + page, PROT_READ | PROT_WRITE, MAP_PRIVATE | MAP_ANONYMOUS, -1, 0);
  EXPECT(start != MAP_FAILED);
  if (contents) memcpy(start + rounded - size, contents, size);
  EXPECT(mprotect(start, rounded, protection) == 0 && mprotect(start + rounded, page, PROT_NONE) == 0);
  return start + rounded - size;
}

// A write to the samples, or any access past the end of a buffer, would end the process.
static void test_memory_is_respected(void) {
  Pass pass = random_pass(2, 15);
  uint8_t *bits = random_bits(1128);
  burst_SampleSlice made = record(&pass, bits, 1128);
  burst_SampleSlice samples = {fenced(made.size * sizeof *made.data, made.data, PROT_READ), made.size};
  burst_Bytes pattern = {fenced(128, bits, PROT_READ), 128};
  burst_Settings settings = settings_for(&pass, LOWEST_THRESHOLD);

  for (int64_t capacity = 0; capacity < 1100; capacity += 37) {
    burst_MutableI8Slice soft = {fenced(capacity, NULL, PROT_READ | PROT_WRITE), capacity};
    burst_ReportOrProblem result = burst_demodulate(samples, &settings, pattern, soft);
    EXPECT(result.kind == burst_ReportOrProblem_ok);
    EXPECT(result.ok.bit_count == (capacity < 1000 ? capacity : 1000));
    EXPECT(result.ok.bit_count + result.ok.bits_left_out == 1000);
    for (int64_t bit = 0; bit < result.ok.bit_count; bit++) EXPECT((soft.data[bit] > 0) == bits[128 + bit]);
    burst_drop_Report(&result.ok);
  }

  burst_ReportOrProblem empty =
      burst_demodulate((burst_SampleSlice){NULL, 0}, &settings, pattern, (burst_MutableI8Slice){NULL, 0});
  EXPECT(empty.kind == burst_ReportOrProblem_failed && empty.failed == burst_Problem_no_pattern);
  free((void *)made.data);
  free(bits);
}

// Odd settings and wrecked samples mustn't stop the process.
static void test_odd_input(int rounds) {
  for (int round = 0; round < rounds; round++) {
    Pass pass = random_pass(1 + round % 2, between(-5, 60));
    pass.rolloff = (round / 200 % 5 + 0.1) / 4.1;
    pass.samples_per_symbol = (1 + pass.rolloff) * pow(6, uniform() * uniform());
    pass.clock_error = 0.03 * pow(between(-1, 1), 5);
    pass.drift = 1e-3 * pow(between(-1, 1), 7);
    long count = 2 * (long)(4 * pow(400, uniform()));
    uint8_t *bits = random_bits(count);
    if (round % 5 == 0) memset(bits + count / 4, 1, count / 2);
    burst_SampleSlice samples = record(&pass, bits, count);

    burst_Sample *data = (burst_Sample *)samples.data;
    for (int damage = 0; damage < round % 4; damage++) {
      size_t start = uniform() * samples.size, length = pow(samples.size - start, uniform());
      double gain = uniform() < 0.3 ? 0 : pow(10, between(-46, 40));
      for (size_t at = start; at < start + length; at++) {
        data[at].re = fmax(fmin(gain * data[at].re, 3.4e38), -3.4e38);
        data[at].im = fmax(fmin(gain * data[at].im, 3.4e38), -3.4e38);
      }
    }

    burst_Settings settings = settings_for(&pass, pow(uniform(), round % 7 ? 0.3 : 30));
    if (round % 9 == 0) settings.rolloff = pass.rolloff * pow(uniform(), 30);
    if (round % 11 == 0) settings.max_shift = round % 22 ? 0 : settings.sample_rate / 2;
    size_t pattern_size = 2 * (long)(4 * pow(fmin(count / 8, 20), uniform()));
    Received got = call_library(samples, &settings, bits, pattern_size, 4000);
    if (only_repeats(bits, pattern_size)) {
      EXPECT(is_refused(&got, burst_Problem_bad_pattern));
    } else if (!got.is_ok) {
      EXPECT(got.problem == burst_Problem_no_pattern || got.problem == burst_Problem_wrong_symbol_rate ||
             (got.problem == burst_Problem_offset_qpsk && pass.bits_per_symbol == 2));
    }

    free_received(&got);
    free(data);
    free(bits);
  }
}

// The carrier sweeps through 7 kHz, as it does in a pass at 137 MHz. The signal is gone for a while.
static void test_long_recording(long seconds) {
  long symbols = SYMBOL_RATE * seconds;
  Pass pass = random_pass(2, 8);
  pass.samples_per_symbol = 2;
  pass.frequency = 3500.0 / SYMBOL_RATE;
  pass.drift = -2 * pass.frequency / symbols;
  pass.fade_start = symbols / 2;
  pass.fade_end = pass.fade_start + 20000;
  Outcome outcome = {0};
  add_random_burst(&outcome, &pass, symbols);

  printf("%ld s of signal took %.2f s, with %ld good bits zero\n", seconds, outcome.seconds, outcome.zeros);
  EXPECT(outcome.missed == 0 && outcome.garbled == 0 && outcome.zeros < 1e-4 * outcome.bits);
}

static void test_noise_gives_no_bits(long seconds) {
  Pass pass = random_pass(2, -100);
  Outcome outcome = {0};
  add_random_burst(&outcome, &pass, SYMBOL_RATE * seconds);
  printf("%ld s of noise took %.2f s\n", seconds, outcome.seconds);
  EXPECT(outcome.missed == 1);
}

// An argument multiplies the length of the tests that take it. 30 makes a whole pass of 15 minutes.
int main(int argc, char **argv) {
  int scale = argc > 1 ? atoi(argv[1]) : 1;
  test_memory_is_respected();
  test_bursts_with_fades(1, 0);
  test_bursts_with_fades(1, 6);
  test_bursts_with_fades(2, 4);
  test_bursts_with_fades(2, 10);
  test_hard_channels();
  test_odd_input(2000 * scale);
  test_long_recording(30 * scale);
  test_noise_gives_no_bits(2 * scale);
  test_other_signals_are_refused();
  test_fades_in_the_pattern();
  test_repeated_fills();
  test_pattern_lengths();
  test_short_patterns();
  test_barker_13(10);
  test_barker_13(15);
  test_barker_13(20);
}
