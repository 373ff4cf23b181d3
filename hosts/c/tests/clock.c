// Tests of the symbol clock. One that slips may cost bits, but mustn't give any in the wrong places.
#include "outcome.h"

enum { BURSTS = 200 };

// The station's rolloff, at any sample rate.
static Pass any_rate_pass(int bits_per_symbol, double snr_db) {
  Pass pass = random_pass(bits_per_symbol, snr_db);
  pass.samples_per_symbol = between(2, 4);
  pass.rolloff = ROLLOFF;
  return pass;
}

static double either_sign(double size) { return uniform() < 0.5 ? -size : size; }

// Sends the station's pattern or a long random one. A share of `ones` of the bits that follow are ones.
static void add_biased_burst(Outcome *outcome, const Pass *pass, long pattern_symbols, long symbols, double ones) {
  long pattern_size = pattern_symbols * pass->bits_per_symbol;
  long size = pattern_size + symbols * pass->bits_per_symbol;
  uint8_t *bits = allocate(size, 1);
  for (long bit = 0; bit < size; bit++) bits[bit] = uniform() < (bit < pattern_size ? 0.5 : ones);
  bool is_long = pattern_symbols == LONG_PATTERN_SYMBOLS;
  if (!is_long) set_pattern(bits, pass->bits_per_symbol);

  add_sent(outcome, pass, is_long ? LONG_THRESHOLD : THRESHOLD, bits, pattern_symbols, symbols);
  free(bits);
}

static void print(const Outcome *outcome) {
  printf(": %ld garbled, %.4f zero, %ld refused, %ld missed\n", outcome->garbled,
         outcome->zeros / fmax(outcome->bits, 1), outcome->refused, outcome->missed);
}

static void test_wrong_rate(int bits_per_symbol, double snr_db, double error) {
  Outcome outcome = {0};
  for (int burst = 0; burst < BURSTS; burst++) {
    Pass pass = any_rate_pass(bits_per_symbol, snr_db);
    pass.clock_error = either_sign(error);
    add_biased_burst(&outcome, &pass, PATTERN_SYMBOLS, 10000, 0.5);
  }

  printf("%d-bit symbols at %.0f dB, %.1f%% off", bits_per_symbol, snr_db, 100 * error);
  print(&outcome);
  EXPECT(outcome.garbled + outcome.strayed <= BURSTS / 200);
}

static void test_few_ones(double snr_db) {
  Outcome outcome = {0};
  for (int burst = 0; burst < BURSTS; burst++) {
    Pass pass = any_rate_pass(1, snr_db);
    add_biased_burst(&outcome, &pass, LONG_PATTERN_SYMBOLS, 10000, 0.1);
  }

  printf("10%% ones at %.0f dB", snr_db);
  print(&outcome);
  EXPECT(outcome.garbled + outcome.strayed <= BURSTS / 200);
  if (snr_db >= 6) {
    EXPECT(outcome.garbled + outcome.strayed + outcome.refused + outcome.missed == 0);
    EXPECT(outcome.zeros < 0.01 * outcome.bits);
  }
}

// Most of these are refused, so it takes more of them to try the rest.
static void test_weak_offset_qpsk(void) {
  Outcome outcome = {0};
  for (int burst = 0; burst < 3 * BURSTS; burst++) {
    Pass pass = any_rate_pass(2, 6);
    pass.q_delay = either_sign(0.5);
    add_biased_burst(&outcome, &pass, PATTERN_SYMBOLS, 4000, 0.5);
  }

  printf("Offset QPSK at 6 dB");
  print(&outcome);
  EXPECT(outcome.garbled + outcome.strayed <= 3 * BURSTS / 200);
}

// The clocks that README.md promises to follow.
static void test_good_clock(int bits_per_symbol, double snr_db, double error) {
  Outcome outcome = {0};
  for (int burst = 0; burst < BURSTS; burst++) {
    Pass pass = any_rate_pass(bits_per_symbol, snr_db);
    pass.clock_error = either_sign(error);
    add_biased_burst(&outcome, &pass, LONG_PATTERN_SYMBOLS, 10000, 0.5);
  }

  printf("%d-bit symbols at %.0f dB, %.0f ppm off", bits_per_symbol, snr_db, 1e6 * error);
  print(&outcome);
  EXPECT(outcome.garbled + outcome.strayed + outcome.refused == 0);
  EXPECT(outcome.zeros < 0.01 * outcome.bits);

  // At 0 dB, a true pattern scores under 0.6 about once in 300.
  EXPECT(outcome.missed <= (snr_db == 0 ? BURSTS / 50 : 0));
}

// The noise in a fade looks like a slipping clock too, but mustn't cost the bits before it.
static void test_weak_signal_with_a_fade(void) {
  Outcome outcome = {0};
  for (int burst = 0; burst < 5 * BURSTS; burst++) {
    Pass pass = any_rate_pass(2, 4);
    pass.fade_start = (long)between(500, 1000);
    pass.fade_end = pass.fade_start + 300;
    pass.has_agc = true;
    add_biased_burst(&outcome, &pass, LONG_PATTERN_SYMBOLS, 2000, 0.5);
  }

  printf("A fade at 4 dB");
  print(&outcome);

  // About 10.5% are zero whether or not the clock is judged.
  EXPECT(outcome.garbled == 0 && outcome.zeros < 0.115 * outcome.bits);
}

// Whatever makes a clock slip, and whatever else happens to the burst.
static void test_any_slip(void) {
  Outcome outcome = {0};
  for (int burst = 0; burst < 10 * BURSTS; burst++) {
    int bits_per_symbol = 1 + burst % 2;
    Pass pass = any_rate_pass(bits_per_symbol, between(-4, 12) + 4 * bits_per_symbol);
    pass.rolloff = (1 + burst / 2 / BURSTS) / 5.0;
    pass.clock_error = either_sign(2e-4 * pow(100, uniform()));
    if (burst % 3 == 0) {
      pass.fade_start = (long)between(64, 500);
      pass.fade_end = pass.fade_start + (long)pow(500, uniform());
      pass.has_agc = uniform() < 0.5;
    }

    double ones = between(0.1, 0.9);
    add_biased_burst(&outcome, &pass, uniform() < 0.5 ? PATTERN_SYMBOLS : LONG_PATTERN_SYMBOLS, 2000, ones);
  }

  printf("Any slip");
  print(&outcome);
  EXPECT(outcome.garbled <= 10 * BURSTS / 400);
}

static void test_wrong_rates(int bits_per_symbol) {
  double errors[] = {0.003, 0.005, 0.008, 0.012, 0.016};
  for (int at = 0; at < 5; at++) {
    test_wrong_rate(bits_per_symbol, 6, errors[at]);
    test_wrong_rate(bits_per_symbol, 10, errors[at]);
  }
}

static void run_bpsk(void) {
  test_wrong_rates(1);
  test_good_clock(1, 0, 2e-4);
  test_good_clock(1, 10, 1e-3);
  test_few_ones(0);
  test_few_ones(1);
  test_few_ones(2);
  test_few_ones(6);
}

static void run_qpsk(void) {
  test_wrong_rates(2);
  test_good_clock(2, 4, 2e-4);
  test_good_clock(2, 10, 1e-3);
  test_weak_offset_qpsk();
  test_any_slip();
  test_weak_signal_with_a_fade();
}

// The argument names a part, so that they can run side by side.
int main(int argc, char **argv) {
  EXPECT(argc == 2);
  if (!strcmp(argv[1], "bpsk")) run_bpsk();
  else if (!strcmp(argv[1], "qpsk")) run_qpsk();
  else EXPECT(!"a part with that name");
}
