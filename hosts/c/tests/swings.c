// Tests of a signal whose strength swings, as a tumbling satellite's does.
#include "stream.h"

// 20,480 symbols that swing between 10 and 20 dB.
static Stream swinging_stream(int bits_per_symbol, double period) {
  Stream stream = exact_stream(bits_per_symbol, 15, 10 * bits_per_symbol, 2048);
  stream.pass.swell_db = 5, stream.pass.swell_period = period, stream.pass.swell_phase = uniform();
  return stream;
}

static void test_swing(int bits_per_symbol, double period) {
  Outcome outcomes[2] = {0};
  for (int run = 0; run < 100; run++) {
    Stream stream = swinging_stream(bits_per_symbol, period);
    transmit(&stream);
    for (int has_frames = 0; has_frames < 2; has_frames++) {
      Received got = receive_with(&stream, has_frames * stream.frame_length, THRESHOLD, 0);
      add_received(&outcomes[has_frames], &stream, &got);
      free_received(&got);
    }
    free_stream(&stream);
  }

  printf("%d-bit symbols that swing every %.0f: %.4f zero, and %.4f with frames\n", bits_per_symbol, period,
         (double)outcomes[0].zeros / outcomes[0].bits, (double)outcomes[1].zeros / outcomes[1].bits);
  for (int at = 0; at < 2; at++) EXPECT(outcomes[at].garbled == 0 && outcomes[at].zeros < 0.01 * outcomes[at].bits);
}

static void test_swing_with_a_fade(int bits_per_symbol) {
  Outcome outcome = {0};
  for (int run = 0; run < 100; run++) {
    Stream stream = swinging_stream(bits_per_symbol, 1000);
    stream.pass.fade_start = 10000, stream.pass.fade_end = 11000;
    transmit(&stream);
    Received got = receive_plain(&stream);
    add_received(&outcome, &stream, &got);
    free_received(&got);
    free_stream(&stream);
  }

  printf("%d-bit symbols that swing and fade: %.4f zero, %ld leaked\n", bits_per_symbol,
         (double)outcome.zeros / outcome.bits, outcome.leaked);
  EXPECT(outcome.garbled == 0 && outcome.zeros < 0.01 * outcome.bits);
  EXPECT(outcome.leaked < 0.01 * 100 * 1000 * bits_per_symbol);
}

// Every swing that README.md promises keeps its bits, however strong the signal is, and with the worst oscillators.
// A fade in it is still zero, even a short one.
static void test_any_swing(int runs) {
  Outcome outcome = {0};
  int poor = 0;
  for (int run = 0; run < runs; run++) {
    Stream burst = exact_burst(1 + run % 2, 0, 4000);
    Pass *pass = &burst.pass;
    pass->rolloff = (1 + run * 5 / runs) / 5.0;
    pass->clock_error = between(-1e-3, 1e-3), pass->drift = between(-1e-6, 1e-6);
    pass->swell_db = 5 * sqrt(uniform()), pass->swell_phase = uniform();
    pass->swell_period = 300 * pow(20, pow(uniform(), 2));
    pass->snr_db = 10 + pass->swell_db + 30 * pow(uniform(), 3);
    if (run % 3 == 0) {
      pass->fade_start = (long)between(1500, 2000);
      pass->fade_end = pass->fade_start + (long)(20 * pow(20, uniform()));
    }

    transmit(&burst);
    Received got = receive_plain(&burst);
    long zeros = outcome.zeros;
    add_received(&outcome, &burst, &got);
    poor += outcome.zeros - zeros > 0.01 * burst.frame_length;
    free_received(&got);
    free_stream(&burst);
  }

  printf("Any swing: %d of %d lost over 1%% of their bits, and %ld leaked\n", poor, runs, outcome.leaked);
  EXPECT(outcome.garbled == 0 && poor <= runs / 200 && outcome.zeros < 0.001 * outcome.bits);
  EXPECT(outcome.leaked < runs / 30);
}

// 20,480 symbols that swing between 10 and 30 dB, which is deeper than README.md promises.
static void test_deep_swing(int bits_per_symbol, double period, double most_zeros) {
  Outcome outcome = {0};
  for (int run = 0; run < 100; run++) {
    Stream burst = exact_burst(bits_per_symbol, 20, 20480);
    burst.pass.swell_db = 10, burst.pass.swell_period = period, burst.pass.swell_phase = uniform();
    transmit(&burst);
    Received got = receive_plain(&burst);
    add_received(&outcome, &burst, &got);
    free_received(&got);
    free_stream(&burst);
  }

  printf("%d-bit symbols that swing deeply every %.0f: %.4f zero\n", bits_per_symbol, period,
         (double)outcome.zeros / outcome.bits);
  EXPECT(outcome.garbled == 0 && outcome.zeros < most_zeros * outcome.bits);
}

int main(void) {
  random_state = 3;
  for (int width = 1; width <= 2; width++) {
    test_swing(width, 300);
    test_swing(width, 1000);
    test_swing_with_a_fade(width);
  }

  test_any_swing(1200);
  for (int width = 1; width <= 2; width++) {
    test_deep_swing(width, 1000, 0.001);
    test_deep_swing(width, 300, 0.7);
  }
}
