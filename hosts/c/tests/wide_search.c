// Tests that a wide search opens the burst, whatever else it meets.
#include "stream.h"

// The frequency is in turns for each symbol, and the tone's power is `level_db` above the signal's.
static void add_tone(Stream *stream, double frequency, double level_db) {
  burst_Sample *data = (burst_Sample *)stream->samples.data;
  double size = pow(10, level_db / 20), phase = uniform();
  for (size_t at = 0; at < stream->samples.size; at++) {
    double angle = 2 * M_PI * (phase + frequency * at / stream->pass.samples_per_symbol);
    data[at].re += size * cos(angle), data[at].im += size * sin(angle);
  }
}

// Tells whether a burst opens at the right place and shift, if the search goes to `max_frequency` turns in each
// symbol. If so, counts its bits.
static bool opens_within(const Stream *burst, double max_frequency, Outcome *outcome) {
  burst_Settings settings = settings_for(&burst->pass, THRESHOLD);
  settings.max_shift = fmin(max_frequency * settings.symbol_rate, settings.sample_rate / 2);
  Received got = call_library(burst->samples, &settings, burst->pattern, burst->pattern_size, burst->frame_length);

  burst_Opening opening = got.report.opening;
  bool is_right = got.is_ok && fabs(opening.start - start_of(burst, 0)) < burst->pass.samples_per_symbol / 2 &&
                  fabs(opening.shift / settings.symbol_rate - burst->pass.frequency) < 0.01;
  if (is_right) add_received(outcome, burst, &got);
  free_received(&got);
  return is_right;
}

// Frequencies are in Hz, at 9,600 symbols a second.
static void test_tone(double shift, double tone, double level_db) {
  Outcome outcome = {0};
  int opened = 0;
  for (int run = 0; run < 100; run++) {
    Stream burst = exact_burst(2, 10, 1000);
    burst.pass.samples_per_symbol = 10, burst.pass.rolloff = 0.35, burst.pass.frequency = shift / 9600;
    transmit(&burst);
    add_tone(&burst, tone / 9600, level_db);
    opened += opens_within(&burst, 12000.0 / 9600, &outcome);
    free_stream(&burst);
  }

  printf("A tone at %.0f Hz: %d of 100 opened, and %ld bits were zero\n", tone, opened, outcome.zeros);
  EXPECT(opened >= 99 && outcome.garbled == 0 && outcome.bits - outcome.zeros > 0.98 * 100 * 2000);
}

// The largest shift is in Hz, at 1,200 symbols a second.
static void test_no_noise(double max_shift) {
  Outcome outcome = {0};
  for (int run = 0; run < 100; run++) {
    Stream burst = exact_burst(2, INFINITY, 1000);
    burst.pass.samples_per_symbol = 40, burst.pass.rolloff = 0.5, burst.pass.frequency = 300.0 / 1200;
    transmit(&burst);
    opens_within(&burst, max_shift / 1200, &outcome);
    free_stream(&burst);
  }

  printf("No noise, within %.0f Hz: %ld of 100 opened\n", max_shift, outcome.bits / 2000);
  EXPECT(outcome.bits == 100 * 2000 && outcome.zeros + outcome.errors == 0);
}

// Whatever else is in the recording, a burst that opens when the search only just reaches its carrier opens in
// any wider one. A tone may be anywhere, even at the edge of the signal's band.
static void test_any_wider_search(int runs) {
  Outcome outcome = {0};
  int narrow = 0, wide = 0;
  for (int run = 0; run < runs; run++) {
    Stream burst = exact_burst(1 + run % 2, run % 3 ? between(6, 70) : INFINITY, 50);
    Pass *pass = &burst.pass;
    pass->rolloff = (1 + run * 5 / runs) / 5.0;
    pass->samples_per_symbol = (1.1 + pass->rolloff) * pow(8, uniform());
    pass->frequency = between(-0.05, 0.05);
    pass->delay /= 3;
    transmit(&burst);
    for (int tone = 0; tone < run / 2 % 3; tone++) {
      double past_band = (1 + pass->rolloff) / 2 - 0.02 + 2 * pow(uniform(), 3);
      add_tone(&burst, pass->frequency + (uniform() < 0.5 ? past_band : -past_band), between(0, 40));
    }

    if (opens_within(&burst, fabs(pass->frequency) + 0.01, &outcome)) {
      narrow++;
      wide += opens_within(&burst, 0.06 * pow(10 * pass->samples_per_symbol, uniform()), &outcome);
    }
    free_stream(&burst);
  }

  printf("Any wider search: %d of the %d that a narrow one opened\n", wide, narrow);
  EXPECT(wide == narrow && narrow > 0.8 * runs);
}

int main(void) {
  random_state = 2;
  test_tone(500, -9000, 25);
  test_tone(10000, 0, 20);
  test_no_noise(500);
  test_no_noise(4000);
  test_any_wider_search(3000);
}
