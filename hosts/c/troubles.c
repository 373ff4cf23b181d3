// Tests of what else a station's recording may hold, at the station's own sizes.
#include "stream.h"

static void append_samples(Stream *stream, burst_SampleSlice more) {
  burst_Sample *data = realloc((void *)stream->samples.data, (stream->samples.size + more.size) * sizeof *data);
  EXPECT(data);
  memcpy(data + stream->samples.size, more.data, more.size * sizeof *data);
  stream->samples = (burst_SampleSlice){data, stream->samples.size + more.size};
}

// Tells whether all of the second burst, which begins at the sample `start`, is in the last gap, and a call with
// the samples from that gap on opens it. Counts the bits of that call.
static bool is_left_for_another_call(Stream both, const Received *got, const Stream *second, double start,
                                     Outcome *outcome) {
  if (!got->report.gaps.size) return false;
  burst_Gap gap = got->report.gaps.data[got->report.gaps.size - 1];
  double samples_per_bit = both.pass.samples_per_symbol / both.pass.bits_per_symbol;
  size_t from = got->report.opening.start + (both.pattern_size + gap.start) * samples_per_bit;
  if (gap.end != got->report.bit_count || from > start) return false;

  both.samples = (burst_SampleSlice){both.samples.data + from, both.samples.size - from};
  Received again = receive_plain(&both);
  bool is_opened = again.is_ok && fabs(from + again.report.opening.start - start) < 2;
  if (is_opened) add_received(outcome, second, &again);
  free_received(&again);
  return is_opened;
}

static void test_two_bursts(int bits_per_symbol, double snr_db) {
  Outcome outcome = {0}, later = {0};
  int parted = 0;
  for (int run = 0; run < 200; run++) {
    Stream first = exact_burst(bits_per_symbol, snr_db, 5000), second = exact_burst(bits_per_symbol, snr_db, 5000);
    second.pass.frequency = first.pass.frequency;
    first.pass.tail = 1000, second.pass.delay = between(1001, 1002);
    transmit(&first), transmit(&second);
    double start = first.samples.size + start_of(&second, 0);
    append_samples(&first, second.samples);

    Received got = receive_with(&first, 0, THRESHOLD, 3 * first.frame_length);
    add_received(&outcome, &first, &got);
    parted += is_left_for_another_call(first, &got, &second, start, &later);
    free_received(&got);
    free_stream(&first), free_stream(&second);
  }

  printf("Two bursts of %d-bit symbols at %.0f dB: %d of 200 parted\n", bits_per_symbol, snr_db, parted);
  EXPECT(parted >= 199 && outcome.garbled == 0 && outcome.zeros < 0.01 * outcome.bits);
  EXPECT(later.garbled == 0 && later.zeros < 0.01 * later.bits && later.errors < 0.025 * later.bits);
}

static void test_one_burst_with_a_fade(int bits_per_symbol, double snr_db) {
  Outcome outcome = {0};
  for (int run = 0; run < 200; run++) {
    Stream burst = exact_burst(bits_per_symbol, snr_db, 12000);
    burst.pass.fade_start = PATTERN_SYMBOLS + 5000, burst.pass.fade_end = PATTERN_SYMBOLS + 7000;
    transmit(&burst);
    Received got = receive_plain(&burst);
    add_received(&outcome, &burst, &got);
    free_received(&got);
    free_stream(&burst);
  }

  printf("A fade in %d-bit symbols at %.0f dB: %.4f zero\n", bits_per_symbol, snr_db,
         (double)outcome.zeros / outcome.bits);
  EXPECT(outcome.garbled == 0 && outcome.zeros < 0.005 * outcome.bits);
}

// The frequency is in turns for each symbol, and the tone's power is `level_db` above the signal's.
static void add_tone(Stream *stream, double frequency, double level_db) {
  burst_Sample *data = (burst_Sample *)stream->samples.data;
  double size = pow(10, level_db / 20), phase = uniform();
  for (size_t at = 0; at < stream->samples.size; at++) {
    double angle = 2 * M_PI * (phase + frequency * at / stream->pass.samples_per_symbol);
    data[at].re += size * cos(angle), data[at].im += size * sin(angle);
  }
}

// Tells whether a burst opens at the right place and shift, if the search goes to `max_frequency` turns in each
// symbol. If so, counts its bits.
static bool opens_within(const Stream *burst, double max_frequency, Outcome *outcome) {
  burst_Settings settings = settings_for(&burst->pass, THRESHOLD);
  settings.max_shift = fmin(max_frequency * settings.symbol_rate, settings.sample_rate / 2);
  Received got = call_library(burst->samples, &settings, burst->pattern, burst->pattern_size, burst->frame_length);

  burst_Opening opening = got.report.opening;
  bool is_right = got.is_ok && fabs(opening.start - start_of(burst, 0)) < burst->pass.samples_per_symbol / 2 &&
                  fabs(opening.shift / settings.symbol_rate - burst->pass.frequency) < 0.01;
  if (is_right) add_received(outcome, burst, &got);
  free_received(&got);
  return is_right;
}

// Frequencies are in Hz, at 9,600 symbols a second.
static void test_tone(double shift, double tone, double level_db) {
  Outcome outcome = {0};
  int opened = 0;
  for (int run = 0; run < 100; run++) {
    Stream burst = exact_burst(2, 10, 1000);
    burst.pass.samples_per_symbol = 10, burst.pass.rolloff = 0.35, burst.pass.frequency = shift / 9600;
    transmit(&burst);
    add_tone(&burst, tone / 9600, level_db);
    opened += opens_within(&burst, 12000.0 / 9600, &outcome);
    free_stream(&burst);
  }

  printf("A tone at %.0f Hz: %d of 100 opened, and %ld bits were zero\n", tone, opened, outcome.zeros);
  EXPECT(opened >= 99 && outcome.garbled == 0 && outcome.bits - outcome.zeros > 0.98 * 100 * 2000);
}

// The largest shift is in Hz, at 1,200 symbols a second.
static void test_no_noise(double max_shift) {
  Outcome outcome = {0};
  for (int run = 0; run < 100; run++) {
    Stream burst = exact_burst(2, INFINITY, 1000);
    burst.pass.samples_per_symbol = 40, burst.pass.rolloff = 0.5, burst.pass.frequency = 300.0 / 1200;
    transmit(&burst);
    opens_within(&burst, max_shift / 1200, &outcome);
    free_stream(&burst);
  }

  printf("No noise, within %.0f Hz: %ld of 100 opened\n", max_shift, outcome.bits / 2000);
  EXPECT(outcome.bits == 100 * 2000 && outcome.zeros + outcome.errors == 0);
}

// Whatever else is in the recording, a burst that opens when the search only just reaches its carrier opens in
// any wider one. A tone may be anywhere, even at the edge of the signal's band.
static void test_any_wider_search(int runs) {
  Outcome outcome = {0};
  int narrow = 0, wide = 0;
  for (int run = 0; run < runs; run++) {
    Stream burst = exact_burst(1 + run % 2, run % 3 ? between(6, 70) : INFINITY, 50);
    Pass *pass = &burst.pass;
    pass->rolloff = (1 + run * 5 / runs) / 5.0;
    pass->samples_per_symbol = (1.1 + pass->rolloff) * pow(8, uniform());
    pass->frequency = between(-0.05, 0.05);
    pass->delay /= 3;
    transmit(&burst);
    for (int tone = 0; tone < run / 2 % 3; tone++) {
      double past_band = (1 + pass->rolloff) / 2 - 0.02 + 2 * pow(uniform(), 3);
      add_tone(&burst, pass->frequency + (uniform() < 0.5 ? past_band : -past_band), between(0, 40));
    }

    if (opens_within(&burst, fabs(pass->frequency) + 0.01, &outcome)) {
      narrow++;
      wide += opens_within(&burst, 0.06 * pow(10 * pass->samples_per_symbol, uniform()), &outcome);
    }
    free_stream(&burst);
  }

  printf("Any wider search: %d of the %d that a narrow one opened\n", wide, narrow);
  EXPECT(wide == narrow && narrow > 0.8 * runs);
}

// 20,480 symbols that swing between 10 and 20 dB.
static Stream swinging_stream(int bits_per_symbol, double period) {
  Stream stream = exact_stream(bits_per_symbol, 15, 10 * bits_per_symbol, 2048);
  stream.pass.swell_db = 5, stream.pass.swell_period = period, stream.pass.swell_phase = uniform();
  return stream;
}

static void test_swing(int bits_per_symbol, double period) {
  Outcome outcomes[2] = {0};
  for (int run = 0; run < 100; run++) {
    Stream stream = swinging_stream(bits_per_symbol, period);
    transmit(&stream);
    for (int has_frames = 0; has_frames < 2; has_frames++) {
      Received got = receive_with(&stream, has_frames * stream.frame_length, THRESHOLD, 0);
      add_received(&outcomes[has_frames], &stream, &got);
      free_received(&got);
    }
    free_stream(&stream);
  }

  printf("%d-bit symbols that swing every %.0f: %.4f zero, and %.4f with frames\n", bits_per_symbol, period,
         (double)outcomes[0].zeros / outcomes[0].bits, (double)outcomes[1].zeros / outcomes[1].bits);
  for (int at = 0; at < 2; at++) EXPECT(outcomes[at].garbled == 0 && outcomes[at].zeros < 0.01 * outcomes[at].bits);
}

static void test_swing_with_a_fade(int bits_per_symbol) {
  Outcome outcome = {0};
  for (int run = 0; run < 100; run++) {
    Stream stream = swinging_stream(bits_per_symbol, 1000);
    stream.pass.fade_start = 10000, stream.pass.fade_end = 11000;
    transmit(&stream);
    Received got = receive_plain(&stream);
    add_received(&outcome, &stream, &got);
    free_received(&got);
    free_stream(&stream);
  }

  printf("%d-bit symbols that swing and fade: %.4f zero, %ld leaked\n", bits_per_symbol,
         (double)outcome.zeros / outcome.bits, outcome.leaked);
  EXPECT(outcome.garbled == 0 && outcome.zeros < 0.01 * outcome.bits);
  EXPECT(outcome.leaked < 0.01 * 100 * 1000 * bits_per_symbol);
}

// Every swing that README.md promises keeps its bits, however strong the signal is, and with the worst oscillators.
// A fade in it is still zero, even a short one.
static void test_any_swing(int runs) {
  Outcome outcome = {0};
  int poor = 0;
  for (int run = 0; run < runs; run++) {
    Stream burst = exact_burst(1 + run % 2, 0, 4000);
    Pass *pass = &burst.pass;
    pass->rolloff = (1 + run * 5 / runs) / 5.0;
    pass->clock_error = between(-1e-3, 1e-3), pass->drift = between(-1e-6, 1e-6);
    pass->swell_db = 5 * sqrt(uniform()), pass->swell_phase = uniform();
    pass->swell_period = 300 * pow(20, pow(uniform(), 2));
    pass->snr_db = 10 + pass->swell_db + 30 * pow(uniform(), 3);
    if (run % 3 == 0) {
      pass->fade_start = (long)between(1500, 2000);
      pass->fade_end = pass->fade_start + (long)(20 * pow(20, uniform()));
    }

    transmit(&burst);
    Received got = receive_plain(&burst);
    long zeros = outcome.zeros;
    add_received(&outcome, &burst, &got);
    poor += outcome.zeros - zeros > 0.01 * burst.frame_length;
    free_received(&got);
    free_stream(&burst);
  }

  printf("Any swing: %d of %d lost over 1%% of their bits, and %ld leaked\n", poor, runs, outcome.leaked);
  EXPECT(outcome.garbled == 0 && poor <= runs / 200 && outcome.zeros < 0.001 * outcome.bits);
  EXPECT(outcome.leaked < runs / 30);
}

// From the sample `from` on, adds noise to the first `length` of every `period` samples. It's ten times the signal's
// root mean square, on I and on Q.
static void add_pulses(Stream *stream, size_t from, size_t length, size_t period) {
  burst_Sample *data = (burst_Sample *)stream->samples.data;
  for (size_t at = from; at < stream->samples.size; at++) {
    if ((at - from) % period < length) data[at].re += 10 * normal(), data[at].im += 10 * normal();
  }
}

// Returns the least time of three calls, as the machine's speed varies. The caller frees `got`.
static double least_seconds(const Stream *stream, long frame_length, Received *got) {
  double seconds = INFINITY;
  for (int call = 0; call < 3; call++) {
    free_received(got);
    *got = receive_with(stream, frame_length, THRESHOLD, 0);
    seconds = fmin(seconds, got->seconds);
  }
  return seconds;
}

// 20 s of signal, which is gone from 2 s to 5 s, and has 100 pulses a second from 2 s on.
static void test_pulses(bool has_frames) {
  Stream stream = has_frames ? exact_stream(2, 10, 176, QPSK_FRAME) : exact_burst(2, 10, 20 * SYMBOL_RATE);
  stream.pass.fade_start = 2 * SYMBOL_RATE, stream.pass.fade_end = 5 * SYMBOL_RATE;
  transmit(&stream);
  Received got = {0};
  double calm = least_seconds(&stream, has_frames * stream.frame_length, &got);
  add_pulses(&stream, start_of(&stream, 0) + 2 * SAMPLE_RATE, 250, 2500);
  double pulsed = least_seconds(&stream, has_frames * stream.frame_length, &got);

  Outcome first = {0}, all = {0};
  add_bits(&first, &stream.pass, PATTERN_SYMBOLS, got.soft, stream.bits + stream.pattern_size,
           2 * 2 * SYMBOL_RATE - stream.pattern_size);
  add_received(&all, &stream, &got);
  double kept = (double)(all.bits - all.zeros) / got.report.bit_count;
  printf("Pulses, %s frames: %.2f s against %.2f s, and %.4f kept\n", has_frames ? "with" : "without", pulsed, calm,
         kept);
  EXPECT(pulsed <= 10 * calm && first.zeros < 0.01 * first.bits && all.garbled == 0);
  if (has_frames) EXPECT(kept >= 0.7);
  free_received(&got);
  free_stream(&stream);
}

// Pulses at 50 to 120 a second cost no more than that, whatever came before them.
static void test_any_pulses(int runs) {
  double worst = 0;
  for (int run = 0; run < runs; run++) {
    int width = 1 + run % 2;
    long frame_length = run / 2 % 2 * 8192 * width;
    double snr_db = between(6, 20);
    Stream stream = frame_length ? exact_stream(width, snr_db, 70, frame_length) : exact_burst(width, snr_db, 573440);
    stream.pass.fade_start = (long)between(1000, 100000);
    stream.pass.fade_end = stream.pass.fade_start + (long)(run % 3 ? between(50000, 200000) : 0);
    transmit(&stream);
    Received got = {0};
    double calm = least_seconds(&stream, frame_length, &got);

    size_t from = stream.pass.fade_start * stream.pass.samples_per_symbol, period = between(2083, 5000);
    add_pulses(&stream, from, 10 * pow(50, uniform()), period);
    worst = fmax(worst, least_seconds(&stream, frame_length, &got) / calm);
    free_received(&got);
    free_stream(&stream);
  }

  printf("Any pulses: at worst %.1f times as long\n", worst);
  EXPECT(worst <= 10);
}

// Sends 10,000 symbols after a pattern of 64.
static void add_long_burst(Outcome *outcome, const Pass *pass) {
  uint8_t *bits = random_bits((LONG_PATTERN_SYMBOLS + 10000) * pass->bits_per_symbol);
  set_bits(bits, 64, QPSK_PATTERN);
  add_sent(outcome, pass, LONG_THRESHOLD, bits, LONG_PATTERN_SYMBOLS, 10000);
  free(bits);
}

static void test_wide_rolloff(void) {
  Outcome outcome = {0};
  for (int run = 0; run < 200; run++) {
    Pass pass = station_pass(1, 0);
    make_exact(&pass);
    pass.rolloff = 1;
    add_long_burst(&outcome, &pass);
  }

  printf("A rolloff of 1 at 0 dB: %.4f zero, %ld missed\n", (double)outcome.zeros / outcome.bits, outcome.missed);
  EXPECT(outcome.garbled + outcome.strayed + outcome.refused == 0);

  // At 0 dB, a true pattern scores under 0.6 about once in 300.
  EXPECT(outcome.zeros < 0.01 * outcome.bits && outcome.missed <= 4);
}

// The weakest signals that README.md promises keep their bits at every rolloff, with the worst oscillators.
static void test_any_rolloff(int bits_per_symbol) {
  double worst = 0;
  for (int tenths = 1; tenths <= 10; tenths++) {
    Outcome outcome = {0};
    for (int run = 0; run < 100; run++) {
      Pass pass = random_pass(bits_per_symbol, 4 * (bits_per_symbol - 1));
      pass.rolloff = tenths / 10.0;
      pass.clock_error = run % 2 ? 2e-4 : -2e-4;
      add_long_burst(&outcome, &pass);
    }

    worst = fmax(worst, (double)outcome.zeros / outcome.bits);
    EXPECT(outcome.garbled + outcome.strayed + outcome.refused == 0 && outcome.missed <= 3);
  }

  printf("Any rolloff for %d-bit symbols: at worst %.4f zero\n", bits_per_symbol, worst);
  EXPECT(worst < 0.01);
}

// The argument picks a part. The parts can run side by side.
int main(int argc, char **argv) {
  EXPECT(argc == 2);
  int part = random_state = atoi(argv[1]);
  for (int width = 1; part == 1 && width <= 2; width++) {
    for (int snr_db = 6; snr_db <= 10; snr_db += 4) {
      test_one_burst_with_a_fade(width, snr_db);
      test_two_bursts(width, snr_db);
    }
  }

  if (part == 1) test_wide_rolloff();
  for (int width = 1; part == 1 && width <= 2; width++) test_any_rolloff(width);

  if (part == 2) {
    test_tone(500, -9000, 25);
    test_tone(10000, 0, 20);
    test_no_noise(500);
    test_no_noise(4000);
    test_any_wider_search(3000);
  }

  for (int width = 1; part == 3 && width <= 2; width++) {
    test_swing(width, 300);
    test_swing(width, 1000);
    test_swing_with_a_fade(width);
  }
  if (part == 3) test_any_swing(1200);

  if (part == 4) {
    test_pulses(false);
    test_pulses(true);
    test_any_pulses(12);
  }
}
