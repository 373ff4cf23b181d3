// Tests of how long a call takes among pulses from the mains.
#include "stream.h"

// From the sample `from` on, adds noise to the first `length` of every `period` samples. It's ten times the signal's
// root mean square, on I and on Q.
static void add_pulses(Stream *stream, size_t from, size_t length, size_t period) {
  burst_Sample *data = (burst_Sample *)stream->samples.data;
  for (size_t at = from; at < stream->samples.size; at++) {
    if ((at - from) % period < length) data[at].re += 10 * normal(), data[at].im += 10 * normal();
  }
}

// Returns the least time of three calls, as the machine's speed varies. The caller frees `got`.
static double least_seconds(const Stream *stream, long frame_length, Received *got) {
  double seconds = INFINITY;
  for (int call = 0; call < 3; call++) {
    free_received(got);
    *got = receive_with(stream, frame_length, THRESHOLD, 0);
    seconds = fmin(seconds, got->seconds);
  }
  return seconds;
}

// 20 s of signal, which is gone from 2 s to 5 s, and has 100 pulses a second from 2 s on.
static void test_pulses(bool has_frames) {
  Stream stream = has_frames ? exact_stream(2, 10, 176, QPSK_FRAME) : exact_burst(2, 10, 20 * SYMBOL_RATE);
  stream.pass.fade_start = 2 * SYMBOL_RATE, stream.pass.fade_end = 5 * SYMBOL_RATE;
  transmit(&stream);
  Received got = {0};
  double calm = least_seconds(&stream, has_frames * stream.frame_length, &got);
  add_pulses(&stream, start_of(&stream, 0) + 2 * SAMPLE_RATE, 250, 2500);
  double pulsed = least_seconds(&stream, has_frames * stream.frame_length, &got);

  Outcome first = {0}, all = {0};
  add_bits(&first, &stream.pass, PATTERN_SYMBOLS, got.soft, stream.bits + stream.pattern_size,
           2 * 2 * SYMBOL_RATE - stream.pattern_size);
  add_received(&all, &stream, &got);
  double kept = (double)(all.bits - all.zeros) / got.report.bit_count;
  printf("Pulses, %s frames: %.2f s against %.2f s, and %.4f kept\n", has_frames ? "with" : "without", pulsed, calm,
         kept);
  EXPECT(pulsed <= 10 * calm && first.zeros < 0.01 * first.bits && all.garbled == 0);
  if (has_frames) EXPECT(kept >= 0.7);
  free_received(&got);
  free_stream(&stream);
}

// Pulses at 50 to 120 a second cost no more than that, whatever came before them.
static void test_any_pulses(int runs) {
  double worst = 0;
  for (int run = 0; run < runs; run++) {
    int width = 1 + run % 2;
    long frame_length = run / 2 % 2 * 8192 * width;
    double snr_db = between(6, 20);
    Stream stream = frame_length ? exact_stream(width, snr_db, 70, frame_length) : exact_burst(width, snr_db, 573440);
    stream.pass.fade_start = (long)between(1000, 100000);
    stream.pass.fade_end = stream.pass.fade_start + (long)(run % 3 ? between(50000, 200000) : 0);
    transmit(&stream);
    Received got = {0};
    double calm = least_seconds(&stream, frame_length, &got);

    size_t from = stream.pass.fade_start * stream.pass.samples_per_symbol, period = between(2083, 5000);
    add_pulses(&stream, from, 10 * pow(50, uniform()), period);
    worst = fmax(worst, least_seconds(&stream, frame_length, &got) / calm);
    free_received(&got);
    free_stream(&stream);
  }

  printf("Any pulses: at worst %.1f times as long\n", worst);
  EXPECT(worst <= 10);
}

int main(void) {
  random_state = 4;
  test_pulses(false);
  test_pulses(true);
  test_any_pulses(12);
}
