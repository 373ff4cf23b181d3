// Tests of telling another burst from a signal that has come back after a fade.
#include "stream.h"

static void append_samples(Stream *stream, burst_SampleSlice more) {
  burst_Sample *data = realloc((void *)stream->samples.data, (stream->samples.size + more.size) * sizeof *data);
  EXPECT(data);
  memcpy(data + stream->samples.size, more.data, more.size * sizeof *data);
  stream->samples = (burst_SampleSlice){data, stream->samples.size + more.size};
}

// Tells whether all of the second burst, which begins at the sample `start`, is in the last gap, and a call with
// the samples from that gap on opens it. Counts the bits of that call.
static bool is_left_for_another_call(Stream both, const Received *got, const Stream *second, double start,
                                     Outcome *outcome) {
  if (!got->report.gaps.size) return false;
  burst_Gap gap = got->report.gaps.data[got->report.gaps.size - 1];
  double samples_per_bit = both.pass.samples_per_symbol / both.pass.bits_per_symbol;
  size_t from = got->report.opening.start + (both.pattern_size + gap.start) * samples_per_bit;
  if (gap.end != got->report.bit_count || from > start) return false;

  both.samples = (burst_SampleSlice){both.samples.data + from, both.samples.size - from};
  Received again = receive_plain(&both);
  bool is_opened = again.is_ok && fabs(from + again.report.opening.start - start) < 2;
  if (is_opened) add_received(outcome, second, &again);
  free_received(&again);
  return is_opened;
}

static void test_two_bursts(int bits_per_symbol, double snr_db) {
  Outcome outcome = {0}, later = {0};
  int parted = 0;
  for (int run = 0; run < 200; run++) {
    Stream first = exact_burst(bits_per_symbol, snr_db, 5000), second = exact_burst(bits_per_symbol, snr_db, 5000);
    second.pass.frequency = first.pass.frequency;
    first.pass.tail = 1000, second.pass.delay = between(1001, 1002);
    transmit(&first), transmit(&second);
    double start = first.samples.size + start_of(&second, 0);
    append_samples(&first, second.samples);

    Received got = receive_with(&first, 0, THRESHOLD, 3 * first.frame_length);
    add_received(&outcome, &first, &got);
    parted += is_left_for_another_call(first, &got, &second, start, &later);
    free_received(&got);
    free_stream(&first), free_stream(&second);
  }

  printf("Two bursts of %d-bit symbols at %.0f dB: %d of 200 parted\n", bits_per_symbol, snr_db, parted);
  EXPECT(parted >= 199 && outcome.garbled == 0 && outcome.zeros < 0.01 * outcome.bits);
  EXPECT(later.garbled == 0 && later.zeros < 0.01 * later.bits && later.errors < 0.025 * later.bits);
}

static void test_one_burst_with_a_fade(int bits_per_symbol, double snr_db) {
  Outcome outcome = {0};
  for (int run = 0; run < 200; run++) {
    Stream burst = exact_burst(bits_per_symbol, snr_db, 12000);
    burst.pass.fade_start = PATTERN_SYMBOLS + 5000, burst.pass.fade_end = PATTERN_SYMBOLS + 7000;
    transmit(&burst);
    Received got = receive_plain(&burst);
    add_received(&outcome, &burst, &got);
    free_received(&got);
    free_stream(&burst);
  }

  printf("A fade in %d-bit symbols at %.0f dB: %.4f zero\n", bits_per_symbol, snr_db,
         (double)outcome.zeros / outcome.bits);
  EXPECT(outcome.garbled == 0 && outcome.zeros < 0.005 * outcome.bits);
}

int main(void) {
  for (int width = 1; width <= 2; width++) {
    for (int snr_db = 6; snr_db <= 10; snr_db += 4) {
      test_one_burst_with_a_fade(width, snr_db);
      test_two_bursts(width, snr_db);
    }
  }
}
