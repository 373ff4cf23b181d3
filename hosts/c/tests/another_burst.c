// Tests of telling another burst from a signal that has come back after a fade.
#include "stream.h"

static void append_samples(Stream *stream, burst_SampleSlice more) {
  burst_Sample *data = realloc((void *)stream->samples.data, (stream->samples.size + more.size) * sizeof *data);
  EXPECT(data);
  memcpy(data + stream->samples.size, more.data, more.size * sizeof *data);
  stream->samples = (burst_SampleSlice){data, stream->samples.size + more.size};
}

// Moves a recording on to the sample at which README.md says to call again, which `from` counts. Returns false if the
// bits don't end in a gap.
static bool skip_to_last_gap(Stream *rest, size_t *from, const Received *got) {
  if (!got->report.gaps.size) return false;
  burst_Gap gap = got->report.gaps.data[got->report.gaps.size - 1];
  if (gap.end != got->report.bit_count) return false;

  double samples_per_bit = rest->pass.samples_per_symbol / rest->pass.bits_per_symbol;
  size_t skipped = got->report.opening.start + (rest->pattern_size + gap.start) * samples_per_bit;
  rest->samples = (burst_SampleSlice){rest->samples.data + skipped, rest->samples.size - skipped};
  *from += skipped;
  return true;
}

// Tells whether all of the second burst, which begins at the sample `start`, is in the last gap, and a call with
// the samples from that gap on opens it. Counts the bits of that call.
static bool is_left_for_another_call(Stream both, const Received *got, const Stream *second, double start,
                                     Outcome *outcome) {
  size_t from = 0;
  if (!skip_to_last_gap(&both, &from, got) || from > start) return false;

  Received again = receive_plain(&both);
  bool is_opened = again.is_ok && fabs(from + again.report.opening.start - start) < 2;
  if (is_opened) add_received(outcome, second, &again);
  free_received(&again);
  return is_opened;
}

static void test_two_bursts(int bits_per_symbol, double snr_db) {
  Outcome outcome = {0}, later = {0};
  int parted = 0;
  for (int run = 0; run < 200; run++) {
    Stream first = exact_burst(bits_per_symbol, snr_db, 5000), second = exact_burst(bits_per_symbol, snr_db, 5000);
    second.pass.frequency = first.pass.frequency;
    first.pass.tail = 1000, second.pass.delay = between(1001, 1002);
    transmit(&first), transmit(&second);
    double start = first.samples.size + start_of(&second, 0);
    append_samples(&first, second.samples);

    Received got = receive_with(&first, 0, THRESHOLD, 3 * first.frame_length);
    add_received(&outcome, &first, &got);
    parted += is_left_for_another_call(first, &got, &second, start, &later);
    free_received(&got);
    free_stream(&first), free_stream(&second);
  }

  printf("Two bursts of %d-bit symbols at %.0f dB: %d of 200 parted\n", bits_per_symbol, snr_db, parted);
  EXPECT(parted >= 199 && outcome.garbled == 0 && outcome.zeros < 0.01 * outcome.bits);
  EXPECT(later.garbled == 0 && later.zeros < 0.01 * later.bits && later.errors < 0.025 * later.bits);
}

// Tells whether a call for each burst opens it at its start and gives its bits, and one more finds no pattern.
static bool are_taken_in_turn(Stream rest, const Stream *bursts, const double *starts, int count) {
  size_t from = 0;
  for (int at = 0; at < count; at++) {
    Received got = receive_with(&rest, 0, THRESHOLD, 2 * count * rest.frame_length);
    bool is_good = got.is_ok && fabs(from + got.report.opening.start - starts[at]) < 2;
    Outcome outcome = {0};
    if (is_good) add_received(&outcome, &bursts[at], &got);
    is_good = is_good && !outcome.garbled && outcome.zeros < 0.01 * outcome.bits;
    is_good = is_good && skip_to_last_gap(&rest, &from, &got);
    free_received(&got);
    if (!is_good) return false;
  }

  Received last = receive_plain(&rest);
  bool is_over = is_refused(&last, burst_Problem_no_pattern);
  free_received(&last);
  return is_over;
}

static void test_three_bursts(int bits_per_symbol) {
  int good = 0;
  for (int run = 0; run < 100; run++) {
    // The first burst's recording grows to hold them all.
    Stream bursts[3];
    double starts[3];
    for (int at = 0; at < 3; at++) {
      bursts[at] = exact_burst(bits_per_symbol, 10, 3000);
      bursts[at].pass.tail = 1001;
      transmit(&bursts[at]);
      starts[at] = start_of(&bursts[at], 0) + (at ? bursts[0].samples.size : 0);
      if (at) append_samples(&bursts[0], bursts[at].samples);
    }

    good += are_taken_in_turn(bursts[0], bursts, starts, 3);
    for (int at = 0; at < 3; at++) free_stream(&bursts[at]);
  }

  printf("Three bursts of %d-bit symbols: %d of 100 good\n", bits_per_symbol, good);
  EXPECT(good >= 99);
}

static void test_one_burst_with_a_fade(int bits_per_symbol, double snr_db) {
  Outcome outcome = {0};
  for (int run = 0; run < 200; run++) {
    Stream burst = exact_burst(bits_per_symbol, snr_db, 12000);
    burst.pass.fade_start = PATTERN_SYMBOLS + 5000, burst.pass.fade_end = PATTERN_SYMBOLS + 7000;
    transmit(&burst);
    Received got = receive_plain(&burst);
    add_received(&outcome, &burst, &got);
    free_received(&got);
    free_stream(&burst);
  }

  printf("A fade in %d-bit symbols at %.0f dB: %.4f zero\n", bits_per_symbol, snr_db,
         (double)outcome.zeros / outcome.bits);
  EXPECT(outcome.garbled == 0 && outcome.zeros < 0.005 * outcome.bits);
}

int main(void) {
  for (int width = 1; width <= 2; width++) {
    for (int snr_db = 6; snr_db <= 10; snr_db += 4) {
      test_one_burst_with_a_fade(width, snr_db);
      test_two_bursts(width, snr_db);
    }
  }

  test_three_bursts(1);
  test_three_bursts(2);
}
