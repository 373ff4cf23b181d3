// Tests of the known pattern, at the station's own sizes.
#include "stream.h"

// What came back with the setting on. The last two count the pattern's places that were written.
typedef struct {
  Received got;
  long known, zeros;
} Known;

// Receives the same samples with the setting off and on. The reports have to be the same, and so do
// the bits, but for those with lock in the pattern's places.
static Known receive_known(Stream stream, long frame_length, long capacity) {
  Received plain = receive_with(&stream, frame_length, THRESHOLD, capacity);
  stream.known_pattern = true;
  Known result = {.got = receive_with(&stream, frame_length, THRESHOLD, capacity)};
  EXPECT(plain.is_ok && result.got.is_ok);
  expect_same_reports(&plain.report, &result.got.report);

  for (long bit = 0; bit < plain.report.bit_count; bit++) {
    bool is_place = frame_length && (bit + stream.pattern_size) % frame_length < stream.pattern_size;
    int expected = plain.soft[bit];
    if (is_place && expected) expected = stream.pattern[(bit + stream.pattern_size) % frame_length] ? 127 : -127;
    EXPECT(result.got.soft[bit] == expected);
    result.known += is_place && expected, result.zeros += is_place && !expected;
  }

  free_received(&plain);
  return result;
}

static void test_noisy_stream(void) {
  Stream stream = twelve_frames(2);
  stream.pass.snr_db = 6;
  transmit(&stream);
  Known all = receive_known(stream, QPSK_FRAME, 0);
  EXPECT(all.got.report.bit_count == 196544 && all.got.report.copies.size == 12 && all.known == 11 * 64);
  EXPECT(!memcmp(all.got.soft + 16320, (int8_t[]){127, 127, 127, 127, 127, 127, -127, -127}, 8));
  free_received(&all.got);
  free_stream(&stream);
}

static void test_bpsk(void) {
  Stream stream = twelve_frames(1);
  transmit(&stream);
  Known all = receive_known(stream, BPSK_FRAME, 0);
  EXPECT(all.got.report.bit_count == 24544 && all.known == 11 * 32);
  EXPECT(!memcmp(all.got.soft + 2016, (int8_t[]){-127, -127, -127, 127, 127}, 5));
  free_received(&all.got);
  free_stream(&stream);
}

static void test_misleading_copies(void) {
  Stream stream = twelve_frames(2);
  memcpy(stream.bits + 2 * QPSK_FRAME + 2 * (long)between(32, QPSK_FRAME / 2 - 32), stream.pattern, 64);
  for (long bit = 0; bit < 64; bit++) stream.bits[7 * QPSK_FRAME + bit] = uniform() < 0.5;
  transmit(&stream);
  Known all = receive_known(stream, QPSK_FRAME, 0);
  EXPECT(all.known == 11 * 64 && all.got.report.copies.size == 11);
  for (int at = 0; at < 11; at++) EXPECT(all.got.report.copies.data[at].payload_bit != 114688);
  free_received(&all.got);
  free_stream(&stream);
}

static void test_small_buffer(Stream stream) {
  Known some = receive_known(stream, QPSK_FRAME, 16350), none = receive_known(stream, QPSK_FRAME, 16320);
  EXPECT(some.known == 30 && some.got.report.bits_left_out == 180194 && some.got.report.copies.size == 1);
  EXPECT(none.known == 0);
  free_received(&some.got), free_received(&none.got);
}

static void test_wrong_frame_length(Stream stream) {
  Known all = receive_known(stream, 16000, 0);
  EXPECT(all.known == 12 * 64 && all.got.report.copies.size == 1);
  free_received(&all.got);
}

static void test_no_frames(Stream stream) {
  Known none = receive_known(stream, 0, 0);
  EXPECT(none.known == 0 && none.got.report.bit_count == 196544);
  free_received(&none.got);

  burst_Settings settings = settings_for(&stream.pass, THRESHOLD);
  EXPECT(!settings.known_pattern);
  settings.frame_length = 16383, settings.known_pattern = true;
  int8_t soft[2 * QPSK_FRAME];
  memset(soft, 99, sizeof soft);
  burst_ReportOrProblem result = burst_demodulate(
      stream.samples, &settings, (burst_Bytes){stream.pattern, 64}, (burst_MutableI8Slice){soft, sizeof soft});
  EXPECT(result.kind == burst_ReportOrProblem_failed && result.failed == burst_Problem_bad_frame_length);
  for (size_t bit = 0; bit < sizeof soft; bit++) EXPECT(soft[bit] == 99);
}

// The signal is gone from the middle of frame 3 to the middle of frame 6, and samples are dropped in frame 9.
static void test_lost_bits(void) {
  Stream stream = twelve_frames(2);
  stream.pass.fade_start = 3.5 * QPSK_FRAME / 2, stream.pass.fade_end = 6.5 * QPSK_FRAME / 2;
  transmit(&stream);
  drop_samples(&stream, start_of(&stream, 9.5), between(1, 200));
  Known some = receive_known(stream, QPSK_FRAME, 0);
  EXPECT(is_gap(&some.got, 4 * QPSK_FRAME - 64, 6 * QPSK_FRAME) && some.zeros >= 3 * 64 && some.known >= 6 * 64);
  free_received(&some.got);
  free_stream(&stream);
}

int main(void) {
  for (int run = 0; run < 20; run++) {
    test_noisy_stream();
    test_bpsk();
    test_misleading_copies();
    test_lost_bits();

    Stream stream = twelve_frames(2);
    transmit(&stream);
    test_small_buffer(stream);
    test_wrong_frame_length(stream);
    test_no_frames(stream);
    free_stream(&stream);
  }
}
