// Tests of passes whose pattern comes again in every frame, at the station's own sizes.
#include "stream.h"

static void test_clean_stream(void) {
  Stream stream = twelve_frames(2);
  transmit(&stream);
  Received got = receive_frames(&stream), plain = receive_plain(&stream);
  EXPECT(are_whole(&stream, &got, 0, 11, 0) && got.report.copies.size == 12);
  for (long frame = 0; frame < 12; frame++) {
    burst_PatternCopy copy = got.report.copies.data[frame];
    EXPECT(copy.payload_bit == frame * QPSK_FRAME);
    EXPECT(fabs(copy.start - start_of(&stream, frame)) < stream.pass.samples_per_symbol / 2);
  }

  EXPECT(got.report.copies.data[0].start == got.report.opening.start);
  EXPECT(have_same_bits(&got, &plain) && plain.report.copies.size == 0);
  for (long extra = 0; extra < 2; extra++) {
    Received few = receive_with(&stream, QPSK_FRAME, THRESHOLD, 2 * QPSK_FRAME + extra);
    EXPECT(!memcmp(few.soft, got.soft, 2 * QPSK_FRAME + extra) && (long)few.report.copies.size == 2 + extra);
    free_received(&few);
  }

  Received wrong = receive_with(&stream, 16000, THRESHOLD, 0), shortest = receive_with(&stream, 128, THRESHOLD, 0);
  EXPECT(have_same_bits(&wrong, &plain) && wrong.report.copies.size == 1 && shortest.is_ok);
  free_received(&wrong), free_received(&shortest), free_received(&plain), free_received(&got);
  free_stream(&stream);
}

static void test_rising_pass(int runs) {
  int whole[3] = {0};
  for (int run = 0; run < runs; run++) {
    Stream stream = new_stream(2, 60, QPSK_FRAME);
    stream.pass.snr_db = 12, stream.pass.rise_db = 15, stream.pass.rise_time = 15 * 30000;
    transmit(&stream);
    for (int at = 0; at < 3; at++) {
      Received got = receive_with(&stream, QPSK_FRAME, THRESHOLD + 0.05 * at, 0);
      double first = start_of(&stream, 0);
      long opened = lround((got.report.opening.start - first) / (start_of(&stream, 1) - first));
      whole[at] += are_whole(&stream, &got, 33, 59, opened);
      free_received(&got);
    }
    free_stream(&stream);
  }

  printf("Rising passes: %d, %d and %d of %d whole\n", whole[0], whole[1], whole[2], runs);
  for (int at = 0; at < 3; at++) EXPECT(20 * whole[at] >= 19 * runs);
}

// Every other run has a Doppler shift that moves by 3 kHz in the null.
static void test_long_null(int run) {
  Stream stream = new_stream(2, 60, QPSK_FRAME);
  stream.pass.fade_start = 144000, stream.pass.fade_end = 360000;
  if (run % 2) stream.pass.frequency = 0.05, stream.pass.drift = -2e-7;
  transmit(&stream);
  Received got = receive_frames(&stream);
  EXPECT(are_whole(&stream, &got, 0, 16, 0) && are_whole(&stream, &got, 44, 59, 0));
  EXPECT(is_gap(&got, 18 * QPSK_FRAME, 43 * QPSK_FRAME - 64));
  EXPECT(got.report.copies.size == 34 && got.report.copies.data[18].payload_bit == 720896);
  free_received(&got);
  free_stream(&stream);
}

// Half the bits of a stretch that's out of place are wrong, so this sees one of about 100.
static bool has_wrong_stretch(const Stream *stream, const Received *got, long frame) {
  const int8_t *soft = got->soft + frame * stream->frame_length;
  const uint8_t *sent = stream->bits + frame * stream->frame_length + stream->pattern_size;
  long wrong = 0;
  for (long bit = 0; bit < stream->frame_length - stream->pattern_size; bit++) {
    wrong += soft[bit] && (soft[bit] > 0) != sent[bit];
    if (bit >= 200) wrong -= soft[bit - 200] && (soft[bit - 200] > 0) != sent[bit - 200];
    if (wrong > 45) return true;
  }
  return false;
}

// Tells whether frame 4 alone paid for what happened in it. If the bits that are followed without
// frames are wrong up to the next copy, and run into it, that has to be with all its payload.
static bool only_frame_4_suffers(const Stream *stream, long dropped, int *emptied) {
  Received got = receive_frames(stream), plain = receive_plain(stream);
  long lost = lround(dropped / stream->pass.samples_per_symbol) * stream->pass.bits_per_symbol;
  bool is_empty = is_payload_zero(stream, &got, 4);
  *emptied += is_empty;
  if (plain.soft[5 * stream->frame_length - lost - 16] && has_wrong_stretch(stream, &plain, 6)) EXPECT(is_empty);

  bool is_good = are_whole(stream, &got, 0, 3, 0) && are_whole(stream, &got, 5, 11, 0);
  is_good &= !has_wrong_stretch(stream, &got, 4);
  free_received(&got), free_received(&plain);
  return is_good;
}

// A count of 0 drops from 1 to 1,000 samples.
static void test_dropped_samples(int bits_per_symbol, long count, int runs) {
  int good = 0, emptied = 0;
  for (int run = 0; run < runs; run++) {
    Stream stream = twelve_frames(bits_per_symbol);
    transmit(&stream);
    long dropped = count ? count : (long)between(1, 1001);
    drop_samples(&stream, between(start_of(&stream, 4.25), start_of(&stream, 4.75) - dropped), dropped);
    good += only_frame_4_suffers(&stream, dropped, &emptied);
    free_stream(&stream);
  }

  printf("%d-bit symbols, %s dropped: %d of %d good, %d emptied\n", bits_per_symbol, count ? "a few" : "any",
         good, runs, emptied);
  EXPECT(100 * good >= 98 * runs);
}

static void test_phase_jump(int bits_per_symbol) {
  Stream stream = twelve_frames(bits_per_symbol);
  transmit(&stream);
  turn_samples(&stream, start_of(&stream, 4.5), 0.5 / bits_per_symbol, 0);
  int emptied = 0;
  EXPECT(only_frame_4_suffers(&stream, 0, &emptied));
  free_stream(&stream);
}

static void test_misleading_copies(void) {
  Stream stream = twelve_frames(2);
  long frames[] = {2, 5, 9};
  for (int at = 0; at < 3; at++) {
    memcpy(stream.bits + frames[at] * QPSK_FRAME + 2 * (long)between(32, QPSK_FRAME / 2 - 32), stream.pattern, 64);
  }
  for (long bit = 0; bit < 64; bit++) stream.bits[7 * QPSK_FRAME + bit] = uniform() < 0.5;
  transmit(&stream);
  Received got = receive_frames(&stream);
  EXPECT(are_whole(&stream, &got, 0, 11, 0) && got.report.copies.size == 11);
  for (int at = 0; at < 11; at++) EXPECT(got.report.copies.data[at].payload_bit != 114688);
  free_received(&got);
  free_stream(&stream);
}

static void test_false_opening(void) {
  Stream stream = twelve_frames(2);
  memcpy(stream.bits + QPSK_FRAME - 3000, stream.pattern, 64);
  transmit(&stream);
  size_t missed = start_of(&stream, between(0.01, 0.8));
  drop_samples(&stream, 0, missed);
  Received got = receive_frames(&stream);
  EXPECT(fabs(got.report.opening.start + missed - start_of(&stream, 1 - 3000.0 / QPSK_FRAME)) < 2);
  EXPECT(are_whole(&stream, &got, 1, 11, 0) && is_gap(&got, 0, 16320));
  EXPECT(got.report.copies.data[1].payload_bit == QPSK_FRAME);
  free_received(&got);
  free_stream(&stream);
}

// Something happens anywhere in frame 2, and often in or near its copy. That may cost bits in the
// frames that it touches, but no others.
static void test_any_mishap(int runs) {
  int lost = 0, garbled = 0;
  for (int run = 0; run < runs; run++) {
    int bits_per_symbol = 1 + run % 2;
    Stream stream = new_stream(bits_per_symbol, 7, BPSK_FRAME * bits_per_symbol);
    stream.pass.snr_db = between(9, 20);
    double frame = 2 + (uniform() < 0.5 ? between(-0.03, 0.05) : uniform());
    if (uniform() < 0.3) {
      stream.pass.fade_start = (long)(frame * BPSK_FRAME);
      stream.pass.fade_end = stream.pass.fade_start + (long)pow(1000, uniform());
    }

    transmit(&stream);
    size_t at = start_of(&stream, frame);
    if (uniform() < 0.4) turn_samples(&stream, at, uniform(), 0);
    if (uniform() < 0.3) turn_samples(&stream, at, 0, between(-0.05, 0.05) - stream.pass.frequency);
    if (uniform() < 0.5) drop_samples(&stream, at, (size_t)pow(3000, uniform()));

    Received got = receive_frames(&stream);
    bool is_lost = !are_whole(&stream, &got, 0, frame > 2.05, 0) || !are_whole(&stream, &got, frame < 2.5 ? 3 : 4, 6, 0);
    bool is_garbled = false;
    for (long each = 0; each < 7; each++) is_garbled |= has_wrong_stretch(&stream, &got, each);
    lost += is_lost, garbled += is_garbled;
    free_received(&got);
    free_stream(&stream);
  }

  printf("Any mishap: %d of %d lost another frame, and %d had a wrong stretch\n", lost, runs, garbled);
  EXPECT(lost + garbled <= runs / 500);
}

// Short patterns, thresholds that let noise in and wrecked samples mustn't break the report's rules,
// or make more bits than the buffer that README.md asks for.
static void test_odd_input(int runs) {
  for (int run = 0; run < runs; run++) {
    int width = 1 + run % 2;
    Stream stream = new_stream(width, (long)between(1, 12), width * (long)(64 * pow(8, uniform())));
    stream.pattern_size = width * (long)between(4, 33);
    stream.pass.snr_db = between(-5, 40);
    stream.pass.clock_error = 0.02 * pow(between(-1, 1), 5);
    stream.pass.delay /= 10;
    transmit(&stream);
    burst_Sample *data = (burst_Sample *)stream.samples.data;
    for (int damage = 0; damage < run % 4; damage++) {
      size_t start = uniform() * stream.samples.size, length = pow(stream.samples.size - start, uniform());
      float gain = uniform() < 0.3 ? 0 : pow(10, between(-40, 11));
      if (uniform() < 0.5) drop_samples(&stream, start, length);
      else for (size_t at = start; at < start + length; at++) data[at].re *= gain, data[at].im *= gain;
    }

    long frame_length = run % 3 ? stream.frame_length : 2 * stream.pattern_size + width * (long)between(0, 9);
    long recorded = stream.samples.size / stream.pass.samples_per_symbol * width;
    Received got = receive_with(&stream, frame_length, pow(uniform(), run % 7 ? 0.3 : 10), 2.1 * recorded + frame_length);
    EXPECT(!got.is_ok || got.report.bits_left_out == 0);
    free_received(&got);
    free_stream(&stream);
  }
}

static double seconds_in_lock(const Stream *stream, long frame_length, double threshold) {
  Received got = receive_with(stream, frame_length, threshold, 0);

  // Lock has to hold, though the recording's very last symbol may be in doubt.
  EXPECT(got.is_ok && (!got.report.gaps.size || got.report.gaps.data[0].start >= got.report.bit_count - 2));
  free_received(&got);
  return got.seconds;
}

// A pass that keeps its lock may take a quarter longer, even if its copies are weak or out of place.
static void test_speed(int bits_per_symbol, long sent_length, long frame_length, double snr_db, double threshold) {
  Stream stream = new_stream(bits_per_symbol, 2000000 * bits_per_symbol / sent_length, sent_length);
  stream.pass.snr_db = snr_db;
  transmit(&stream);

  // The two take turns, as the machine's speed varies.
  double framed = INFINITY, plain = INFINITY;
  for (int call = 0; call < 9; call++) {
    framed = fmin(framed, seconds_in_lock(&stream, frame_length, threshold));
    plain = fmin(plain, seconds_in_lock(&stream, 0, threshold));
  }

  double ratio = framed / plain;
  printf("Frames of %ld bits, given as %ld, at %.0f dB take %.2f times as long\n", sent_length, frame_length, snr_db, ratio);
  EXPECT(ratio <= 1.25);
  free_stream(&stream);
}

// A pass of 15 minutes that drops samples in every 100th frame, and is gone for a minute.
static void test_whole_pass(void) {
  Stream stream = new_stream(2, 7910, QPSK_FRAME);
  stream.pass.samples_per_symbol = 2;
  stream.pass.frequency = 3500.0 / SYMBOL_RATE;
  stream.pass.drift = -2 * stream.pass.frequency / (7910 * QPSK_FRAME / 2);
  stream.pass.fade_start = 4000 * QPSK_FRAME / 2, stream.pass.fade_end = 4527 * QPSK_FRAME / 2;
  transmit(&stream);
  for (long frame = 7850; frame > 0; frame -= 100) drop_samples(&stream, start_of(&stream, frame + 0.5), between(1, 200));

  Received got = receive_frames(&stream);
  long whole = 0;
  for (long frame = 0; frame < 7910; frame++) {
    bool is_whole = are_whole(&stream, &got, frame, frame, 0);
    EXPECT(is_whole || frame % 100 == 50 || (4000 <= frame && frame <= 4527));
    whole += is_whole;
  }

  printf("A whole pass took %.1f s, and %ld frames were whole\n", got.seconds, whole);
  free_received(&got);
  free_stream(&stream);
}

static void run_mishaps(int scale) {
  test_rising_pass(20 * scale);
  test_any_mishap(500 * scale);
}

static void run_drops(int scale) {
  random_state = 2;
  for (int width = 1; width <= 2; width++) {
    test_dropped_samples(width, 7, 100 * scale);
    test_dropped_samples(width, 0, 100 * scale);
  }
}

static void run_cases(int scale) {
  random_state = 3;
  test_odd_input(1000 * scale);
  for (int run = 0; run < 20 * scale; run++) {
    test_clean_stream();
    if (run % 5 == 0) test_long_null(run);
    test_phase_jump(1);
    test_phase_jump(2);
    test_misleading_copies();
    test_false_opening();
  }
}

// This is slow, and needs a quiet machine.
static void run_speed(void) {
  random_state = 4;
  test_speed(2, QPSK_FRAME, QPSK_FRAME, 10, THRESHOLD);
  test_speed(1, BPSK_FRAME, BPSK_FRAME, 10, THRESHOLD);
  test_speed(2, 256, 256, 10, THRESHOLD);
  test_speed(2, QPSK_FRAME, QPSK_FRAME, 6, 0.92);
  test_speed(2, QPSK_FRAME, 16000, 10, THRESHOLD);
  test_whole_pass();
}

// The first argument names a part, so that they can run side by side. A second multiplies its runs.
int main(int argc, char **argv) {
  EXPECT(argc >= 2);
  int scale = argc > 2 ? atoi(argv[2]) : 1;
  if (!strcmp(argv[1], "mishaps")) run_mishaps(scale);
  else if (!strcmp(argv[1], "drops")) run_drops(scale);
  else if (!strcmp(argv[1], "cases")) run_cases(scale);
  else if (!strcmp(argv[1], "speed")) run_speed();
  else EXPECT(!"a part with that name");
}
