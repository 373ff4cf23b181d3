// Sends a stream of frames through the library, and says what became of each frame.
#pragma once
#include "outcome.h"

typedef struct {
  Pass pass;
  long frames, frame_length, pattern_size;
  uint8_t pattern[64], *bits;
  bool known_pattern;
  burst_SampleSlice samples;
} Stream;

// The station's frames, at 10 dB. A test may change the pass or the bits, and then calls `transmit`.
static inline Stream new_stream(int bits_per_symbol, long frames, long frame_length) {
  Stream stream = {.pass = station_pass(bits_per_symbol, 10), .frames = frames, .frame_length = frame_length};
  stream.pattern_size = PATTERN_SYMBOLS * bits_per_symbol;
  set_pattern(stream.pattern, bits_per_symbol);
  stream.bits = random_bits(frames * frame_length);
  for (long frame = 0; frame < frames; frame++) {
    memcpy(stream.bits + frame * frame_length, stream.pattern, stream.pattern_size);
  }
  return stream;
}

// Twelve frames of the station's own length.
static inline Stream twelve_frames(int bits_per_symbol) {
  return new_stream(bits_per_symbol, 12, bits_per_symbol == 1 ? BPSK_FRAME : QPSK_FRAME);
}

// Frames with an exact clock, and a shift within 2,900 Hz.
static inline Stream exact_stream(int bits_per_symbol, double snr_db, long frames, long frame_length) {
  Stream stream = new_stream(bits_per_symbol, frames, frame_length);
  stream.pass.snr_db = snr_db;
  make_exact(&stream.pass);
  return stream;
}

// The same for one copy of the pattern, and then `symbols` more.
static inline Stream exact_burst(int bits_per_symbol, double snr_db, long symbols) {
  return exact_stream(bits_per_symbol, snr_db, 1, (PATTERN_SYMBOLS + symbols) * bits_per_symbol);
}

static inline void transmit(Stream *stream) {
  stream->samples = record(&stream->pass, stream->bits, stream->frames * stream->frame_length);
}

static inline void free_stream(Stream *stream) {
  free(stream->bits);
  free((void *)stream->samples.data);
}

// Returns the sample at which a frame begins, before any are dropped. It may be a fraction of a frame.
static inline double start_of(const Stream *stream, double frame) {
  const Pass *pass = &stream->pass;
  double symbol = frame * stream->frame_length / pass->bits_per_symbol;
  return (pass->delay + symbol / (1 + pass->clock_error)) * pass->samples_per_symbol;
}

static inline void drop_samples(Stream *stream, size_t at, size_t count) {
  burst_Sample *data = (burst_Sample *)stream->samples.data;
  stream->samples.size -= count;
  memmove(data + at, data + at + count, (stream->samples.size - at) * sizeof *data);
}

// The frequency is in turns for each symbol.
static inline void turn_samples(Stream *stream, size_t from, double turns, double frequency) {
  burst_Sample *data = (burst_Sample *)stream->samples.data;
  for (size_t at = from; at < stream->samples.size; at++) {
    double angle = 2 * M_PI * (turns + frequency * (at - from) / stream->pass.samples_per_symbol);
    double re = cos(angle), im = sin(angle);
    data[at] = (burst_Sample){data[at].re * re - data[at].im * im, data[at].re * im + data[at].im * re};
  }
}

// A capacity of 0 is enough for all the bits.
static inline Received receive_with(const Stream *stream, long frame_length, double threshold, long capacity) {
  if (!capacity) capacity = 2 * stream->frames * stream->frame_length + 1000;
  burst_Settings settings = settings_for(&stream->pass, threshold);
  settings.frame_length = frame_length;
  settings.known_pattern = stream->known_pattern;
  return call_library(stream->samples, &settings, stream->pattern, stream->pattern_size, capacity);
}

static inline Received receive_frames(const Stream *stream) {
  return receive_with(stream, stream->frame_length, THRESHOLD, 0);
}

static inline Received receive_plain(const Stream *stream) { return receive_with(stream, 0, THRESHOLD, 0); }

// Counts all the bits after the opening.
static inline void add_received(Outcome *outcome, const Stream *stream, const Received *got) {
  EXPECT(got->is_ok);
  add_bits(outcome, &stream->pass, stream->pattern_size / stream->pass.bits_per_symbol, got->soft,
           stream->bits + stream->pattern_size, stream->frames * stream->frame_length - stream->pattern_size);
}

// Counts the bits of a frame's payload, if it was the frame `opened` that opened the burst.
static inline Outcome payload_of(const Stream *stream, const Received *got, long frame, long opened) {
  Outcome outcome = {0};
  Pass unfaded = {.bits_per_symbol = stream->pass.bits_per_symbol};
  add_bits(&outcome, &unfaded, 0, got->soft + (frame - opened) * stream->frame_length,
           stream->bits + frame * stream->frame_length + stream->pattern_size,
           stream->frame_length - stream->pattern_size);
  return outcome;
}

// Tells whether the frames from `first` to `last` are whole. Noise gets 2.3% of bits wrong at 6 dB.
static inline bool are_whole(const Stream *stream, const Received *got, long first, long last, long opened) {
  if (!got->is_ok || opened > first) return false;
  for (long frame = first; frame <= last; frame++) {
    Outcome outcome = payload_of(stream, got, frame, opened);
    if (outcome.garbled || outcome.zeros >= 0.01 * outcome.bits || outcome.errors > 0.035 * outcome.bits) return false;
  }
  return true;
}

static inline bool is_gap(const Received *got, long start, long end) {
  for (long bit = start; bit < end; bit++) if (got->soft[bit]) return false;
  for (size_t at = 0; at < got->report.gaps.size; at++) {
    if (got->report.gaps.data[at].start <= start && end <= got->report.gaps.data[at].end) return true;
  }
  return false;
}

static inline bool is_payload_zero(const Stream *stream, const Received *got, long frame) {
  return is_gap(got, frame * stream->frame_length, (frame + 1) * stream->frame_length - stream->pattern_size);
}
