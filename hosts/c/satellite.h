// A simulated satellite and channel, for the demo and the tests. It uses nothing of the library's
// but the type of a sample.
#pragma once
#include <math.h>
#include <stdlib.h>
#include "burst.h"

// Times are in symbols, and angles in turns.
typedef struct {
  int bits_per_symbol;
  double samples_per_symbol, rolloff;
  double delay;  // From the first sample to the centre of the first symbol.
  double tail;   // From the centre of the last symbol to the end of the recording.
  double phase, frequency, drift;
  double jitter;       // The size of the random step that the phase takes in each symbol.
  double clock_error;  // Positive if the satellite's clock is fast.
  double snr_db;       // Es/N0
  double q_delay;      // How far Q lags behind I. It's a half for offset QPSK.
  long fade_start, fade_end;  // The signal is gone for these symbols.
  bool has_agc;               // If so, the noise rises in a fade to keep the power steady.
  double swell_db, swell_period;  // The signal's strength swings by this much to each side.
  double swell_phase;             // It's strongest at the first symbol if this is 0.
  double rise_db, rise_time;      // It starts this much weaker, and takes this long to rise.
  double echo, echo_period;       // A reflection of this amplitude turns once in this time.
} Pass;

static uint64_t random_state = 1;

// Returns a number that's over 0 and under 1, by SplitMix64.
static inline double uniform(void) {
  uint64_t mixed = random_state += 0x9e3779b97f4a7c15;
  mixed = (mixed ^ (mixed >> 30)) * 0xbf58476d1ce4e5b9;
  mixed = (mixed ^ (mixed >> 27)) * 0x94d049bb133111eb;
  return ((double)((mixed ^ (mixed >> 31)) >> 12) + 0.5) / 0x1p52;
}

static inline double between(double low, double high) { return low + (high - low) * uniform(); }

static inline double normal(void) {
  double radius = sqrt(-2 * log(uniform()));
  return radius * cos(2 * M_PI * uniform());
}

static inline void *allocate(size_t count, size_t size) {
  void *memory = calloc(count + 1, size);
  if (!memory) abort();
  return memory;
}

enum { PULSE_REACH = 12, PULSE_STEPS = 64 };

// Tabulates a root-raised-cosine pulse from its spectrum.
static inline void make_pulse(double rolloff, double *pulse) {
  enum { SLICES = 100 };
  double width = (1 + rolloff) / 2 / SLICES;
  for (int step = 0; step < PULSE_REACH * PULSE_STEPS + 2; step++) {
    pulse[step] = 0;
    for (int slice = 0; slice < SLICES; slice++) {
      double frequency = (slice + 0.5) * width, past_flat = frequency - (1 - rolloff) / 2;
      double gain = past_flat <= 0 ? 1 : cos(M_PI / 2 * past_flat / rolloff);
      pulse[step] += 2 * width * gain * cos(2 * M_PI * frequency * step / PULSE_STEPS);
    }
  }
}

// Returns what a station would record while `bits` were sent. The caller frees its data.
static inline burst_SampleSlice record(const Pass *pass, const uint8_t *bits, long bit_count) {
  static double pulse[PULSE_REACH * PULSE_STEPS + 2], pulse_rolloff;
  if (pulse_rolloff != pass->rolloff) make_pulse(pulse_rolloff = pass->rolloff, pulse);

  int width = pass->bits_per_symbol;
  long symbols = bit_count / width;
  double duration = pass->delay + (symbols - 1) / (1 + pass->clock_error) + pass->tail;
  size_t count = (size_t)(duration * pass->samples_per_symbol) + 1;
  burst_Sample *samples = allocate(count, sizeof *samples);
  double snr = pow(10, pass->snr_db / 10), walk = 0;

  for (size_t index = 0; index < count; index++) {
    double time = index / pass->samples_per_symbol - pass->delay;
    double place = time * (1 + pass->clock_error), parts[2] = {0, 0};
    for (int part = 0; part < width; part++) {
      double centre = place - part * pass->q_delay;
      long nearest = (long)floor(centre);
      for (long sent = nearest - PULSE_REACH + 1; sent <= nearest + PULSE_REACH; sent++) {
        if (sent < 0 || sent >= symbols || (sent >= pass->fade_start && sent < pass->fade_end)) continue;
        double distance = fabs(centre - sent) * PULSE_STEPS;
        int step = (int)distance;
        double height = pulse[step] + (pulse[step + 1] - pulse[step]) * (distance - step);
        parts[part] += (2 * bits[sent * width + part] - 1) * height;
      }
    }

    if (pass->jitter) walk += pass->jitter / sqrt(pass->samples_per_symbol) * normal();
    double angle = 2 * M_PI * (pass->phase + pass->frequency * time + pass->drift * time * time / 2 + walk);
    double gain = 1 / sqrt(width);
    if (pass->swell_db) {
      gain *= pow(10, pass->swell_db / 20 * cos(2 * M_PI * (time / pass->swell_period + pass->swell_phase)));
    }
    if (pass->rise_db) gain *= pow(10, pass->rise_db / 20 * fmin(time / pass->rise_time - 1, 0));
    if (pass->echo) {
      double turn = 2 * M_PI * time / pass->echo_period;
      double re = 1 + pass->echo * cos(turn), im = pass->echo * sin(turn);
      gain *= hypot(re, im) / (1 + pass->echo), angle += atan2(im, re);
    }
    bool is_faded = place >= pass->fade_start - 0.5 && place < pass->fade_end - 0.5;
    double noise = sqrt(pass->samples_per_symbol / 2 * (1 / snr + (is_faded && pass->has_agc)));
    samples[index].re = gain * (parts[0] * cos(angle) - parts[1] * sin(angle)) + noise * normal();
    samples[index].im = gain * (parts[0] * sin(angle) + parts[1] * cos(angle)) + noise * normal();
  }

  return (burst_SampleSlice){samples, count};
}
