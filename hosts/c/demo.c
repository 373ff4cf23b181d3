// Sends a forecast through a noisy channel with a fade in it, and receives it with the library.
#include <stdio.h>
#include <string.h>
#include "burst.h"
#include "satellite.h"

// The first 8 bytes are the opening pattern.
static const char sent[] =
    "\xfc\xa2\xb6\x3d\xb0\x0d\x97\x94"
    "Low of 984 hPa moving east. Gales in the north, and rain by dusk. Fair on Sunday.";

enum { PATTERN_BITS = 64, SENT_BITS = 8 * (sizeof sent - 1) };

static void print_text(const int8_t *soft, int64_t bit_count) {
  for (int64_t start = 0; start + 8 <= bit_count; start += 8) {
    int letter = 0;
    for (int bit = 0; bit < 8; bit++) letter = letter << 1 | (soft[start + bit] > 0);
    putchar(memchr(soft + start, 0, 8) ? '_' : letter);
  }
  putchar('\n');
}

int main(void) {
  uint8_t bits[SENT_BITS];
  for (int bit = 0; bit < SENT_BITS; bit++) bits[bit] = (uint8_t)sent[bit / 8] >> (7 - bit % 8) & 1;

  Pass pass = {
    .bits_per_symbol = 2, .samples_per_symbol = 250000.0 / 72000, .rolloff = 0.5,
    .delay = 300.4, .tail = 0.5, .phase = 0.37, .frequency = 2100.0 / 72000,
    .clock_error = 80e-6, .snr_db = 13, .fade_start = 144, .fade_end = 216,
  };
  burst_SampleSlice samples = record(&pass, bits, SENT_BITS);

  // From here on, this is what a station's receiver does.
  burst_Settings settings = {
    .sample_rate = 250000,
    .symbol_rate = 72000,
    .modulation = burst_Modulation_qpsk,
    .rolloff = 0.5,
    .max_shift = 4000,
    .threshold = 0.75,
  };
  int8_t soft[1024];
  burst_ReportOrProblem result = burst_demodulate(
      samples, &settings, (burst_Bytes){bits, PATTERN_BITS}, (burst_MutableI8Slice){soft, sizeof soft});
  free((void *)samples.data);

  if (result.kind == burst_ReportOrProblem_failed) {
    burst_Str why = burst_describe(result.failed);
    fprintf(stderr, "No bits: %.*s\n", (int)why.size, why.data);
    return 1;
  }

  burst_Report *report = &result.ok;
  printf("Pattern at sample %.0f, shifted by %.0f Hz, with a score of %.2f\n",
         report->opening.start, report->opening.shift, report->opening.score);
  for (size_t index = 0; index < report->gaps.size; index++) {
    burst_Gap gap = report->gaps.data[index];
    printf("No lock from bit %lld up to bit %lld\n", (long long)gap.start, (long long)gap.end);
  }

  print_text(soft, report->bit_count);
  burst_drop_Report(report);
}
