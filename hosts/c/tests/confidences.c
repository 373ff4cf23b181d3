// Tests that a confidence says how likely its bit is to be wrong.
#include "stream.h"

// A confidence of 8n means odds of e^n to 1. So 26.9% of the bits at 8 should be wrong, 11.9% at 16 and 1.8% at 32.
static const struct { int size; double least, most; } shares[] = {
  {8, 0.25, 0.29}, {16, 0.105, 0.135}, {32, 0.014, 0.024},
};

static void test_confidences(int bits_per_symbol, double snr_db) {
  long bits[128] = {0}, wrong[128] = {0};
  for (int run = 0; run < 200; run++) {
    // Both modulations open with the 64 bits of the QPSK pattern.
    long count = 10000 * bits_per_symbol;
    Stream burst = exact_stream(bits_per_symbol, snr_db, 1, 64 + count);
    burst.pattern_size = 64;
    set_pattern(burst.pattern, 2), set_pattern(burst.bits, 2);
    transmit(&burst);

    Received got = receive_with(&burst, 0, LONG_THRESHOLD, 0);
    EXPECT(got.is_ok);
    for (long bit = 0; bit < count; bit++) {
      int size = abs(got.soft[bit]);
      bits[size]++;
      wrong[size] += (got.soft[bit] > 0) != burst.bits[64 + bit];
    }
    free_received(&got);
    free_stream(&burst);
  }

  for (int at = 0; at < 3; at++) {
    int size = shares[at].size;
    double share = (double)wrong[size] / bits[size];
    printf("%d-bit symbols at %.0f dB: %.4f of the %ld bits at %d are wrong\n", bits_per_symbol, snr_db, share,
           bits[size], size);
    EXPECT(shares[at].least <= share && share <= shares[at].most);
  }
}

int main(void) {
  test_confidences(1, 2);
  test_confidences(2, 5);
}
