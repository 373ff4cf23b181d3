// Tests that frames catch the bits that an echo inverts.
#include "stream.h"

// The echo nearly cancels the signal in frame 2, and turns its phase by almost half a turn there.
static bool survives_an_echo(void) {
  Stream stream = exact_stream(2, 10, 6, QPSK_FRAME);
  stream.pass.echo = 0.97, stream.pass.echo_period = 40000;
  transmit(&stream);

  Received got = receive_frames(&stream);
  bool is_good = got.is_ok;
  for (long frame = 0; frame < 6; frame++) {
    Outcome payload = payload_of(&stream, &got, frame, 0);
    double zero = (double)payload.zeros / payload.bits, wrong = (double)payload.errors / payload.bits;
    is_good &= wrong <= 0.05;
    if (frame == 2) is_good &= zero > 0.99;
    if (frame == 0 || frame >= 4) is_good &= zero < 0.01 && wrong < 0.01;
  }

  free_received(&got);
  free_stream(&stream);
  return is_good;
}

int main(void) {
  int good = 0;
  for (int run = 0; run < 100; run++) good += survives_an_echo();
  printf("An echo, with frames: %d of 100 good\n", good);
  EXPECT(good >= 99);
}
