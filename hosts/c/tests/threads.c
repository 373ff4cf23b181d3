// Tests that calls on several threads at once don't disturb each other.
#include <pthread.h>
#include "stream.h"

enum { THREADS = 8 };

typedef struct {
  Stream stream;
  long frame_length;
  Received got;
} Job;

static pthread_barrier_t all_ready;

static Received receive_job(const Job *job) { return receive_with(&job->stream, job->frame_length, THRESHOLD, 0); }

static void *run_job(void *argument) {
  Job *job = argument;
  pthread_barrier_wait(&all_ready);
  job->got = receive_job(job);
  return NULL;
}

int main(void) {
  Job jobs[THREADS];
  for (int at = 0; at < THREADS; at++) {
    Stream stream = exact_stream(1 + at % 2, 10, 24, 4096);
    stream.pass.fade_start = 20000, stream.pass.fade_end = 21000;
    transmit(&stream);
    jobs[at] = (Job){.stream = stream, .frame_length = at < THREADS / 2 ? stream.frame_length : 0};
  }

  // These are the process's first calls, so they would also race on anything that's set up only once.
  pthread_t threads[THREADS];
  EXPECT(!pthread_barrier_init(&all_ready, NULL, THREADS));
  for (int at = 0; at < THREADS; at++) EXPECT(!pthread_create(&threads[at], NULL, run_job, &jobs[at]));
  for (int at = 0; at < THREADS; at++) EXPECT(!pthread_join(threads[at], NULL));

  for (int at = 0; at < THREADS; at++) {
    Received alone = receive_job(&jobs[at]);
    EXPECT(alone.is_ok && jobs[at].got.is_ok && alone.report.gaps.size > 0);
    expect_same_reports(&alone.report, &jobs[at].got.report);
    EXPECT(have_same_bits(&alone, &jobs[at].got));
    free_received(&alone), free_received(&jobs[at].got);
    free_stream(&jobs[at].stream);
  }
}
