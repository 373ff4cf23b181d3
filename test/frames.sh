#!/bin/sh
# Builds the library, and runs the C tests of frames. An argument multiplies their runs. It runs in
# the package's folder.
set -e

stet build --lib c burst.stet -o dist/frames
cc -O2 -Wall -Wextra -Werror -Idist/frames hosts/c/frames.c dist/frames/libburst.a -pthread -lm \
  -o dist/frames/tests
cc -O2 -Wall -Wextra -Werror -Idist/frames hosts/c/known.c dist/frames/libburst.a -pthread -lm \
  -o dist/frames/known

# The parts run side by side, and all of them end before the script does.
dist/frames/known &
jobs=$!
for part in 1 2 3; do
  dist/frames/tests $part "${1:-1}" &
  jobs="$jobs $!"
done

status=0
for job in $jobs; do wait "$job" || status=1; done
exit $status
