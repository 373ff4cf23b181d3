#!/bin/sh
# Builds the library, and runs the C tests of troubled recordings. It runs in the package's folder.
set -e

stet build --lib c burst.stet -o dist/troubles
cc -O2 -Wall -Wextra -Werror -Idist/troubles hosts/c/troubles.c dist/troubles/libburst.a -pthread \
  -lm -o dist/troubles/tests

# The parts run side by side, and all of them end before the script does.
jobs=
for part in 1 2 3 4; do
  dist/troubles/tests $part &
  jobs="$jobs $!"
done

status=0
for job in $jobs; do wait "$job" || status=1; done
exit $status
