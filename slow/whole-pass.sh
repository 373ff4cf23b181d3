#!/bin/sh
# Runs the C tests at full length, with a pass of 15 minutes. It takes a few minutes and 1.5 GB.
# Run it in the package's folder.
set -e

sh test/one-burst.sh
sh hosts/c/tests/run.sh "one_burst 30"
sh test/frames.sh 3
sh hosts/c/tests/run.sh "frames speed"
