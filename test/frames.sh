#!/bin/sh
# Runs the C tests of frames. An argument multiplies their runs.
exec sh hosts/c/tests/run.sh \
  "frames cases $1" "frames mishaps $1" "frames drops $1" known_pattern threads
