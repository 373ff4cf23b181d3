#!/bin/sh
# Runs the C tests of what else a station's recording may hold.
exec sh hosts/c/tests/run.sh another_burst echoes wide_search pulses
