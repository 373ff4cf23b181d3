#!/bin/sh
# Runs the C tests of one burst.
exec sh hosts/c/tests/run.sh one_burst "clock bpsk" "clock qpsk"
