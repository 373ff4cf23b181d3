#!/bin/sh
# Builds the library, and runs the C programs against it. It runs in the package's folder.
set -e

stet build --lib c burst.stet -o dist/c
compile() {
  cc -O2 -Wall -Wextra -Werror -Idist/c "hosts/c/$1.c" dist/c/libburst.a -pthread -lm -o "dist/$1"
}

compile demo
dist/demo > dist/demo.txt
grep -Fx 'No lock from bit 224 up to bit 368' dist/demo.txt
grep -Fx 'Low of 984 hPa moving east. __________________, and rain by dusk. Fair on Sunday.' dist/demo.txt

compile tests
compile clock

# These run side by side, and all of them end before the script does.
dist/clock 1 > dist/bpsk.txt &
bpsk=$!
dist/clock 2 > dist/qpsk.txt &
qpsk=$!
status=0
dist/tests || status=1
wait $bpsk || status=1
wait $qpsk || status=1
cat dist/bpsk.txt dist/qpsk.txt
exit $status
