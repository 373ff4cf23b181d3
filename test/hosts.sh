#!/bin/sh
# Builds the library, and runs the C programs against it. It runs in the package's folder.
set -e

stet build --lib c burst.stet -o dist/c
compile() {
  cc -O2 -Wall -Wextra -Werror -Idist/c "hosts/c/$1.c" dist/c/libburst.a -pthread -lm -o "dist/$1"
}

compile demo
dist/demo > dist/demo.txt
grep -Fx 'No lock from bit 224 up to bit 368' dist/demo.txt
grep -Fx 'Low of 984 hPa moving east. __________________, and rain by dusk. Fair on Sunday.' dist/demo.txt

compile tests
dist/tests
