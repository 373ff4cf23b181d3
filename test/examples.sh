#!/bin/sh
# Runs the demo, as README.md says to.
set -e

stet build --lib c burst.stet -o dist/c
cc -O2 -Wall -Wextra -Werror -Idist/c hosts/c/demo.c dist/c/libburst.a -pthread -lm -o dist/demo
dist/demo > dist/demo.txt
grep -Fx 'No lock from bit 224 up to bit 368' dist/demo.txt
grep -Fx 'Low of 984 hPa moving east. __________________, and rain by dusk. Fair on Sunday.' dist/demo.txt
