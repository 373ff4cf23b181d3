#!/bin/sh
# Runs the demo, and each program in README.md by the commands that are shown there.
set -e

# Prints README.md's block of code that has the language $1 and the number $2.
block() {
  awk -v fence="\`\`\`$1" -v wanted="$2" '/^```/ { inside = $0 == fence && ++count == wanted; next } inside' README.md
}

mkdir -p dist
for number in 1 2; do
  block c $number > dist/example.c
  block sh 1 | sh -e > dist/example.txt
  block text $number | diff - dist/example.txt
done

cc -O2 -Wall -Wextra -Werror -Idist/c hosts/c/demo.c dist/c/libburst.a -pthread -lm -o dist/demo
dist/demo > dist/demo.txt
grep -Fx 'No lock from bit 224 up to bit 368' dist/demo.txt
grep -Fx 'Low of 984 hPa moving east. __________________, and rain by dusk. Fair on Sunday.' dist/demo.txt
