#!/bin/sh
# Builds the library, and runs C tests against it side by side. Each argument is a program of this
# folder with any arguments of its own, as in `clock` or "frames speed". Run it in the package's folder.
set -e

dir=$(mktemp -d)
trap 'rm -rf "$dir"' EXIT
stet build --lib c burst.stet -o "$dir"
for test in "$@"; do
  name=${test%% *}
  [ -e "$dir/$name" ] ||
    cc -O2 -Wall -Wextra -Werror -I"$dir" "hosts/c/tests/$name.c" "$dir/libburst.a" -pthread -lm -o "$dir/$name"
done

jobs=
for test in "$@"; do
  "$dir"/$test > "$dir/$test.txt" 2>&1 &
  jobs="$jobs $!"
done

# All of them end before this script does.
status=0
for job in $jobs; do wait "$job" || status=1; done
for test in "$@"; do printf '== %s\n' "$test" && cat "$dir/$test.txt"; done
exit $status
