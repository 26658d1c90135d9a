#!/bin/sh
# The built program, $PROGRAM, refuses to cut a piece that would take over 1 GB just to time.
set -eu

refused() {
  code=0
  "$PROGRAM" cut odd --limit 8:00 --form '|: S1 :|x10000' "$@" > answer 2> error || code=$?
  test "$code" = 2
  test ! -s answer
  grep -q '^roadmap: too many choices to search: try --keep' error
}

# With this many huge tempos, every time in the piece is a huge number.
for n in $(seq 4000); do echo "S$n 1 4 $(((1 << 62) + n))"; done > odd
refused

# A list can't be read without those times, so its mistake isn't reached.
refused --keep Nothing
