#!/bin/sh
# The built program, $PROGRAM, plays the longest form, and refuses any way of asking for more.
set -eu

refused() {
  code=0
  "$PROGRAM" "$@" > output 2> error || code=$?
  test "$code" = 2
  test ! -s output
  case "$1" in
    cut) test "$(cat error)" = "roadmap: that's more than 10,000 sections to cut" ;;
    *) test "$(cat error)" = "roadmap: that's more than 1,000,000 sections to play" ;;
  esac
}

echo 'Jam 1 4 240' > jam
test "$("$PROGRAM" play jam --form '|: Jam :|x1000000' | tail -n 1)" = '# 1,000,000 bars, 16666:40.0'

refused play jam --form '|: Jam :|x1000001'
refused play jam --form '|: Jam :|x1000000 (D.C.)'
refused play jam --form '|: Jam :|x99999999999'
refused play jam --form '|: Jam [9223372036854775807 Jam] :|'
refused play jam --form "$(printf '|: %.0s' $(seq 400)) Jam $(printf ':| %.0s' $(seq 400))"
refused play jam --form "$(printf 'Jam (D.C.) %.0s' $(seq 2000))"
refused cut jam --limit 8:00 --form '|: Jam :|x100000'
refused cut jam --limit 8:00 --form '|: Jam :|x99999999999'

# No line could unfold to this order.
yes Jam | head -n 1000001 > order
refused fold order
