#!/bin/sh
# The built program, $PROGRAM, cuts a medley whose essential sections are all offered, or
# refuses in good time.
set -eu

# Cuts these sections, played four times, to 8:00.
cut_medley() {
  n=0
  for name in "$@"; do
    bars=$(echo 8 4 16 | cut -d ' ' -f $((n % 3 + 1)))
    tempo=$(echo 112 116 120 126 132 | cut -d ' ' -f $((n % 5 + 1)))
    echo "$name $bars 4 $tempo essential"
    n=$((n + 1))
  done > medley
  echo "form: |: $* :|x4" >> medley

  timeout 10 "$PROGRAM" cut medley --limit 8:00 --offer "$(echo "$*" | tr ' ' ,)" > answer 2> error
  grep -q '^That leaves .* 8:00\.0\.$' answer
  "$PROGRAM" play medley --form "$(sed -n 's/^form: //p' answer)" > order
  tail -n 1 order | grep -q ', 8:00\.0$'
  test "$(grep -v '^#' order | cut -d ' ' -f 1 | sort -u | wc -l)" -eq $#
}

cut_medley A B C D E F G H I J K L M N
cut_medley A B C D E F G H I J K L M N O

refused() {
  code=0
  "$PROGRAM" cut "$@" > answer 2> error || code=$?
  test "$code" = 2
  test ! -s answer
  grep -q '^roadmap: too many choices to search: try --keep' error
}

# No cut of these 16-second sections is just at the limit, so all the choices would have to be tried.
seq -f 'S%g 8 4 120 essential' 30 > long
echo "form: |: $(seq -s ' ' -f 'S%g' 30) :|x4" >> long
refused long --limit 12:01 --offer "$(seq -s , -f 'S%g' 30)"

# The refusal's advice works.
"$PROGRAM" cut long --limit 12:01 --offer "$(seq -s , -f 'S%g' 30)" --keep 721-960 > answer 2> error
grep -q '^That leaves 360 bars, 12:00\.0\.$' answer
