#!/bin/sh
# The built program, $PROGRAM, cuts a medley whose essential sections are all offered.
set -eu

# Cuts these sections, played four times, to 8:00.
cut_medley() {
  n=0
  for name in "$@"; do
    bars=$(echo 8 4 16 | cut -d ' ' -f $((n % 3 + 1)))
    tempo=$(echo 112 116 120 126 132 | cut -d ' ' -f $((n % 5 + 1)))
    echo "$name $bars 4 $tempo essential"
    n=$((n + 1))
  done > medley
  echo "form: |: $* :|x4" >> medley

  timeout 10 "$PROGRAM" cut medley --limit 8:00 --offer "$(echo "$*" | tr ' ' ,)" > answer 2> error
  grep -q '^That leaves .* 8:00\.0\.$' answer
  "$PROGRAM" play medley --form "$(sed -n 's/^form: //p' answer)" > order
  tail -n 1 order | grep -q ', 8:00\.0$'
  test "$(grep -v '^#' order | cut -d ' ' -f 1 | sort -u | wc -l)" -eq $#
}

cut_medley A B C D E F G H I J K L M N
cut_medley A B C D E F G H I J K L M N O
