#!/bin/sh
# However a cut's search grows, the built program, $PROGRAM, answers or refuses within half a minute
# and about 1 GB. It never refuses the smaller piece of each kind, which takes a few seconds.
# This takes several minutes, and needs GNU time. Run it in an empty folder, on an idle machine.
set -eu

# Writes `piece`, with $1 sections called S0, S1 and so on. $2 is the bars of each and $3 its tempo,
# by its number n, and $4 is how it's written in the form, as S.
sections() {
  music=
  for n in $(seq 0 $(($1 - 1))); do
    echo "S$n $(($2)) 4 $(($3)) ${5-}"
    music="$music ${4%%S*}S$n${4#*S}"
  done > piece
  echo 'V 1 4 120' >> piece
  names=$(seq -s , -f 'S%g' 0 $(($1 - 1)))
}

# Each of these makes a piece of the given size, and sets the options for its cut.
medley() {
  sections "$1" '4 << n % 3' '112 + n % 5 * 4' S essential
  echo "form: |: $music :|x4" >> piece
  options="--limit 0:10 --offer $names"
}

rounds() {
  sections 10 '4 << n % 3' '112 + n % 5 * 4' S essential
  echo "form: |: $music :|x$1" >> piece
  options="--limit $(($1 * 2)):00 --offer $names"
}

solos() {
  sections "$1" 8 120 '|: V [1 S] :|' essential
  echo "form: $music $music" >> piece
  options="--limit $(($1 / 2)):00.5"
}

lengths() {
  sections "$1" 'n + 1' 120 '|: S :|'
  echo "form: $music" >> piece
  options="--limit $(($1 * $1 / 40)):01"
}

doublings() {
  sections "$1" '1 << n' 120 '|: S :|'
  echo "form: $music" >> piece
  options="--limit $(((1 << $1) / 20)):01"
}

tempos() {
  sections "$1" 2 '1000 + n' '|: S :|'
  echo "form: $music" >> piece
  options="--limit $((($1 * 12) / (1000 + $1 / 2))):00"
}

odd_tempos() {
  sections "$1" 1 '(1 << 62) + n' '|: S :|'
  echo "form: $music V" >> piece
  options='--limit 0:01'
}

offers() {
  sections "$1" 1 '97 + n % 3 * 17' S
  echo "form: $music" >> piece
  options="--limit $(($1 / 60)):00"
  for first in $(seq "$1"); do
    options="$options --offer $(seq -s , -f "$first-%g" "$first" "$1")"
  done
}

same_offer() {
  printf 'V 1 4 120\nform: |: V :|x10000\n' > piece
  options='--limit 8:00'
  for _ in $(seq "$1"); do options="$options --offer $(yes V | head -n 1000 | paste -s -d ,)"; done
}

# Sets `outcome` to what the cut came to.
try() {
  "$@"
  code=0
  env time -q -f '%e %M' -o used timeout 30 "$PROGRAM" cut piece $options > output 2> error || code=$?
  read -r seconds kilobytes < used
  case "$code $(cat error)" in
    0*) outcome=answered ;;
    '1 roadmap: no cut fits'*) outcome=answered ;;
    '2 roadmap: too many choices'*) outcome=refused ;;
    *) outcome="FAILED with $code" ;;
  esac
  if [ "$kilobytes" -gt 1250000 ]; then outcome='FAILED by its memory'; fi
  echo "$*: $outcome, in $seconds s and $((kilobytes / 1000)) MB"
}

failures=0
while read -r kind small large; do
  try "$kind" "$small"
  test "$outcome" = answered || failures=$((failures + 1))
  try "$kind" "$large"
  test "$outcome" = answered || test "$outcome" = refused || failures=$((failures + 1))
done <<'END'
medley      15   40
rounds       5   60
solos       17   30
lengths    500 5000
doublings   23   40
tempos    1500 4999
odd_tempos 1000 4999
offers     170  400
same_offer  10  500
END
test "$failures" = 0
