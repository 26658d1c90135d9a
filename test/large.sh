#!/bin/sh
# Runs each command of the built program, $PROGRAM, on far more music than any band would play.
set -eu

printf 'A 8 4 144\nB 4 3 97\nform: |: |: A :| B+2 :|x10000\n' > long
"$PROGRAM" play long > order
test "$(tail -n 1 order)" = '# 200,000 bars, 5681:33.5'
"$PROGRAM" play long --form "$("$PROGRAM" fold order)" | cmp - order

# There are 4^60 ways to play these repeats, and each has a tempo of its own.
line='form:'
for n in $(seq 100 159); do
  echo "S$n $((n % 7 + 2)) 4 $n essential"
  line="$line |: S$n :|x4"
done > varied
echo "$line" >> varied
line=$("$PROGRAM" cut varied --limit 20:00 | sed -n 's/^form: //p')
"$PROGRAM" play varied --form "$line" > order
tail -n 1 order | grep -Eq ', (19:59\.9|20:00\.0)$'
test "$(grep -v '^#' order | cut -d ' ' -f 1 | sort -u | wc -l)" -eq 60

# The highest count that cut takes is cut down to a real limit.
line=$("$PROGRAM" cut long --limit 8:00 --form '|: A :|x10000' | sed -n 's/^form: //p')
test "$line" = '|: A :|x36'

# So is one where each playing is dropped or offered.
form='|: A B :|x5000'
line=$("$PROGRAM" cut long --limit 8:00 --form "$form" --keep 1-1 --drop B --offer A | sed -n 's/^form: //p')
test "$line" = '|: A :|x36'

# A repeat with 10,000 endings comes back with those that are left renumbered.
endings() { printf '|:'; printf ' [%s A]' $(seq "$1"); echo ' :|'; }
printf 'A 1 4 120\nform: %s\n' "$(endings 10000)" > numbered
line=$("$PROGRAM" cut numbered --limit 333:00 | sed -n 's/^form: //p')
test "$line" = "$(endings 9990)"

# If each of them changes the key at its end, the marks go with the endings that go.
marked() { printf '|:'; printf ' [%s A+1 (key +2)]' $(seq "$1"); echo ' :|'; }
printf 'A 1 4 120\nform: %s\n' "$(marked 10000)" > numbered
line=$("$PROGRAM" cut numbered --limit 8:00 | sed -n 's/^form: //p')
test "$line" = "$(marked 240)"
