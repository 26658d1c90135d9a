#!/bin/sh
# Takes a piece through the built program, $PROGRAM, as an arranger would.
set -eu

cat > tune <<'END'
Intro  4 4 120
Verse  8 4 120
Solo   8 4 120 essential
Lift   2 4 120
form: Intro |: Verse [1 Solo] [2 Lift] :| |: Verse+2 :|
END

"$PROGRAM" play tune > order
test "$(tail -n 1 order)" = '# 46 bars, 1:32.0'

line=$("$PROGRAM" fold order)
"$PROGRAM" play tune --form "$line" | diff - order

# The first repeat has the only solo, so it has to stay even if nothing else then fits.
line=$("$PROGRAM" cut tune --limit 1:20 | sed -n 's/^form: //p')
test "$line" = 'Intro |: Verse [1 Solo] [2 Lift] :| Verse+2'
code=0
"$PROGRAM" cut tune --limit 1:15 2> /dev/null || code=$?
test "$code" = 1
