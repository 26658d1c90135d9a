#!/bin/sh
# Takes a piece through the built program, $PROGRAM, as an arranger would.
set -eu

cat > tune <<'END'
Intro  4 4 120
Verse  8 4 120
Solo   8 4 120 essential
Lift   2 4 120
form: Intro |: Verse [1 Solo] [2 Lift] :| |: Verse+2 :|
END

"$PROGRAM" play tune > order
test "$(tail -n 1 order)" = '# 46 bars, 1:32.0'

line=$("$PROGRAM" fold order)
"$PROGRAM" play tune --form "$line" | diff - order
