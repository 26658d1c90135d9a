# Section  bars  beats  tempo
Intro        16      4    112  essential
Verse        32      4    120  essential
Turn          4      4    120
Lift          4      4    120
Chorus       16      4    120  essential
Minor        24      4    116  essential
Jam           8      4    126
Break         2      3    126
Tail         12      4    132  essential

form: Intro |: Verse [1 Turn] [2 Lift] :| (segno) |: Chorus :| Chorus+2 (to coda) |: Minor :| |: Jam :|x4 Break (D.S. al coda) Tail
