# Reviews

## 2027-01-08, after "Give me back my own line after a cut"
One small bug. I found no wrong order, bar number or time, no cut that breaks its rules, and no crash.

The examples use this piece.txt:

    A 1 4 120
    B 2 4 120
    C 4 4 120
    D 8 4 120

### Bug: a key mark that nothing needs costs me my own line
    roadmap cut piece.txt --limit 0:52 \
      --form 'D (fine) |: A [1 (key +2) B] :|x3 |: (key 0) C :| (D.C. al fine)'

The cut drops only the first pass of A's repeat.
- **Right:** `form: D (fine) |: A :| |: (key 0) C :| (D.C. al fine)`. The ticket asks for my own line,
  with every jump and sign. Only B was in the key of +2, and B has gone. `play` accepts this line, and
  it plays just what the cut leaves, so this isn't the open question in NOTES.md.
- **Printed:** `form: D |: A :| |: C :| D`. The music is right, but the jump and its sign are lost.

With the `(key 0)` just before its `|:`, I do get my own line. NOTES.md lets a mark stay for "the key
in force at a later `|:`", so its rule disagrees with the ticket here too.

### For the owner to decide
README.md or NOTES.md already allows each of these.
1. **Should `cut` say when it couldn't keep my line?** A folded line looks just like an edited one,
   even if the table has only passes. At 1:04, `D (fine) |: A [1,2 B] [2 C] [3 D] :| (D.C. al fine)`
   becomes `D |: A [1 B C] :| |: D :|`. At 0:52, `D (fine) |: A [1 B (key +2)] :|x3 C C (D.C. al fine)`
   becomes `D |: A :| |: C+2 :| D`. Each loses its jump and gains a repeat, with no warning. These are
   the two slips in NOTES.md's open question.
2. **Should a tie go to the cut that keeps my line?** At 0:48,
   `D (fine) |: |: A :|x3 B :| (D.C. al fine)` loses two As from the second time round, and becomes
   `D |: A [3,4 B] :|x4 D`. One A from each round saves as much, in as many drops, and would give
   `D (fine) |: |: A :| B :| (D.C. al fine)`. The ticket forbids choosing other bars. Uneven inner
   cuts were by far the commonest reason for a folded line when only passes went.
3. **Should a cut's search have a limit?** With 16 essential sections, each repeated and offered by
   name, and then a D.C., it took 7 seconds and 1.6 GB. Twenty essential solos in two rounds took
   8 seconds and 1.4 GB. Nothing stops a slightly larger piece from using all the memory.

### What I tried
- About 109,000 random forms that `play` accepted, with nested repeats, endings, key marks, signs and
  up to two jumps, against a player of my own. Each was piped into `fold` and played again. Another
  207,000 were refused without a crash, though I didn't check the reasons.
- A cut of each accepted form, a third of them with keeps, drops or offers. I compared 94,000 with
  trying every choice. I played all 53,000 new lines, and compared each with my own edit or `fold`'s.
- 1,500 cuts of 14 repeats at nearly equal tempos, for the closest fit and for ties.
- The sample at its shortest time and a tenth under, cut twice, and with offers.
- A byte order mark, CRLF, tabs, marks with no spaces, a section called `x`, the furthest keys, a
  folder, a missing file and a full disk.
- Repeats 500 deep, cuts of 10,000 and 10,001 sections, 3,333 jumps, and 1,000,000 sections through
  `play` (under a second) and `fold` (49 seconds).
