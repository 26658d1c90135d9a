# Reviews

## 2027-01-08, after "Give me back my own line after a cut"
One small bug. I found no wrong order, bar number or time, no cut that breaks its rules, and no crash.

The examples use this piece.txt:

    A 1 4 120
    B 2 4 120
    C 4 4 120
    D 8 4 120

### Bug: a key mark that nothing needs costs me my own line
    roadmap cut piece.txt --limit 0:52 \
      --form 'D (fine) |: A [1 (key +2) B] :|x3 |: (key 0) C :| (D.C. al fine)'

The cut drops only the first pass of A's repeat.
- **Right:** `form: D (fine) |: A :| |: (key 0) C :| (D.C. al fine)`. The ticket asks for my own line,
  with every jump and sign. Only B was in the key of +2, and B has gone. `play` accepts this line, and
  it plays just what the cut leaves, so this isn't the open question in NOTES.md.
- **Printed:** `form: D |: A :| |: C :| D`. The music is right, but the jump and its sign are lost.

With the `(key 0)` just before its `|:`, I do get my own line. NOTES.md lets a mark stay for "the key
in force at a later `|:`", so its rule disagrees with the ticket here too.

### For the owner to decide
README.md or NOTES.md already allows each of these.
1. **Should `cut` say when it couldn't keep my line?** A folded line looks just like an edited one,
   even if the table has only passes. At 1:04, `D (fine) |: A [1,2 B] [2 C] [3 D] :| (D.C. al fine)`
   becomes `D |: A [1 B C] :| |: D :|`. At 0:52, `D (fine) |: A [1 B (key +2)] :|x3 C C (D.C. al fine)`
   becomes `D |: A :| |: C+2 :| D`. Each loses its jump and gains a repeat, with no warning. These are
   the two slips in NOTES.md's open question.
2. **Should a tie go to the cut that keeps my line?** At 0:48,
   `D (fine) |: |: A :|x3 B :| (D.C. al fine)` loses two As from the second time round, and becomes
   `D |: A [3,4 B] :|x4 D`. One A from each round saves as much, in as many drops, and would give
   `D (fine) |: |: A :| B :| (D.C. al fine)`. The ticket forbids choosing other bars. Uneven inner
   cuts were by far the commonest reason for a folded line when only passes went.
3. **Should a cut's search have a limit?** With 16 essential sections, each repeated and offered by
   name, and then a D.C., it took 7 seconds and 1.6 GB. Twenty essential solos in two rounds took
   8 seconds and 1.4 GB. Nothing stops a slightly larger piece from using all the memory.

### What I tried
- About 109,000 random forms that `play` accepted, with nested repeats, endings, key marks, signs and
  up to two jumps, against a player of my own. Each was piped into `fold` and played again. Another
  207,000 were refused without a crash, though I didn't check the reasons.
- A cut of each accepted form, a third of them with keeps, drops or offers. I compared 94,000 with
  trying every choice. I played all 53,000 new lines, and compared each with my own edit or `fold`'s.
- 1,500 cuts of 14 repeats at nearly equal tempos, for the closest fit and for ties.
- The sample at its shortest time and a tenth under, cut twice, and with offers.
- A byte order mark, CRLF, tabs, marks with no spaces, a section called `x`, the furthest keys, a
  folder, a missing file and a full disk.
- Repeats 500 deep, cuts of 10,000 and 10,001 sections, 3,333 jumps, and 1,000,000 sections through
  `play` (under a second) and `fold` (49 seconds).

## 2027-01-08, a second review of the same program
One bug, in speed and memory. I found no wrong answer and no crash.

### Bug: a cut of 56 playings takes a minute and a half, and 4.7 GB
This medley.txt has 14 sections at five tempos, and lasts 16:36.4:

    A  8 4 112 essential
    B  4 4 116 essential
    C 16 4 120 essential
    D  8 4 126 essential
    E  4 4 132 essential
    F 16 4 112 essential
    G  8 4 116 essential
    H  4 4 120 essential
    I 16 4 126 essential
    J  8 4 132 essential
    K  4 4 112 essential
    L 16 4 116 essential
    M  8 4 120 essential
    N  4 4 126 essential
    form: |: A B C D E F G H I J K L M N :|x4

I let `cut` take anything, so long as each section is still heard:

    roadmap cut medley.txt --limit 8:00 --offer A,B,C,D,E,F,G,H,I,J,K,L,M,N

- **Right:** a cut within seconds. Adding `--keep 373-496` gives one that also leaves 240 bars,
  8:00.0, in as many drops, and takes 0.1 seconds and 3 MB. README.md says that a real piece takes
  milliseconds, and warns only of "more than about 15" essential sections.
- **Seen:** a good cut, after 87 seconds and 4.7 GB in the release build. With a fifteenth section,
  `O 16 4 132 essential`, played and offered too, I stopped it at 8 GB. A to L alone take 7 seconds
  and 570 MB.

This is question 3 above, but on pieces that README.md doesn't warn of. With every section 8 bars at
120, the same cut takes 1.3 seconds. README.md's advice to "offer bars" doesn't help if they're the
same playings: A to L still take 570 MB.

### For the owner to decide
README.md, NOTES.md or a ticket already allows each of these.
1. **Should an offer that gains nothing cost me my own line?** On the sample, `--limit 5:30` keeps
   my D.S. al coda. Add `--offer Jam`, and it drops Jams 2 to 4 in place of 1 to 3. That leaves the
   very same music, but the last Jam is `offered`, so the line becomes
   `Intro Verse Lift |: Chorus Chorus+2 [1 Minor Jam Break] [2 Tail] :|`, much like the one that the
   ticket complains of. Of the 200 whole seconds from 5:24 to 8:43, `--offer Jam` loses the D.S. at 28
   where the total is no better for it, and `--offer Chorus` at 43.
2. **Should a key change just before a jump be refused?** I write `A (fine) B (key +2) (D.C. al fine)`
   to lift the way back. It plays A B A, and the mark does nothing, with no warning. The same goes for
   `A B (key +2) (D.C.)`. It's the slip that's refused in `|: A (key +2) :|`.
3. **Should `fold` be able to check names against the piece?** It takes any name for a section.
   `Intro Jam x4 Tail` has one called `x4`, the sample's table cut short gives a line that ends in
   `Chor`, and a heading that has lost its `#` gives `Section Bars Start End`. Only a later `play` or
   `cut` refuses them.

### What I tried
- Why a form is refused: 80,000 random forms, with up to four jumps, against a model of README.md's
  and NOTES.md's rules. Each of the 59,000 refusals gave a true reason, and the rest played rightly.
- Folding orders that no form made: 30,000 with stretches copied, lifted, added and deleted, some of
  499 to 501 and 1,000 or 1,001 sections. Each line played its order, and folded to itself again.
- 20,000 sets of keeps, drops and offers on the sample, for which mistake is reported first and its
  item. Odd limits, and options that are empty, missing or given twice.
- 3,000 second cuts of the sample's edited lines. Each kept its signs and played its stated total.
- 131,756 Unicode letters as names, through `play` and `fold`, and combining marks, digits,
  punctuation, spaces and control characters inside a name.
- A piece and a table cut short at every byte, doubled, and given to the wrong command. Links, a pipe,
  closed input and output, lone CRs, UTF-16, and the largest bars, beats, tempos and counts.
- The time and memory of about 40 cuts with 8 to 15 essential sections, most at several tempos.
