# roadmap

`roadmap` is a command for steelband arrangers who have to fit a piece into a time limit. You write
the piece's form as one line of sections, repeats, endings and jumps. It works out the playing order
with its bar numbers and times, and suggests which bars to drop.

## A first cut
The sample piece, examples/panorama.txt, lasts 8:43.3 and has this form:

    Intro |: Verse [1 Turn] [2 Lift] :| (segno) |: Chorus :| Chorus+2 (to coda) |: Minor :| |: Jam :|x4 Break (D.S. al coda) Tail

Build the program from this folder with `stet release -o out/roadmap`, and then cut the sample to
six minutes:

    $ out/roadmap cut examples/panorama.txt --limit 6:00
    262 bars, 8:43.3: that's 2:43.3 over 6:00.0.

    Drop bars      At   Saves  Pass    Sections
        17-52  0:34.3  1:12.0  1 of 2  Verse Turn
      137-160  4:34.3  0:49.7  1 of 2  Minor
      185-192  6:13.6  0:15.3  1 of 4  Jam
      193-200  6:28.9  0:15.3  2 of 4  Jam
      201-208  6:44.1  0:15.3  3 of 4  Jam

    That leaves 178 bars, 5:55.9.
    No longer heard: Turn
    form: Intro Verse Lift (segno) |: Chorus :| Chorus+2 (to coda) Minor Jam Break (D.S. al coda) Tail

Each row is one pass of a repeat to leave out, with its bars and its start in the uncut piece. The
last line is the new form. The cut keeps as much music as will fit, and every section that you've
marked as essential is still heard.

Unless you [steer it](#steering-a-cut), a cut drops only the earlier passes of repeats, and never a
last pass or a jump.

## The commands

| Command | What it does |
|-|-|
| `roadmap cut PIECE --limit 8:00` | It suggests which bars to drop, and prints the new line. |
| `roadmap play PIECE` | It prints the playing order as a table, which you can edit. |
| `roadmap fold ORDER` | It writes a playing order as one line. |

To try another line without changing the piece, give `cut` or `play` an option such as
`--form 'Intro |: Verse :| Tail'`. A file named `-` is standard input.

The exit code is 1 if no cut will do, 2 for a mistake in the input or a cut with too many choices,
and 3 if the output couldn't be written.

## Writing a piece
A piece is a text file. Each section has a line with its name, bars, beats in a bar and beats in a
minute, and then the word `essential` if a cut has to leave it in. One more line gives the form. A
line that begins with `#` is a comment.

    Intro   4  4  120  essential
    Verse   8  4  120
    Turn    2  4  120
    Lift    2  3   90
    form: Intro |: Verse [1 Turn] [2 Lift] :| Verse+2

For that piece, `play` prints:

    # Section   Bars   Start     End
    Intro        1-4  0:00.0  0:08.0
    Verse       5-12  0:08.0  0:24.0
    Turn       13-14  0:24.0  0:28.0
    Verse      15-22  0:28.0  0:44.0
    Lift       23-24  0:44.0  0:48.0
    Verse+2    25-32  0:48.0  1:04.0
    # 32 bars, 1:04.0

You can save that table and move, copy or delete its lines. `fold` then writes it as one line,
ignoring the old bars and times. It also reads plain names with spaces between them, such as
`Intro Verse Verse+2`.

An order can't show whether its music came from a repeat. So a folded line may write an old repeat
out in full or as a jump, and `cut` can't then drop it.

## Writing a form

| Write | To play |
|-|-|
| `A+2 B-3` | A two semitones up, and B three down |
| `A (key +2) B C (key 0) D` | A B+2 C+2 D |
| `\|: A B :\|` | A B A B |
| `\|: A :\|x3` | A A A |
| `\|: A [1,2 B] [3 C] :\|` | A B A B A C |
| `A B (D.C.) C` | A B A B C |
| `A (fine) B (D.C. al fine)` | A B A |
| `A (segno) B (to coda) C (D.S. al coda) D` | A B C B D |

Repeats may be nested, and signs may be inside them. On the way back after a jump, each repeat is
played once, with its last ending.

Three slips are refused, with a message that says what to write instead. They are a key change just
before a `:|`, a key change just before a jump, and two endings side by side for the same passes.
NOTES.md has the exact rules for those, and the other finer points.

## Steering a cut
Three options tell `cut` what has to stay, what has to go, and what else it may drop. For instance,
if B is essential, `|: A [1 B] :|` can't be cut to `A B` until you drop or offer the last A.

| Option | What `cut` does |
|-|-|
| `--keep LIST` | None of these bars goes, so neither does a pass or an offer that would take one. |
| `--drop LIST` | These bars go, even if the piece already fits. |
| `--offer LIST` | It may drop each of these stretches, all or nothing, as it may an earlier pass. |

A list has commas between its items, and no spaces. An option given twice adds to its list.

| Item | Meaning |
|-|-|
| `219-250` | These are bars of the uncut piece, as `play` prints them. They have to be whole sections, except for `--keep`. |
| `Jam` | This is every playing of that section, in any key. Each is a separate stretch. |
| `Chorus+2` | These are its playings in just that key. `Chorus+0` is its own key. |

The sample's repeats can't get it under 5:23.9, but offering the way back from its D.S. does:

    $ out/roadmap cut examples/panorama.txt --limit 5:00 --offer 219-250
    262 bars, 8:43.3: that's 3:43.3 over 5:00.0.

    Drop bars      At   Saves  Pass     Sections
        17-52  0:34.3  1:12.0  1 of 2   Verse Turn
      137-160  4:34.3  0:49.7  1 of 2   Minor
      185-192  6:13.6  0:15.3  1 of 4   Jam
      193-200  6:28.9  0:15.3  2 of 4   Jam
      201-208  6:44.1  0:15.3  3 of 4   Jam
      219-250  7:17.5  1:04.0  offered  Chorus Chorus+2

    That leaves 146 bars, 4:51.9.
    No longer heard: Turn
    form: Intro Verse Lift |: Chorus :| Chorus+2 Minor Jam Break Tail
    roadmap: the new line is folded afresh, so your repeats, jumps and signs may have changed

Your drops go first, and are marked `asked`. If that isn't enough, `cut` chooses among the earlier
passes and your offers. It keeps the most music that it can, and a tie goes to fewer drops. Where
your drops took part of a pass or an offer, the rest may still go as one drop, with a row for each
unbroken run. Two that still share a bar never both go.

An offer is only taken if it gains something. If the same command without `--offer` gives a cut
whose printed time is at least as long, you get exactly that answer, even if it has more drops.

Whatever you offer, what you kept stays, each essential section is still heard, and at least one
section is left. It's a mistake to drop a kept bar, every playing of an essential section, or the
whole piece.

## The line after a cut
If a cut comes down to playing your repeats fewer times, `cut` prints your own line with those
repeats shortened, and you can cut that line again. With `--form`, it's the line that you gave
there.

| You wrote | Without | You get |
|-|-|-|
| `\|: Jam :\|x4` | one pass | `\|: Jam :\|x3` |
| `\|: Jam :\|x4` | two passes | `\|: Jam :\|` |
| `\|: A [1,3 B] [2 C] [4 D] :\|` | the second pass | `\|: A [1,2 B] [3 D] :\|` |
| `\|: Verse [1 Turn] [2 Lift] :\|` | the first pass | `Verse Lift` |
| `\|: A [1 B (key +2)] [2 C] :\|` | the first pass | `A (key +2) C` |
| `\|: A [1 B (key +2)] [2 C+5] :\|` | the first pass | `A C+5` |

The rest stays where and as you wrote it, apart from spacing and the spelling of marks.

Any other cut gets a line that's folded afresh. That happens if the table has an `asked` or
`offered` row, if an inner repeat is cut unevenly, as when `|: |: A :| B :|` loses just one A, or if
your edited line would be refused as a slip. `cut` then warns you on standard error that your
repeats, jumps and signs may have changed, and still exits with 0. Keep your own line if you may
need a deeper cut.

## What's proved, and what's only tested
A *playing* is one time through a section. A *spare* pass is any pass of a repeat but its last.

**These things are proved,** and so hold for every input.
- Unfolding any form ends, and goes back exactly as many times as there are jumps written.
- Once a line has been read, the order is the one that src/meaning.stet defines. That has each pass
  with its endings, and after each jump the last passes between its signs. The passes that a cut may
  choose from are just the spare ones.
- No form plays over 1,000,000 sections, and `cut` never looks for a cut in over 10,000. Unfolding
  doesn't refuse a form as too long unless it's over the limit that the command asked for.
- Each section's bar numbers and times are the exact totals of what's played before it and of its
  own bars, beats and tempo.
- A limit is read as exactly the time that's typed. A time is written as the exact one rounded up to
  a tenth of a second, so it looks within a limit just when it is.
- A cut's order is the uncut order less the runs that it lists, which don't overlap. It has every
  playing that you kept and none that you dropped, and loses nothing else but spare passes and your
  offers, each all or nothing. Two that still share a playing after your drops never both go.
- A cut meets the limit and leaves at least one section. Every essential section is still heard,
  though perhaps only once, and in any key. If the piece fits once your drops have gone, nothing
  more goes.
- The search for a cut ends. If it says that no cut fits, then none that follows those rules does,
  and it names the shortest of them.
- A cut is only refused otherwise if an essential section is never played, your drops take all of
  one or the whole piece, a section isn't listed, there are too many bars to number, or it says that
  there are too many choices. When it says that is only tested.
- If you get your own line back, it has every jump, sign and `(coda)` that you wrote, in the same
  order, and no repeat that you didn't write. It's only tested that you get it back when you should.

These proofs don't rule out a crash or running out of memory. They begin after the piece and your
keeps, drops and offers have been read, and stop before the answer is written out as tables,
sentences and a line.

**These things are checked on every call.**
- `fold`'s line unfolds to exactly the order that it read, and `cut`'s to exactly what the cut
  leaves, in the same keys. It's proved that this check can't be skipped. An edited line that fails
  it gives way to a folded one. If a folded one failed, the program would crash and print no line.
  The check relies on the program's own reading of orders and lines, so it can't catch a misreading.
- Each spare pass plays at least one section, and no playing is both kept and dropped.

**These things are only tested.**
- Pieces, orders and lines are read rightly, and a line is refused just when it has a slip or signs
  that can't be followed. Lines are compared with a model of a player who reads them
  (src/player.tests). An order's reader is tried on every short word of letters, digits and signs.
- Each item of `--keep`, `--drop` or `--offer` stands for the right playings, or is rightly refused.
  An offer is shown as the pass that has the same bars.
- `play` and `fold` ask for the limit of 1,000,000 sections, and not for `cut`'s.
- The commands print what was worked out. That's compared with the model player's bars and times.
- Folding passes its check, and so gives a line, which the model player can follow too. That's tried
  on every pattern of up to eight sections, and on longer edited orders.
- A folded line is short, though it isn't always the shortest possible.
- A cut keeps as much music as will fit, to within a tenth of a second, and a tie goes to fewer
  drops, with the exceptions in NOTES.md. That's compared with trying every choice on small forms,
  with and without keeps, drops and offers. Where offers gain nothing, the cut is compared with the
  one without them, and it's the printed time that's within a tenth of the best's.
- A cut is refused for too many choices before it takes over about 1 GB or half a minute. That's
  tried on nine kinds of large piece, and a smaller one of each kind gets its answer
  (slow/runaways.sh).
- You get your own line when you should, with the right counts, endings and key marks and the rest
  left alone. That's compared with a model who edits the line's words by hand (src/shorten.tests).
- You're warned just when the line is a folded one.

`stet prove --thorough` checks the proofs, and `stet test --thorough --scripts` runs the tests.

## Size
A real piece takes a few milliseconds. `play` and `fold` refuse over 1,000,000 sections. At that
size, with short names and a few tempos, `play` takes about 400 MB, and `fold` can take over a
minute.

`cut` refuses a form that plays over 10,000 sections, counting those after a jump, even if it fits.
Cutting `|: A :|x10000`, where A lasts 2 seconds, takes half a second and 120 MB for a limit of
8:00.

**A cut is limited to about 1 GB and half a minute.** One that may take more exits with 2 and says
"too many choices". `cut` counts its work and reads no clock, so the same input gets the same answer
on any machine. On a fast one, that means that a cut which needs well under half a minute can be
refused, and a refusal has been seen after five seconds.

It stops at an estimated 1.15 GB, which was 0.9 to 1.25 GB when measured, or after about 110 million
steps, which took 10 to 25 seconds on the machine that was used to set the limit. A step makes or
sorts one partial cut, and counts for more if there are many tempos or many essential sections to
keep track of. Reading the input and writing the answer aren't counted. They only matter for a piece
or lists of megabytes, or names that are thousands of letters long.

You may meet the limit if a dozen or so essential sections have every playing in an earlier pass or
an offer, as when you offer them all by name, or if fewer come round many times. With over ten,
`cut` first tries keeping the last playing of each, and is done if that leaves just the limit. So a
medley of 15, played four times, is cut to 8:00 in a tenth of a second. But at 5:30 that leaves
5:29.9, and the search for something better is refused. `--keep` one playing of each to get an
answer at once.

You may also meet it with many hundreds of spare passes and a limit of hours, or with thousands of
tempos or overlapping offers. Halving `|: A :|x10000` is within the limit, at 10 seconds and 600 MB.
Offer less, or settle some of the cut with `--keep` or `--drop`.

## Finding your way in the code
Start at src/main.stet, which has a short function for each command. Every module says at its top
what it's for.
- notation.stet reads a line, form.stet unfolds it, and timing.stet gives it bars and times.
- fold.stet turns an order back into a line, and syntax.stet writes any line out.
- cut.stet says what a cut promises, search.stet finds one within the limits in budget.stet, and
  shorten.stet edits your line to match. The longer proofs are in src/proofs/.
- A module's tests are beside it. Those in src/end_to_end/ run the whole command on a simulated
  machine, and the scripts in test/ and slow/ run the built program.
