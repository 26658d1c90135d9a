# roadmap

Road maps for steelband arrangements. It unfolds a one-line form into playing order, with running
bar numbers and times, folds an edited order back into one line, and suggests which repeats to drop
for a time limit.

    stet release -o out/roadmap

    out/roadmap play examples/panorama.txt > order.txt   # the playing order, which you can edit
    out/roadmap fold order.txt                           # that order as one line
    out/roadmap cut examples/panorama.txt --limit 8:00   # which bars to drop, and the new line
    out/roadmap play examples/panorama.txt --form 'Intro |: Verse :| Tail'   # try another line

`cut` takes `--form` too, and a file named `-` is standard input. The exit code is 1 if no cut will
do, 2 for a mistake in the input, and 3 if the output couldn't be written.

## A piece
Each section has a line with its name, bars, beats in a bar and beats in a minute. A cut always
leaves in a section that's marked `essential`. A line that begins with `#` is a comment.

    Intro   4  4  120  essential
    Verse   8  4  120
    Turn    2  4  120
    Lift    2  3   90
    form: Intro |: Verse [1 Turn] [2 Lift] :| Verse+2

For that piece, `play` prints:

    # Section   Bars   Start     End
    Intro        1-4  0:00.0  0:08.0
    Verse       5-12  0:08.0  0:24.0
    Turn       13-14  0:24.0  0:28.0
    Verse      15-22  0:28.0  0:44.0
    Lift       23-24  0:44.0  0:48.0
    Verse+2    25-32  0:48.0  1:04.0
    # 32 bars, 1:04.0

Move, copy or delete its lines, and `fold` will read it, ignoring the old bars and times. It also
reads plain names with spaces between them, such as `Intro Verse Verse+2`.

## The form

| Write | To play |
|-|-|
| `A+2 B-3` | A two semitones up, and B three down |
| `A (key +2) B C (key 0) D` | A B+2 C+2 D |
| `\|: A B :\|` | A B A B |
| `\|: A :\|x3` | A A A |
| `\|: A [1,2 B] [3 C] :\|` | A B A B A C |
| `A B (D.C.) C` | A B A B C |
| `A (fine) B (D.C. al fine)` | A B A |
| `A (segno) B (to coda) C (D.S. al coda) D` | A B C B D |

Repeats may be nested, and signs may be inside them. On the way back after a jump, each repeat is
played once, with its last ending. NOTES.md has the finer rules.

## What's proved, and what isn't
**Proved**
- Unfolding any form ends, and goes back exactly as many times as there are jumps written.
- Each section's bar numbers and times are the exact totals of what's played before it and of its
  own bars, beats and tempo. Rounding and printing them is only tested.

**Checked on every call,** with a proof that the check can't be skipped
- A folded line, including the one that `cut` prints, unfolds to exactly the same sections in the
  same keys.
- The order that a cut leaves lasts no longer than the limit, by those exact times.
- That order has every essential section.

**Only tested**
- Reading a piece, an order and a limit, and wording the output.
- That the unfolded order is the right one, against a model of a player reading the line.
- That a cut drops only whole passes, keeps as much music as will fit (to within a tenth of a
  second), and is refused only if nothing fits, against trying every choice on small forms.
- That a folded line is short. It isn't always the shortest possible.

A real piece takes a few milliseconds. The whole order is held in memory, at about 400 MB for a
million sections. A cut slows down sharply if more than about 15 essential sections are each played
several times, but only in passes that it could drop.
