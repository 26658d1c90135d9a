# Notes

## Rules that must always hold
1. Every line that `fold` or `cut` prints is accepted, and unfolds to exactly the same sections in
   the same keys.
2. Each jump is taken only once, so every form ends.
3. Bar numbers and times run on from one section to the next, with no gap, overlap or drift.
4. A suggested cut meets the time limit, and leaves every essential section and at least one
   section.
5. A suggested cut has every bar that I kept and none that I dropped, and loses nothing else but
   earlier passes and my offers, each all or nothing. With or without those options, I'm never told
   that nothing fits when a cut does.
6. If I strike out just the bars that a cut lists, I'm left with its total and its new line.
7. My edited line has every jump and sign that I wrote, in the same order, and no repeat that I
   didn't write.
8. Whether my line can be edited has no bearing on which bars `cut` chooses, even in a tie between
   passes, or on anything that it prints above the `form:` line.
9. I'm warned just when the line after a cut is a folded one, even if it happens to read like mine.

## Other rules
These are the ones that neither SPEC.md nor README.md gives.

### Pieces and orders
- A name begins with a letter, and goes on with letters, digits, `_` or `'`. Case matters in names,
  but not in marks. A name with a combining mark is refused, which rules out most words in
  Devanagari or Thai, and an `é` that's stored as `e` and an accent.
- Bars, beats and tempo are whole numbers from 1 up. A section needn't be used in the form, but
  `cut` refuses a form that never plays an essential one, even if it fits.
- In an order, any name is a section, so `Jam x4` has one called `x4`. A word that begins with a
  digit is skipped if all of it is bars (`5-12`) or a time (`0:08` or `0:08.0`), and is otherwise
  refused.
- `fold` writes at most one jump, and no earlier ending that's over one section longer than what's
  repeated. An order of over 500 sections is folded 500 at a time, with no jump.

### Forms
- A key mark works like a key signature: it holds for what's written to its right, so going back
  also goes back to the earlier key. Marks and suffixes don't add up: each counts from the section's
  own key, and a suffix wins. `A+12` isn't the same as `A`.
- A key mark is a slip if the music goes back with no section written in between, unless it names
  the key in force where the music goes. For a mark directly inside a repeat, outside its endings,
  that's the `|:`. For one outside every repeat, it's the first section after the next jump's segno,
  or the very first for a D.C. Each mark is judged alone, and suffixes don't set the key in force.
  So `|: A (key +2) (key 0) :|` and `A+2 B (key +2) (D.C.)` are both refused.
- Two endings of one repeat that name exactly the same passes are a slip, unless a section or an
  inner repeat stands between them, outside the endings. `[1,3`, `[3,1` and `[1,3,3` are the same.
- A repeat with no count is played twice, or as often as its highest ending says. A pass needn't
  have an ending, but has to play something. Repeats and endings can be nested about 500 deep.
- A form may have several jumps, but none inside a repeat. A D.S. goes to the nearest segno to its
  left. On the way back, other jumps are passed by, and only the sign that the jump names is obeyed.
  Each jump al coda uses up a `(to coda)`, and the next one has to be written after that jump.
- The coda is whatever follows a jump al coda, with or without a `(coda)` mark, and its repeats are
  played in full.
- A sign that no jump uses, or one in an ending that the last pass skips, is refused.

### Cuts
- A piece that's exactly at the limit fits.
- If no cut fits, `cut` gives the bars and time of the shortest. If I gave no `--keep`, `--drop` or
  `--offer`, it also says that it dropped only the earlier passes of repeats.
- `cut` may take fewer drops over a closer fit, if the time that it prints is still exactly the
  limit. A tie needn't go to fewer drops if over ten essential sections have every playing that I
  didn't drop in an earlier pass or an offer.
- An item may be given twice, and items of one option may overlap.
- An offer counts as an earlier pass, in the table and for my own line, if they take the same bars
  once my drops have gone. If an inner and an outer pass then do, it's shown as the inner one.
- Only the first mistake is reported. Items come first (`--keep`, `--drop`, then `--offer`), then a
  bar that's kept and dropped, an essential section that's dropped, and the whole piece dropped. Any
  of them comes before the refusal of a form that never plays an essential section.
- "Too many choices" says nothing of whether a cut fits, and may come even if there's a cut without
  my offers. The limit on memory comes first: a cut that needs well over 1 GB is refused, however
  quick it would be.

### My line after a cut
- An inner repeat is shortened by the passes that it lost the first time that it's still played. If
  the line then plays just what the cut leaves, it doesn't matter that other passes went on a later
  time round.
- A key mark goes with an ending that's no longer played, unless my edited line would then be
  refused or play another key. Then it stays, where the ending was. If several such marks name the
  key that's needed, just one stays: the last that isn't just before a `:|` or a jump, if any.
- A renumbered ending keeps its place and the order of its numbers, so `[3,1` may become `[2,1`.
