# Notes

## Rules that must always hold
1. Every line that `fold` or `cut` prints is accepted, and unfolds to exactly the same sections in
   the same keys.
2. Each jump is taken only once, so every form ends.
3. A suggested cut meets the time limit.
4. A suggested cut keeps every section marked essential, and always leaves at least one section.
5. A suggested cut has every bar that I kept and none that I dropped, and loses nothing else but
   earlier passes and my offers, each all or nothing. With or without those options, I'm never told
   that nothing fits when a cut does.
6. Bar numbers and times run on from one section to the next, with no gap, overlap or drift.
7. If I strike out just the bars that a cut lists, I'm left with its total and its new line.
8. My edited line has every jump and sign that I wrote, in the same order, and no repeat that I
   didn't write.
9. Whether my line can be edited has no bearing on which bars `cut` chooses, or on anything that it
   prints above the `form:` line.
10. I'm warned just when the line after a cut is a folded one.

## Other rules
- A name begins with a letter, and goes on with letters, digits, `_` or `'`. Case matters in names,
  but not in marks. A name with a combining mark is refused.
- In an order, a word that begins with a digit is skipped if all of it is bars (`5-12`) or a time
  (`0:08` or `0:08.0`). Any other, such as `2`, `1:` or `12-bar`, is refused.
- `fold` takes any name for a section, so `Jam x4` has one called `x4`.
- Bars, beats and tempo are whole numbers from 1 up. A section needn't be used in the form.
- A key mark works like a key signature: it holds for what's written to its right, so going back
  also goes back to the earlier key. Marks and suffixes don't add up: each counts from the section's
  own key, and a suffix wins. `A+12` isn't the same as `A`.
- A key mark that's directly inside a repeat, outside its endings, is refused if no section is
  written between it and the `:|`, unless it names the key in force at the `|:`. Each mark is judged
  alone, so `|: A (key +2) (key 0) :|` is refused at the first.
- A key mark that's outside every repeat is refused if no section is written between it and the next
  jump, unless it names the key in force at the first section written after that jump's segno, or at
  the very first for a D.C. Each mark is judged alone. Only marks set the key in force, and suffixes
  don't, so `A+2 B (key +2) (D.C.)` is refused.
- A repeat with no count is played twice, or as often as its highest ending says. A pass needn't have
  an ending, but has to play something. Repeats and endings can be nested about 500 deep.
- Two endings of one repeat that name exactly the same passes are refused, unless a section or an
  inner repeat stands between them, outside the endings. `[1,3`, `[3,1` and `[1,3,3` are the same.
- A form may have several jumps, but none inside a repeat. A D.S. goes to the nearest segno to its
  left. On the way back, other jumps are passed by, and only the sign that the jump names is obeyed.
  Each jump al coda uses up a `(to coda)`, and the next one has to be written after that jump.
- Repeats aren't retaken on the way back from a jump: each is played once, with its last ending.
- The coda is whatever follows a jump al coda, with or without a `(coda)` mark, and its repeats are
  played in full.
- A sign that no jump uses, or one in an ending that the last pass skips, is refused.
- Printed times are rounded up to a tenth of a second. A piece that's exactly at the limit fits.
- An essential section is kept if it's heard once, in any key.
- A cut drops neither a jump nor a repeat's last pass, unless I drop or offer it. It may drop an
  inner repeat on just one pass of an outer one.
- If no cut fits and I gave no `--keep`, `--drop` or `--offer`, `cut` says that it dropped only the
  earlier passes of repeats, and gives the bars and time of the shortest such cut that keeps every
  essential section.
- An item with a space in it or around it is malformed, as in `Jam, Minor`. An item may be given
  twice, and items of one option may overlap.
- An offer is shown as an earlier pass if they take the same bars once my drops have gone. If my
  drops leave an inner and an outer pass with the same bars, it's shown as the inner one.
- Only the first mistake is reported. Items come first (`--keep`, `--drop`, then `--offer`), then a
  bar that's kept and dropped, an essential section that's dropped, and the whole piece dropped. Any
  of them comes before the refusal of a form that never plays an essential section.
- Of two cuts that save the same time, `cut` takes the one with fewer drops. It may also take fewer
  drops over a closer fit, if the time that it prints is still exactly the limit.
- If over ten essential sections have every playing in an earlier pass or an offer, a tie needn't go
  to fewer drops. Playings that I dropped don't count.
- If the same command without `--offer` gives a cut whose printed time is at least as long, I get
  exactly that answer, even if it has more drops or is a fraction of a tenth shorter.
- A tie between passes needn't go to the cut that keeps my line.
- A cut's bar numbers and times are those of the uncut piece.
- An inner repeat is shortened in my line by the passes that it lost the first time that it's still
  played. If the line then plays just what the cut leaves, it doesn't matter that other passes went
  on a later time round. Otherwise the line is folded.
- `cut` doesn't mend an edited line that would be refused, as by joining two endings or moving a key
  mark. It gets the folded line.
- The warning comes with every folded line after a cut, even one that happens to read like mine.
- An offer that's shown as an earlier pass counts as that pass, so I still get my own line.
- A key mark goes with an ending that's no longer played, unless my edited line would then be
  refused or play another key. Then it stays, where the ending was. If several such marks name the
  key that's needed, just one stays: the last that isn't just before a `:|` or a jump, if any.
- A renumbered ending keeps its place and the order of its numbers, so `[3,1` may become `[2,1`.
- `cut` refuses a form that plays over 10,000 sections, even if it fits, and even if `fold` wrote
  it. `play` and `fold` take up to 1,000,000. What's played after a jump counts too.
- `cut` refuses with "too many choices" before it takes over about 1 GB or half a minute. It goes by
  the work that it has counted, so the same input always gets the same answer. That refusal says
  nothing of whether a cut fits, and it may come even if there's a cut without my offers. The limit
  on memory comes first: a cut that needs well over 1 GB is refused, however quick it would be.
- `cut` refuses a form that never plays an essential section, even if it fits. `play` doesn't mind.
- `fold` writes at most one jump, and no earlier ending that's over one section longer than what's
  repeated. An order of over 500 sections is folded 500 at a time, with no jump.
