# Notes

## Open questions
- **Is an essential section kept if it's heard once?** We say yes, in any key: a cut may drop its
  repeats, but never its only playing. The stricter reading would protect every playing.
- **Are repeats played again after a D.C. or D.S.?** We follow the usual convention: on the way back
  each repeat is played once, with its last ending.
- **May a cut drop a D.C. or D.S.?** We say no, since the spec speaks only of dropping repeats.

## Rules that must always hold
1. A folded line unfolds to exactly the same sections in the same keys.
2. Each jump is taken only once, so every form ends.
3. A suggested cut meets the time limit.
4. A suggested cut keeps every section marked essential.
5. A cut drops only whole passes of repeats, and I'm never told that nothing fits when a cut does.
6. Bar numbers and times run on from one section to the next, with no gap, overlap or drift.
