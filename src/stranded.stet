// Finds the key marks that an edited line still needs, of those from endings that have gone.
//
// A section with no suffix needs its key to be in force. So does the place that a repeat or a jump
// goes back to, if a mark just before the `:|` or the jump names a key, or that mark is refused.
import ./key_tracker { KeyTracker }
import ./syntax { Symbol }

// A place in the line is known by the last mark to its left.
data Mark {
  key: Int,
  is_written: Bool,
  wanted: Int? = none,          // the key that has to be in force between here and the next mark
  turns_back_to: Size? = none,  // where the music goes from here, if it's back
}

// The first mark stands for the key that every line starts in.
type Survey { marks: List<Mark> = [Mark { key: 0, is_written: true }], keys: KeyTracker }

// Notes that the music goes back to `place` right after the marks from `first` on.
fn Survey.turn_back(edit self, first: Size, place: Size) {
  for at in first..@marks.size {
    @marks[at].turns_back_to = place
    if @marks[at].is_written { @marks[place].wanted = @marks[at].key }
  }
}

// Returns the first of the marks that come after all of the symbols' music.
fn Survey.follow(edit self, symbols: [Symbol]) -> Size {
  var first = @marks.size
  for symbol in symbols {
    here = @keys.here.marks
    match symbol {
      :section(playing, suffix) => if suffix.is_empty() { @marks[here].wanted = playing.key }
      :repeat(_, body) => @turn_back(@follow(body), here)
      :ending(_, body) => _ = @follow(body)
      :jump(jump) => if @keys.landing(jump) is some(spot) { @turn_back(first, spot.marks) }
      :sign(_) | :coda => {}
      :key(key) => @marks.push(Mark { key, is_written: true })
      :stranded_key(key) => @marks.push(Mark { key, is_written: false })
    }

    @keys.move_past(symbol)
    if symbol is :section(_, _) | :repeat(_, _) | :ending(_, _) | :jump(_) { first = @marks.size }
  }

  first
}

// Writes a stranded mark to put `key` in force after the mark at `place`, unless it already is. If
// none can, the line won't pass its check.
fn Survey.supply(edit self, key: Int, place: Size) {
  if @marks[place].is_written { return }
  settled = @marks[..place].find_last_where(mark => mark.is_written or mark.wanted is not none)
    else panic("the first mark is written")
  if (@marks[settled].wanted else @marks[settled].key) == key { return }

  // The latest is best, but one that turns back needs its key there too, which it may have had.
  var best: (Bool, Bool, Size)? = none
  for at in settled + 1..=place {
    back = @marks[at].turns_back_to
    if @marks[at].key != key or (back is some(to) and to >= settled) { continue }
    rank = (back is none, back is some(to) and @marks[to].key == key, at)
    best = max(rank, best else rank)
  }

  (_, _, chosen) = best else return
  @marks[chosen].is_written = true
  if @marks[chosen].turns_back_to is some(to) { @marks[to].wanted = key }
}

// Says whether to write each of the line's key marks, stranded or not, from left to right.
pub fn marks_to_write(line: [Symbol]) -> List<Bool> {
  var survey = Survey { keys: KeyTracker() }
  _ = survey.follow(line)

  // Writing a mark can only add to what's wanted on its left.
  for place in reverse 0..survey.marks.size {
    if survey.marks[place].wanted is some(key) { survey.supply(key, place) }
  }

  survey.marks[1..].map(mark => mark.is_written)
}
