// Takes the key marks that nothing needs out of an edited line.
//
// A mark is stranded when the ending that it was in has been cut, and only stays if it's needed.
// A section with no suffix needs its key to be in force. So does the spot that a repeat or a jump
// goes back to, if a mark just before the `:|` or the jump names a key, or that mark is refused.
import ./key_tracker { KeyTracker }
import ./syntax { KeyMark, Symbol, keeps_road_map }

// A key mark, and the part of the line from there to the next one. Marks are numbered from 1.
data Zone {
  mark: KeyMark,
  stays: Bool,                  // whether the mark does
  wanted: Int? = none,          // the key that has to be in force in this zone
  turns_back_to: Size? = none,  // the zone that the music goes back to, if it does so right here
}

// Zone 0 comes before any mark, and is in the key that every line starts in.
type Survey {
  stranded: read Set<KeyMark>,
  keys: KeyTracker,
  zones: List<Zone> = [Zone { mark: KeyMark { key: 0 }, stays: true }],
}

// Notes that the music goes back to zone `to` right after the marks from `first` on.
fn Survey.turn_back(edit self, first: Size, to: Size) {
  for at in first..@zones.size {
    @zones[at].turns_back_to = to
    if @zones[at].stays { @zones[to].wanted = @zones[at].mark.key }
  }
}

// Returns the first of the marks that come after all of the symbols' music.
fn Survey.follow(edit self, symbols: [Symbol]) -> Size {
  var first = @zones.size
  for symbol in symbols {
    here = @keys.here.marks
    match symbol {
      :section(playing, suffix) => if suffix.is_empty() { @zones[here].wanted = playing.key }
      :repeat(_, body) => @turn_back(@follow(body), here)
      :ending(_, body) => _ = @follow(body)
      :jump(jump) => if @keys.landing(jump) is some(spot) { @turn_back(first, spot.marks) }
      :sign(_) | :coda => {}
      :key(mark) => @zones.push(Zone { mark, stays: not @stranded.has(mark) })
    }

    @keys.move_past(symbol)
    if not symbol.is_silent() { first = @zones.size }
  }

  first
}

// Chooses a mark that names `key`, from those after zone `settled` and up to zone `last`.
//
// The latest is best, unless the music turns back there. Then the zone that it goes back to needs
// the key as well, which is likelier if that zone's own mark names it.
fn Survey.best_mark(self, key: Int, settled: Size, last: Size) -> Size? {
  var goes_on: Size? = none, returns_to_key: Size? = none, returns: Size? = none
  for at in settled + 1..=last {
    if @zones[at].mark.key != key { continue }
    match @zones[at].turns_back_to {
      none => goes_on = at
      some(to) if to >= settled => {}  // The mark would be a key change that's lost.
      some(to) if @zones[to].mark.key == key => returns_to_key = at
      some(_) => returns = at
    }
  }

  goes_on else returns_to_key else returns
}

// Keeps a stranded mark to put `key` in force in zone `at`, unless it already is. If none can, the
// line won't pass its check.
fn Survey.supply(edit self, key: Int, at: Size) {
  if @zones[at].stays { return }
  settled = @zones[..at].find_last_where(zone => zone.stays or zone.wanted is not none)
    else panic("zone 0 stays")
  if (@zones[settled].wanted else @zones[settled].mark.key) == key { return }

  chosen = @best_mark(key, settled, at) else return
  @zones[chosen].stays = true
  if @zones[chosen].turns_back_to is some(to) { @zones[to].wanted = key }
}

fn needless_marks(line: [Symbol], stranded: Set<KeyMark>) -> Set<KeyMark> {
  var survey = Survey { stranded, keys: KeyTracker() }
  _ = survey.follow(line)

  // Keeping a mark can only add to what's wanted on its left.
  for at in reverse 0..survey.zones.size {
    if survey.zones[at].wanted is some(key) { survey.supply(key, at) }
  }

  Set.of(survey.zones.filter_map(zone => if zone.stays { none } else { zone.mark }))
}

fn without_marks(symbols: [Symbol], marks: Set<KeyMark>) -> List<Symbol> {
  claim keeps_road_map(result, symbols)

  symbols.flat_map(symbol => match symbol {
    :repeat(repeat, body) => [:repeat(repeat, without_marks(body, marks))]
    :ending(passes, body) => [:ending(passes, without_marks(body, marks))]
    :key(mark) if marks.has(mark) => []
    else => [symbol]
  })
}

// The line, less those of its stranded marks that nothing needs.
pub fn without_needless_marks(line: [Symbol], stranded: Set<KeyMark>) -> List<Symbol> {
  claim keeps_road_map(result, line)

  without_marks(line, needless_marks(line, stranded))
}
