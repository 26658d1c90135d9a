// A model: a player who moves a finger along the words of a written line. It follows README.md and
// NOTES.md, and shares no code with the program.
import ./form { Pass, Playing }

// `spare_passes` are those after which the player turned back at a repeat's end.
pub data Reading { order: List<Playing> = [], spare_passes: List<Pass> = [] }

// `word` is where its `|:` is, and `start` is how much had been played when this pass began.
data OpenRepeat { word: Int, pass: Int, start: Int }

fn number(text: Str) -> Int { text.to_int() else panic("{text} isn't a number") }

fn opens(word: Str) -> Bool { word == "|:" or word.starts_with("[") }

pub fn passes_of(ending: Str) -> List<Int> { ending[1..].split(',').map(pass => number(pass)) }

// Where the repeat or the ending that begins at `open` is closed.
pub fn closing(words: [Text], open: Int) -> Int {
  var at = open + 1
  while words[at] != "]" and not words[at].starts_with(":|") {
    if opens(words[at]) { at = closing(words, at) }
    at += 1
  }

  at
}

// Where the repeat or the ending that's directly around this word begins.
pub fn enclosing(words: [Text], at: Int) -> Int? {
  for open in reverse 0..at {
    if opens(words[open]) and closing(words, open) > at { return open }
  }

  none
}

pub fn times_of(words: [Text], open: Int) -> Int {
  var at = open + 1, times = 2
  while not words[at].starts_with(":|") {
    if words[at].starts_with("[") {
      for pass in passes_of(words[at]) { times = max(times, pass) }
    }

    if opens(words[at]) { at = closing(words, at) }
    at += 1
  }

  if words[at].strip_prefix(":|x") is some(count) { number(count) } else { times }
}

pub fn key_at(words: [Text], at: Int) -> Int {
  mark = words[..at].last_where(earlier => earlier.starts_with("(key ")) else return 0
  number(mark[5..mark.size - 1])
}

// A section with no suffix is in the key of the nearest mark to its left.
fn playing_at(words: [Text], at: Int) -> Playing {
  word = words[at]
  if word.bytes.find_where(byte => byte is '+' | '-') is some(suffix) {
    return Playing { section: word[..suffix], key: number(word[suffix..]) }
  }

  Playing { section: word, key: key_at(words, at) }
}

fn is_section(word: Str) -> Bool { word[0].is_letter() }

// Where the finger goes back to, if it does so after this word with no section written between.
fn turns_back_to(words: [Text], at: Int) -> Int? {
  if enclosing(words, at) is some(open) {
    is_last = words[open] == "|:" and not words[at..closing(words, open)].any(is_section)
    return if is_last { open } else { none }
  }

  next = at + try words[at..].find_where(word => is_section(word) or word.starts_with("(D."))
  if is_section(words[next]) { return none }
  from = if words[next].starts_with("(D.C.") {
    0
  } else {
    try words[..next].find_last_where(word => word == "(segno)")
  }

  from + try words[from..next].find_where(is_section)
}

// Whether this mark changes the key for music that's played again, which goes back to its old key.
fn is_lost_key_change(words: [Text], at: Int) -> Bool {
  words[at].starts_with("(key ")
    and turns_back_to(words, at) is some(back)
    and key_at(words, at + 1) != key_at(words, back)
}

// Whether an earlier ending has just this one's passes, with only endings and marks between them.
fn is_doubled_ending(words: [Text], at: Int) -> Bool {
  if not words[at].starts_with("[") { return false }
  for earlier, word in words[..at] {
    if not word.starts_with("[") { continue }
    var next: Int = earlier
    while next < at and words[next][0] is '[' | '(' {
      next = if opens(words[next]) { closing(words, next) + 1 } else { next + 1 }
    }

    if next == at and Set.of(passes_of(word)) == Set.of(passes_of(words[at])) { return true }
  }

  false
}

// The first word that the player would take for a slip of the pen.
pub fn first_slip(words: [Text]) -> Int? {
  for at in 0..words.size {
    if is_lost_key_change(words, at) or is_doubled_ending(words, at) { return at }
  }

  none
}

// Plays the words from `from` up to `until`. Either may be inside a repeat on the way back, so the
// finger follows the line from its start.
fn Reading.play(edit self, words: [Text], from: Int, until: Int, is_going_back: Bool) {
  var repeats = List<OpenRepeat>(), at = 0
  while at < until {
    word = words[at]
    if word == "|:" {
      pass = if is_going_back or at < from { times_of(words, at) } else { 1 }
      repeats.push(OpenRepeat { word: at, pass, start: @order.size })
    } else if word.starts_with(":|") {
      open = repeats.pop() else panic("no repeat is open")
      times = times_of(words, open.word)
      if open.pass < times {
        @spare_passes.push(Pass { start: open.start, end: @order.size, number: open.pass, times })
        repeats.push(OpenRepeat { ..open, pass: open.pass + 1, start: @order.size })
        at = open.word
      }
    } else if word.starts_with("[") {
      if not passes_of(word).has(repeats[repeats.size - 1].pass) { at = closing(words, at) }
    } else if word[0].is_letter() and at >= from {
      @order.push(playing_at(words, at))
    }

    at += 1
  }
}

// Whether no ending around this word is skipped on its repeat's last pass.
fn is_on_way_back(words: [Text], place: Int) -> Bool {
  var last_pass = 0
  for at, word in words[..place] {
    if not opens(word) or closing(words, at) < place { continue }
    if word == "|:" {
      last_pass = times_of(words, at)
    } else if not passes_of(word).has(last_pass) {
      return false
    }
  }

  true
}

// The one such sign before the jump that no other jump has used.
fn own_sign(words: [Text], sign: Str, jump: Int, used: Set<Int>) -> Int? {
  [only] = List.filled_by(jump, at => Int(at)).filter(at => words[at] == sign and not used.has(at))
    else return none
  only
}

// Returns none if the signs and the jumps don't match up. The repeats have to be well formed.
pub fn sight_read(words: [Text]) -> Reading? {
  var reading = Reading {}, used = Set<Int>(), resume = 0
  for at, word in words {
    if not word.starts_with("(D.") { continue }
    var from = 0, until: Int = at
    if word.starts_with("(D.S.") {
      from = try words[..at].find_last_where(earlier => earlier == "(segno)")
      used.add(from)
    }

    if word.ends_with("al coda)") {
      if not words[at + 1..].any(later => later[0].is_letter()) { return none }
      until = try own_sign(words, "(to coda)", at, used)
    } else if word.ends_with("al fine)") {
      if not words[at + 1..].all(later => later.starts_with("(key ")) { return none }
      until = try own_sign(words, "(fine)", at, used)
    }

    used.add(until)
    reading.play(words, resume, at, false)
    size = reading.order.size
    reading.play(words, from, until, true)
    if reading.order.size == size { return none }
    resume = at + 1
  }

  for at, word in words {
    if word is "(segno)" | "(to coda)" | "(fine)" {
      if not used.has(at) or not is_on_way_back(words, at) { return none }
    }
  }

  reading.play(words, resume, words.size, false)
  reading
}
