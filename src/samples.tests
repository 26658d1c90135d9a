// Random forms for the tests, as the words of their lines, and random wishes for their cuts.
import random { Rng }
import ./form { Stretch }
import ./plan { Wishes }
import ./player

pub const names: List<Text> = ["A", "B", "C", "D", "E"]

fn one_of(edit rng: Rng, choices: [Str]) -> Text { choices[rng.below(choices.size)] }

fn section(edit rng: Rng) -> Text {
  suffix = if rng.below(5) == 0 { one_of(edit rng, ["+2", "+2", "-1", "+0"]) } else { "" }
  names[rng.below(names.size)] + suffix
}

// Its endings may be shared, out of order or before its body, and it may have no count.
fn repeat(edit rng: Rng, depth: Int) -> List<Text> {
  times = [1, 2, 2, 2, 2, 3, 3, 3, 4][rng.below(9)]
  var endings = List.filled(3, List<Text>()), parts = List<List<Text>>()
  for pass in 1..=times {
    if rng.below(2) == 0 { endings[rng.below(3)].push("{pass}") }
  }

  has_count = rng.below(3) > 0
  needs_body = endings.sum(passes => passes.size) < max(times, 2)
  if needs_body or rng.below(4) > 0 { parts.push(music(edit rng, depth - 1)) }
  for passes in endings {
    if passes.is_empty() { continue }
    inner_depth = if rng.below(4) == 0 { depth - 1 } else { 0 }
    parts.push(["[{passes.join(",")}"] + music(edit rng, inner_depth) + ["]"])
  }

  if rng.below(5) == 0 { rng.shuffle(edit parts) }
  ["|:"] + parts.flat_map(part => part) + [if has_count { ":|x{times}" } else { ":|" }]
}

// One to three sections or repeats.
fn music(edit rng: Rng, depth: Int) -> List<Text> {
  var words = List<Text>()
  for _ in 0..=rng.below(3) {
    if depth == 0 or rng.below(2) == 0 {
      words.push(section(edit rng))
    } else {
      words += repeat(edit rng, depth)
    }
  }

  words
}

fn insert_anywhere(edit rng: Rng, edit words: List<Text>, mark: Str) {
  words.insert(rng.below(words.size + 1), mark)
}

// Up to three jumps, of which only the last may end the piece.
pub fn some_jumps(edit rng: Rng) -> List<Text> {
  count = rng.below(4)
  List.filled_by(count, at => {
    from = one_of(edit rng, ["D.C.", "D.S."])
    until = one_of(edit rng, ["", " al coda", if at == count - 1 { " al fine" } else { "" }])
    "({from}{until})"
  })
}

// A form whose signs and key marks may be anywhere, even inside repeats and endings, so its jumps
// may not be able to use them.
pub fn draft_words(edit rng: Rng, depth: Int, jumps: [Text]) -> List<Text> {
  var words = music(edit rng, depth) + music(edit rng, depth - 1)
  for jump in jumps {
    if jump.starts_with("(D.S.") and (not words.has("(segno)") or rng.below(4) > 0) {
      insert_anywhere(edit rng, edit words, "(segno)")
    }

    if jump.ends_with("coda)") { insert_anywhere(edit rng, edit words, "(to coda)") }
    if jump.ends_with("fine)") { insert_anywhere(edit rng, edit words, "(fine)") }
    words.push(jump)
    if not jump.ends_with("fine)") and rng.below(5) > 0 { words += music(edit rng, depth) }
  }

  for _ in 0..rng.below(3) {
    mark = one_of(edit rng, ["(key +2)", "(key -1)", "(key 0)"])
    insert_anywhere(edit rng, edit words, mark)
  }

  words
}

// A valid form, whose repeats are nested no deeper than `depth`.
pub fn form_words(edit rng: Rng, depth: Int) -> List<Text> {
  jumps = some_jumps(edit rng)
  loop {
    words = draft_words(edit rng, depth, jumps)
    if player.sight_read(words) is not none and player.first_slip(words) is none { return words }
  }
}

// Up to `most` stretches of an order, most of them short.
fn stretches(edit rng: Rng, size: Size, most: Size) -> List<Stretch> {
  List.filled_by(rng.below(most + 1), _ => {
    start = rng.below(size)
    longest = if rng.below(4) == 0 { size } else { 3 }
    Stretch { start, end: min(start + 1 + rng.below(longest), size) }
  })
}

// Wishes for an order of this size. They may offer all of it, in up to four parts.
pub fn wishes(edit rng: Rng, size: Size) -> Wishes {
  drop = stretches(edit rng, size, 3)
  keep = stretches(edit rng, size, 2)
    .filter(kept => drop.all(dropped => dropped.end <= kept.start or kept.end <= dropped.start))
  if rng.below(4) > 0 {
    return Wishes { keep, drop, offer: stretches(edit rng, size, 4) }
  }

  edges = Set.of([0, rng.below(size), rng.below(size), rng.below(size), size]).keys().sorted()
  offer = List.filled_by(edges.size - 1, at => Stretch { start: edges[at], end: edges[at + 1] })
  Wishes { keep, drop, offer }
}

fn is_in_repeat(words: [Text], mark: Str) -> Bool {
  at = words.find_where(word => word == mark) else return false
  words[..at].count(word => word == "|:") > words[..at].count(word => word.starts_with(":|"))
}

test "valid forms often have each part of the notation" {
  var rng = random.new(1)
  forms = List.filled_by(200, _ => form_words(edit rng, 2))
  for mark in ["(segno)", "(to coda)", "(fine)", "(key +2)", "[1,3", ":|", ":|x1"] {
    expect forms.count(words => is_in_repeat(words, mark)) >= 10
  }

  expect forms.count(words => words.count(word => word.ends_with("al coda)")) >= 2) >= 5
  expect forms.count(words => words.count(word => word == "(segno)") >= 2) >= 5
}
