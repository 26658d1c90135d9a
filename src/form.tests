import random
import scan
import ./notation
import ./player { Reading }
import ./samples
import ./unfolding { performance_of, played }

test "each kind of jump is taken once" {
  expect played("A B (D.C.)") == "A B A B"
  expect played("A (segno) B (D.S.) C") == "A B B C"
  expect played("A (fine) B (D.C. al fine)") == "A B A"
  expect played("A (segno) B (to coda) C (D.S. al coda) D") == "A B C B D"
  expect played("A (Segno) B (To  Coda) C (D.S. al Coda) (key 0) (CODA) D") == "A B C B D"
}

test "on the way back a repeat has only its last pass, but the coda's repeats are all played" {
  expect played("|: A [1 B] [2 C] :| (D.C.)") == "A B A C A C"
  expect played("|: A (to coda) [1 B] [2 C] :| (D.C. al coda) |: D :|") == "A B A C A D D"
  expect played("|: A (segno) B [1 C] [2 D (fine)] :| E (D.S. al fine)") == "A B C A B D E B D"
}

test "the way back is in the keys that are written there" {
  expect played("(segno) A (to coda) (key +2) B (D.S. al coda) C") == "A B+2 A C+2"
}

test "a jump that has been taken is passed by on a later way back" {
  expect played("A (D.C.) (D.C.) (D.C.)") == "A A A A"
  expect played("(segno) A (to coda) B (D.S. al coda) C (D.S.)") == "A B A C A B C"
  expect played("(segno) A (D.S.) (segno) B (D.S.)") == "A A B B"
  expect played("A (to coda) B (D.C.) (D.C. al coda) C") == "A B A B A C"
  expect played("A (to coda) B (D.C. al coda) C (to coda) D (D.C. al coda) E")
    == "A B A C D A B C E"
}

test "signs and jumps that don't match up are refused" {
  expect played("A (D.S.) (segno) B") fails Problem.no_segno
  expect played("A (to coda) B (D.C. al coda) C (D.C. al coda) D") fails Problem.no_to_coda
  expect played("A (D.C. al fine)") fails Problem.no_fine
  expect played("(segno) A (D.C.)") fails Problem.unused_segno
  expect played("(segno) A (segno) B (D.S.)") fails Problem.unused_segno
  expect played("A (to coda) B (D.C.) C") fails Problem.unused_to_coda
  expect played("A (to coda) B (to coda) (D.C. al coda) C") fails Problem.unused_to_coda
  expect played("A (fine) B (D.C.)") fails Problem.unused_fine
  expect played("|: A [1 B (fine)] [2 C] :| (D.C. al fine)") fails Problem.hidden_sign
  expect played("A (to coda) B (segno) C (D.S. al coda) D") fails Problem.empty_return
  expect played("(D.C.) A") fails Problem.empty_return
  expect played("A (to coda) B (D.C. al coda)") fails Problem.no_coda
  expect played("A (fine) B (D.C. al fine) C") fails Problem.after_fine
}

test "an order may be as long as the limit, and no longer" {
  (purpose, limit) = each((Purpose.play, 1_000_000), (Purpose.cut, 10_000))
  var performance = Performance { order: List.filled(limit - 1, Playing { section: "" }) }
  performance.extend([Playing { section: "A" }], purpose)
  expect performance.extend([Playing { section: "A" }], purpose) fails TooLong { .. }
}

test "every pass but a repeat's last is spare, and none on the way back" {
  performance = performance_of("A |: |: B :| [1 C] :| (D.C.)")
  expect performance.spare_passes.map(pass => (pass.start, pass.end)) == [(1, 2), (1, 4), (4, 5)]
}

fn reading_of(words: [Text]) -> Reading? {
  items = notation.read_form(scan.new(words.join(" ")))
  performance = unfold(items) catch _ { return none }
  Reading { order: performance.order, spare_passes: performance.spare_passes }
}

fn mistake_column(words: [Text]) -> Int? {
  _ = notation.read_form(scan.new(words.join(" "))) catch e { return e.column }
  none
}

// A slip has to be refused where it's written, and any other line read as the player reads it.
fn expect_read_as_player(words: [Text]) {
  if player.first_slip(words) is some(slip) {
    expect mistake_column(words) == 1 + words[..slip].sum(word => word.size + 1)
  } else {
    expect reading_of(words) == player.sight_read(words)
  }
}

test "a form unfolds as a player would read it, with the same passes to spare" (seed: u64) {
  var rng = random.new(seed)
  words = samples.form_words(edit rng, 3)
  expect reading_of(words) == player.sight_read(words)
}

test "a form is refused just when it has a slip, or signs that a player couldn't follow" (
  seed: u64,
) {
  var rng = random.new(seed)
  for _ in 0..4 {
    jumps = samples.some_jumps(edit rng)
    words = samples.draft_words(edit rng, 2, jumps)
    expect_read_as_player(words)
  }
}

test "every short run of signs and jumps is followed or refused as a player would" {
  marks = [
    "(segno)", "(to coda)", "(fine)", "(D.C.)", "(D.S.)", "(D.C. al coda)", "(D.S. al coda)",
    "(D.C. al fine)", "(D.S. al fine)", "(key +2)",
  ]

  for code in 0..marks.size.pow(4) {
    var words = List<Text>()
    for place in 0..4 {
      words += [samples.names[place], marks[code / marks.size.pow(place) % marks.size]]
    }

    if not words[7].ends_with("al fine)") { words.push("E") }
    expect reading_of(words) == player.sight_read(words)
  }
}

test "every short repeat is played as a player would, or refused at its slip" {
  parts: List<List<Text>> = [
    ["B"],
    ["(segno)"],
    ["(key +2)"],
    ["(key 0)"],
    ["[1", "B", "]"],
    ["[1,2", "B", "]"],
    ["[2,1,2", "C", "]"],
    ["[2", "C", "(key 0)", "]"],
    ["|:", "[1", "D", "]", ":|x1"],
    ["|:", "D", "(key +2)", ":|"],
    ["[3", "|:", "D", "(key 0)", ":|x1", "]"],
  ]

  for code in 0..parts.size.pow(4) {
    var words: List<Text> = ["(key +2)", "|:", "A"]
    for place in 0..4 { words += parts[code / parts.size.pow(place) % parts.size] }
    words += [":|", "E"]
    if words.has("(segno)") { words.push("(D.S.)") }
    expect_read_as_player(words)
  }
}

test "every short run of key marks and jumps is played as a player would, or refused at its slip" {
  parts: List<List<Text>> = [
    ["A"],
    ["B+2"],
    ["(key +2)"],
    ["(key 0)"],
    ["(segno)"],
    ["(D.C.)"],
    ["(D.S.)"],
    ["|:", "C", "(segno)", "[2", "(key +2)", "D", "(key 0)", "]", ":|"],
  ]

  jump = each("(D.C.)", "(D.S.)")
  for code in 0..parts.size.pow(4) {
    var words = List<Text>()
    for place in 0..4 { words += parts[code / parts.size.pow(place) % parts.size] }
    expect_read_as_player(words + [jump, "E"])
  }
}
