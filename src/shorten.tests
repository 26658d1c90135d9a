import random
import scan
import ./notation
import ./player
import ./samples

fn fates_without(passes: [Pass], size: Size) -> List<Fate> {
  var fates = List.filled(size, Fate.played)
  for pass in passes {
    for at in pass.start..pass.end { fates[at] = :pass(pass) }
  }

  fates
}

// Drops some of the line's spare passes, which are counted from 1 in the order that they end.
fn without(numbers: [Int], text: Str) -> Text {
  line = notation.read_line(scan.new(text))
  performance = form.unfold(syntax.form_of(line))
  dropped = numbers.map(number => performance.spare_passes[number - 1])
  line_after(line, performance, fates_without(dropped, performance.order.size)).text
}

test "a shortened repeat shows a count only if it needs one" {
  expect without([1], "|: Jam :|x4") == "|: Jam :|x3"
  expect without([1, 3], "|: Jam :|x4") == "|: Jam :|"
  expect without([1], "|: A [4 B] :|x4") == "|: A [3 B] :|"
  expect without([1], "|: A [4 B] :|x5") == "|: A [3 B] :|x4"
}

test "endings are renumbered where they stand, and one that's no longer played goes" {
  expect without([2], "|: A [1,3 B] [2 C] [4 D] :|") == "|: A [1,2 B] [3 D] :|"
  expect without([2], "|: [4 D] A [3,1 B] [2 C] :|") == "|: [3 D] A [2,1 B] :|"
  expect without([2], "|: A [1 |: B :|] [2 C] [3 C] :|") == "|: A [1 C] [2 C] :|"
}

test "a repeat that's cut to one pass loses its marks, but not one that I wrote that way" {
  expect without([1], "|: Verse [1 Turn] [2 Lift] :|") == "Verse Lift"
  expect without([1], "|: A |: B [1 C] :|x1 [2 |: D [1 E] :|] :|")
    == "A |: B [1 C] :|x1 |: D [1 E] :|"
}

test "signs stay where they were in a shortened repeat, and a coda's repeats are shortened too" {
  line = "|: A (segno) B [1 C] [2 D (to coda)] :| E (D.S. al coda) (coda) |: A :|x3"
  expect without([1, 2], line) == "A (segno) B D (to coda) E (D.S. al coda) (coda) |: A :|"
}

test "a key mark outlives its ending if later music is in its key" {
  expect without([1], "|: A [1 B (key +2)] [2 C] :| D") == "A (key +2) C D"
  expect without([1], "|: A [1 (key +1) B (key +2)] [2 C] [3 D] :|")
    == "|: A (key +2) [1 C] [2 D] :|"
  expect without([2], "|: [1 |: (key +2) B :|] A+0 :| (D.C.) D") == "(key +2) A+0 (D.C.) D"
  expect without([2], "|: A [2 |: B [1 C (key +2)] :|] :| D") == "|: A [2 B (key +2)] :| D"
  expect without([1], "|: A [1 B (key +2)] :| |: (key +5) C (key +2) :|")
    == "A (key +2) |: (key +5) C (key +2) :|"
}

test "a key mark goes with its ending if nothing needs it" {
  expect without([1], "D D |: A [1 (key +2) B (key 0)] [2 C] :|") == "D D A C"
  expect without([1], "|: A [1 (key +2) B] [2 (key 0) C] :|") == "A (key 0) C"
  expect without([1], "D D |: A [1 (key +2) B] :|x3 C+1") == "D D |: A :| C+1"
  expect without([1, 2], "D D |: A [1 (key +2) B] [2 (key 0) C] [3 E] :|") == "D D A E"
  expect without([1], "D D |: A [1 (key +2) B] :| |: (key +5) C :|") == "D D A |: (key +5) C :|"
}

test "a key mark stays if a mark before a jump or a :| would be refused without it" {
  expect without([1], "|: A [1 B (key +2)] :| (segno) C+1 (key +2) (D.S.)")
    == "A (key +2) (segno) C+1 (key +2) (D.S.)"
  expect without([1, 2], "|: A [1 B (key +2)] :| |: (key +5) C [1 D (key +2)] :|x3 E")
    == "A (key +2) |: (key +5) C (key +2) :| E"
  expect without([1, 2], "|: A [1 B (key +2)] :| |: (key +5) C [1 D (key 0)] :|x3 E")
    == "A |: (key +5) C (key 0) :| E"
}

test "of two marks that name the key that's needed, the later stays unless it would be refused" {
  line = "|: A [1 B (key +2)] [2 C+1] [3 D (key +2)] :|x4 E"
  expect without([1, 3], line) == "|: A (key +2) [1 C+1] :| E"
  expect without([1, 3], line.replace(":|", "C+1 :|")) == "|: A [1 C+1] (key +2) C+1 :| E"
}

test "an inner repeat is shortened if it's left the same each time that it's played" {
  line = "C C |: |: A :|x3 B :|x2"
  expect without([1, 4], line) == "C C |: |: A :| B :|x2"
  expect without([1, 5], line) == "C C |: |: A :| B :|x2"
  expect without([3, 4], line) == "C C |: A :| B"
  expect without([1], "C C |: A [1 |: B :|] :|") == "C C |: A [1 B] :|"
}

test "the line is folded if an inner repeat is cut unevenly" {
  expect without([1], "C C |: |: A :| B :|") == "|: C :| |: A [1,3 B] :|x3"
  expect without([1, 5], "|: |: A [1 B] [2 C] :|x3 :|") == "|: A [1 C] [3 B] :|x4"
}

test "the line is folded if the edit would leave a slip that's refused" {
  expect without([1], "|: A [1,2 B] [2 C] [3 D] :|") == "|: A [1 B C] [2 D] :|"
  expect without([1], "|: A [1 B (key +2)] :|x3 C") == "|: A :| C+2"
  expect without([1, 3], "|: |: A [2 B (key +2)] :| :| C") == "|: A B :| C+2"
  expect without([1], "|: A [2 B (key +2)] :| (D.C.) C") == "|: A B :| C+2"
}

// A model: an arranger who edits the words of a line by hand. `lost` has each pass that goes, as
// the word that opens its repeat and its number.
data HandEdit { words: List<Text>, lost: Set<(Int, Int)> }

fn HandEdit.new(edit rng: random.Rng) -> HandEdit {
  var words = samples.form_words(edit rng, 3).flat_map(word => {
    if rng.below(8) == 0 { [["(key 0)", "(key +2)"][rng.below(2)], word] } else { [word] }
  })

  HandEdit.of(edit rng, words)
}

// Strikes out the line's slips, and chooses some passes to lose.
fn HandEdit.of(edit rng: random.Rng, take words: List<Text>) -> HandEdit {
  while player.first_slip(words) is some(at) { _ = words.remove(at) }

  var lost = Set<(Int, Int)>()
  for at, word in words {
    if word != "|:" { continue }
    for pass in 1..player.times_of(words, at) {
      if rng.below(3) == 0 { lost.add((at, pass)) }
    }
  }

  HandEdit { words, lost }
}

// Every playing of the lost passes. To tell which repeat a pass is of, the player reads a second
// line, whose repeats each begin with a section that's named for its place.
fn HandEdit.dropped(self, reading: player.Reading) -> List<Pass> {
  var labeled = List<Text>(), dropped = List<Pass>()
  for at, word in @words {
    labeled.push(word)
    if word == "|:" { labeled.push("Repeat+{at}") }
  }

  labels = player.sight_read(labeled) else panic("the form is valid")
  for index, pass in labels.spare_passes {
    if @lost.has((labels.order[pass.start].key, pass.number)) {
      dropped.push(reading.spare_passes[index])
    }
  }

  dropped
}

fn HandEdit.around(self, at: Int) -> Int {
  player.enclosing(@words, at) else panic("the word is in no repeat")
}

fn HandEdit.new_number(self, repeat: Int, pass: Int) -> Int {
  pass - @lost.count(((open, number)) => open == repeat and number < pass)
}

fn HandEdit.new_passes(self, ending: Int) -> List<Text> {
  repeat = @around(ending)
  player.passes_of(@words[ending])
    .filter(pass => not @lost.has((repeat, pass)))
    .map(pass => "{@new_number(repeat, pass)}")
}

// Edits each repeat and its endings in place. A word that's struck out is left as "".
fn HandEdit.with_new_counts(self) -> List<Text> {
  var words = @words
  for open in Set.of(@lost.map(((repeat, _)) => repeat)) {
    close = player.closing(@words, open)
    times = @new_number(open, player.times_of(@words, open))
    var needs_count = times != 2
    for at in open..close {
      if not @words[at].starts_with("[") or @around(at) != open { continue }
      if @new_passes(at).has("{times}") { needs_count = false }
      words[at] = if times == 1 { "" } else { "[{@new_passes(at).join(",")}" }
      if times == 1 { words[player.closing(@words, at)] = "" }
    }

    words[close] = if times == 1 { "" } else if needs_count { ":|x{times}" } else { ":|" }
    if times == 1 { words[open] = "" }
  }

  words
}

// An edited line, with the places of the key marks that were in endings that have gone.
data Draft { words: List<Text>, stranded: List<Int> }

fn HandEdit.draft(self) -> Draft {
  var words = @with_new_counts(), stranded = List<Int>()
  for open, word in @words {
    if not word.starts_with("[") or not @new_passes(open).is_empty() { continue }
    for at in open..=player.closing(@words, open) {
      if words[at].starts_with("(key") { stranded.push_unique(at) } else { words[at] = "" }
    }
  }

  Draft { words, stranded }
}

// Each way to choose the stranded marks that stay.
fn Draft.choices(self) -> List<List<Int>> {
  var choices: List<List<Int>> = [[]]
  for mark in @stranded { choices += choices.map(staying => staying + [mark]) }
  choices
}

fn Draft.keeping(self, staying: [Int]) -> List<Text> {
  var words = @words
  for at in @stranded {
    if not staying.has(at) { words[at] = "" }
  }

  words.filter(word => word != "")
}

fn Draft.plays(self, staying: [Int], order: [form.Playing]) -> Bool {
  words = @keeping(staying)
  player.sight_read(words)?.order == order and player.first_slip(words) is none
}

// It has to be the edited line if any choice of marks makes that right, with none that could go.
fn HandEdit.expect_same_line(self) {
  reading = player.sight_read(@words) else panic("the form is valid")
  fates = fates_without(@dropped(reading), reading.order.size)
  left = plan.carry_out(reading.order, fates)

  line = notation.read_line(scan.new(@words.join(" ")))
  printed = line_after(line, form.unfold(syntax.form_of(line)), fates)
  draft = @draft()
  choices = draft.choices()
  expect printed.is_folded == not choices.any(staying => draft.plays(staying, left))
  if not printed.is_folded {
    staying = choices.first_where(
      each => draft.keeping(each).join(" ").replace(" ]", "]") == printed.text
    ) else panic("{printed.text} isn't an edit of {@words.join(" ")}")
    expect draft.plays(staying, left)
    expect not staying.any(mark => draft.plays(staying.filter(other => other != mark), left))
  } else {
    expect printed.text == fold.line_for(left)
  }
}

test "a line is edited as it would be by hand, and is only folded if that leaves a slip" (
  seed: u64,
) {
  var rng = random.new(seed)
  HandEdit.new(edit rng).expect_same_line()
}

// A few repeats with many key marks. Most sections have a suffix, and so don't need a mark.
fn crowded_words(edit rng: random.Rng, depth: Int) -> List<Text> {
  var words = List<Text>()
  for _ in 0..=rng.below(2) {
    key: Text = ["(key 0)", "(key +2)"][rng.below(2)]
    if rng.below(3) == 0 { words.push(key) }
    if depth == 0 or rng.below(4) == 0 {
      words.push(["A", "B+1", "C+1"][rng.below(3)])
    } else {
      words += ["|:"] + crowded_words(edit rng, depth - 1)
      words += ["[1", "D+1", ["(key 0)", "(key +2)"][rng.below(2)], "]"]
      if rng.below(3) == 0 { words.push(key) }
      words.push([":|", ":|x3"][rng.below(2)])
    }
  }

  words
}

test "a short line that's crowded with key marks is edited as it would be by hand" (seed: u64) {
  var rng = random.new(seed)
  for _ in 0..10 {
    var words = crowded_words(edit rng, 1 + rng.below(2)) + ["(segno)"] + crowded_words(edit rng, 1)
    words += [["(key 0)", "(key +2)"][rng.below(2)], "(D.S.)"] + crowded_words(edit rng, 0)
    HandEdit.of(edit rng, words).expect_same_line()
  }
}

test "most of the random lines are changed, and a few are left with a slip" {
  var rng = random.new(1)
  edits = List.filled_by(100, _ => HandEdit.new(edit rng))
  expect edits.count(by_hand => by_hand.draft().keeping([]) != by_hand.words) >= 60
  expect 2
    <= edits.count(by_hand => player.first_slip(by_hand.draft().keeping([])) is not none)
    <= 10
}
