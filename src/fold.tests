import random
import ./samples

fn order_of(line: Str) -> List<Playing> { form.unfold(notation.read_form(scan.new(line))).order }

fn folded(line: Str) -> Text { line_for(order_of(line)) }

test "repeats and endings are found" {
  expect folded("A") == "A"
  expect folded("Intro A B A B Tag") == "Intro |: A B :| Tag"
  expect folded("A A A A") == "|: A :|x4"
  expect folded("A A B A A B") == "|: |: A :| B :|"
  expect folded("A B A C D") == "|: A [1 B] [2 C] :| D"
  expect folded("A B A B A C") == "|: A [1,2 B] [3 C] :|x3"
  expect folded("A B C A B D A B C") == "|: A B [1,3 C] [2 D] :|x3"
  expect folded("A B C D A") == "A B C D A"
}

test "a jump is found, with its signs inside a repeat if they have to be" {
  line = each(
    "|: A B :| |: C D :| |: E F :| (D.C.) G",
    "A B (fine) C D E F (D.C. al fine)",
    "A (segno) B C (to coda) D E F G (D.S. al coda) |: H :|",
    "A (segno) |: B [1 C] [2 D] :| |: E F :| G (D.S.) H",
    "|: A (segno) B C D (to coda) E :| F G H I J (D.S. al coda) K",
  )

  expect folded(line) == line
}

test "a section in another key isn't a repeat" {
  expect folded("A A+2") == "A A+2"
  expect folded("A B A B A+2 B+2 A+2 B+2 C+2") == "|: A B :| (key +2) |: A B :| C"
}

test "the check refuses a line with another section, key or length, or one that's damaged" {
  order = order_of("A A B+2")
  expect unfolds_to("|: A :| B+2", order)
  expect not unfolds_to(
    each("|: A :| C+2", "|: A :| B", "A B+2", "|: A B+2", "A A B+2 (fine)"),
    order,
  )
}

test "every short order folds and comes back" {
  sections = [
    Playing { section: "A" },
    Playing { section: "A", key: -1 },
    Playing { section: "x2" },
  ]
  for size in 1..=7 {
    for code in 0..3.pow(size) {
      order = List.filled_by(size, place => sections[code / 3.pow(place) % 3])
      expect order_of(line_for(order)) == order
    }
  }
}

test "an edited order folds and comes back" (seed: u64) {
  var rng = random.new(seed)
  var order = order_of(samples.form_words(edit rng, 2).join(" "))
  for _ in 0..rng.below(3) { order.swap(rng.below(order.size), rng.below(order.size)) }
  expect order_of(line_for(order)) == order
}

test "a long order is folded a window at a time" {
  expect folded("|: A B C D E :|x120") == "|: A B C D E :|x100 |: A B C D E :|x20"
}
