import random
import scan
import ./notation
import ./player
import ./samples

fn rewritten(text: Str) -> Text { line(notation.read_form(scan.new(text))) }

test "a tidy line is written as it was read" {
  text = each(
    "Intro |: A [1,2 B] [3 C-1] :|x3 |: D :|x1",
    "A (segno) |: B (to coda) C :| (D.S. al coda) D",
    "A+2 B+2 (fine) C (D.C. al fine)",
  )

  expect rewritten(text) == text
}

test "three sections in a row in one key get a key mark" {
  expect rewritten("A |: A+2 B+2 :| C+2 D+5 E") == "A (key +2) |: A B :| C D+5 (key 0) E"
  expect rewritten("|: A-1 B-1 C-1 D :|") == "(key -1) |: A B C D+0 :|"
}

test "what's written reads back as the same form" (seed: u64) {
  var rng = random.new(seed)
  var words = samples.form_words(edit rng, 3).flat_map(word => {
    if rng.below(6) == 0 and not word.starts_with("[") {
      ["(key {rng.below(3) - 1})", word]
    } else {
      [word]
    }
  })

  while player.first_slip(words) is some(at) { _ = words.remove(at) }

  items = notation.read_form(scan.new(words.join(" ")))
  expect notation.read_form(scan.new(line(items))) == items
}
