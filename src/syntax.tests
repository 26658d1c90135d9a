import random
import scan
import ./notation
import ./samples
import ./shorthand

fn rewritten(line: Str) -> Text { text_of(notation.read_line(scan.new(line))) }

test "a line keeps what makes no difference to its order" {
  line = each(
    "B B B+0 B-0 B+02 |: A :|x2 |: A :|x1 |: A [3,1,1 B] :|",
    "(key 0) A (to coda) (key +2) B+2 (D.C. al coda) (key +2) (coda) (coda) C (key -1)",
  )

  expect rewritten(line) == line
}

test "spacing and the spelling of marks are tidied" {
  expect rewritten("( Segno )|:A[ 1 , 2 B ]:|x3(TO  CODA)(Key2)C (d.s. al coda)(CODA)(key +0)D")
    == "(segno) |: A [1,2 B] :|x3 (to coda) (key +2) C (D.S. al coda) (coda) (key 0) D"
}

test "any tidy line is written as it was read, and so is a folded one" (seed: u64) {
  var rng = random.new(seed)
  line = samples.form_words(edit rng, 3).join(" ").replace(" ]", "]")
  expect rewritten(line) == line

  folded = shorthand.line(notation.read_form(scan.new(line)))
  expect rewritten(folded) == folded
}
