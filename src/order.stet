// Reads a playing order: names with spaces between them, or the table that `play` prints.
import scan { Scanner }
import ./form { Playing }
import ./notation

const figures = ascii_set("0123456789-:.")

// Skips bar numbers such as 5-12 or a time such as 0:08.0, which an edit has made stale. Any other
// number is refused, since it may be a key shift that has lost its sign.
fn skip_figures(edit input: Scanner) {
  start = input.offset()
  word = input.eat_while(figures)
  if not word.has('-') and not word.has(':') {
    fail input.error_at(start, "expected a section's name, bars such as 5-12 or a time")
  }
}

pub fn read(text: Str) -> List<Playing> {
  var order = List<Playing>()
  notation.each_line(text, (edit input) => {
    while input.skip_to_token() is some(next) {
      if next.is_digit() {
        skip_figures(edit input)
      } else {
        order.push(notation.read_playing(edit input, 0))
      }
    }
  })

  order
}

test "names are read in order, and comments, bars and times are skipped" {
  expect read("# Section Bars\nA 1-4 0:00.0 0:08.0\n\nB+2 A-1\n").map(playing => "{playing}")
    == ["A", "B+2", "A-1"]
}

test "anything else is refused" {
  expect read(each("A 2", "A -2", "A +2", "A, B", "A # B")) fails scan.ParseError { line: 1, .. }
}
