// Reads a playing order: names with spaces between them, or the table that `play` prints.
import scan { Scanner }
import ./form { Playing }
import ./notation

fn is_number(text: Str) -> Bool {
  not text.is_empty() and text.bytes.all(byte => byte.is_digit())
}

pub fn is_bar_range(word: Str) -> Bool {
  (first, some(last)) = word.cut('-') else return false
  is_number(first) and is_number(last)
}

fn is_time(word: Str) -> Bool {
  (minutes, some(rest)) = word.cut(':') else return false
  (seconds, fraction) = rest.cut('.')
  is_number(minutes) and is_number(seconds) and is_number(fraction else "0")
}

// Skips bar numbers such as 5-12 or a time such as 0:08.0, which an edit has made stale. Any other
// word that begins with a digit is refused, since it may be meant as a key shift or a name.
fn skip_figures(edit input: Scanner) {
  start = input.offset()
  word = input.eat_chars_while(c => not c.is_space())
  if not is_bar_range(word) and not is_time(word) {
    fail input.error_at(start, "expected a section's name, bars such as 5-12 or a time")
  }
}

pub fn read(text: Str) -> List<Playing> {
  var order = List<Playing>()
  notation.each_line(text, (edit input) => {
    while input.skip_to_token() is some(next) {
      if next.is_digit() {
        skip_figures(edit input)
      } else {
        order.push(notation.read_playing(edit input, 0))
      }
    }
  })

  order
}

test "names are read in order, and comments, bars and times are skipped" {
  expect read("# Section Bars\nA 1-4 0:00.0 0:08.0\n\nB+2 A-1\n").map(playing => "{playing}")
    == ["A", "B+2", "A-1"]
}

test "anything else is refused" {
  expect read(each("A 2", "A -2", "A +2", "A, B", "A # B")) fails scan.ParseError { line: 1, .. }
}
