// Unfolds a line with the program's own reader, for tests that start from one.
import scan
import ./form { Performance, Playing }
import ./notation

pub fn performance_of(line: Str) -> Performance { form.unfold(notation.read_form(scan.new(line))) }

pub fn order_of(line: Str) -> List<Playing> { performance_of(line).order }

// The order as names with spaces between them, such as "A A B+2".
pub fn played(line: Str) -> Text { order_of(line).map(playing => "{playing}").join(" ") }
