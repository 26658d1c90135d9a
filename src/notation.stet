// Reads the one-line shorthand for a form. README.md describes it.
import scan { ParseError, Scanner }
import unicode
import ./form { Count, Goal, Item, Jump, Origin, Playing, Sign }
import ./key_tracker { KeyTracker }
import ./slips { Slip, SlipFinder }
import ./syntax { KeyMark, Repeat, Symbol }

const digits = ascii_set("0123456789")

// Reads each line of a file that isn't blank or a comment, and gives a mistake its line's number.
pub fn each_line(text: Str, read_line: fn(edit Scanner) fails ParseError) {
  for index, line in text.lines() {
    var input = scan.new(line)
    if input.skip_to_token() is none | some('#') { continue }
    read_line(edit input) catch e { fail ParseError { ..e, line: index + 1 } }
  }
}

fn is_name_char(c: Char) -> Bool { unicode.is_letter(c) or c.is_digit() or c is '_' | '\'' }

// Reads a section's name, which begins with a letter.
pub fn read_name(edit input: Scanner) -> Text {
  if not (input.peek() is some(first) and unicode.is_letter(first)) {
    fail input.error("expected a section's name, which begins with a letter")
  }

  input.eat_chars_while(is_name_char)
}

// Reads a whole number from 1 up. `what` names it in the error.
pub fn read_count(edit input: Scanner, what: Str) -> Count {
  start = input.offset()
  written = input.eat_while(digits)
  wanted = "expected {what}, as a whole number from 1 up"
  if written.is_empty() { fail input.error(wanted) }
  number = written.to_int() else fail input.error_at(start, "that number is too large")
  Count.of(number) else fail input.error_at(start, wanted)
}

// Reads a key shift such as +2 or -3, if one comes next.
pub fn read_shift(edit input: Scanner) -> Int? {
  start = input.offset()
  if not (input.eat("+") or input.eat("-")) { return none }
  input.skip_while(digits)
  shift = input.text_since(start).to_int()
    else fail input.error_at(start, "expected a number of semitones, such as +2 or -3")
  shift
}

// Reads `Verse+2`, or `Verse`, which is in the given key.
pub fn read_playing(edit input: Scanner, key: Int) -> Playing {
  section = read_name(edit input)
  shift = read_shift(edit input)
  if input.peek() is some(next) and is_name_char(next) {
    fail input.error("expected a space after the key shift")
  }

  Playing { section, key: shift else key }
}

type Reader { input: Scanner, keys: KeyTracker }

// What a run of symbols is directly inside.
table Enclosure | closer: Str {
  line          | ""
  repeat        | ":|"
  ending        | "]"
}

// Whether a (coda) may come next.
fn is_at_coda(earlier: [Symbol]) -> Bool {
  last = earlier.last_where(symbol => symbol is not :key(_)) else return false
  last is :coda or (last is :jump(jump) and jump.until is :coda)
}

// Reads symbols up to the end of their enclosure, which began at `start`.
fn Reader.symbols(edit self, enclosure: Enclosure, start: Size) -> List<Symbol> {
  max_depth 500  // This keeps a damaged line from overflowing the stack.

  opening_key = @keys.here.key
  var symbols = List<Symbol>(), finder = SlipFinder()
  while not @close(enclosure, start) {
    symbol = @symbol(enclosure, symbols, edit finder)
    @keys.move_past(symbol)
    finder.move_past(symbol)
    symbols.push(symbol)
  }

  if enclosure == :repeat { finder.turn_back(opening_key, slips.lost_at_repeat) }
  symbols
}

// Reads the end of the enclosure if that comes next, and says whether it did.
fn Reader.close(edit self, enclosure: Enclosure, start: Size) -> Bool {
  is_at_end = @input.skip_to_token() is none
  at = @input.offset()
  if not (is_at_end or @input.eat(":|") or @input.eat("]")) { return false }

  found = @input.text_since(at)
  if found == enclosure.closer { return true }
  if enclosure == :line { fail @input.error_at(at, "this {found} closes nothing") }
  fail @input.error_at(start, "this {enclosure.name} isn't closed with {enclosure.closer}")
}

// Reads the symbol that follows `earlier` in their enclosure.
fn Reader.symbol(
  edit self,
  enclosure: Enclosure,
  earlier: [Symbol],
  edit finder: SlipFinder,
) -> Symbol {
  at = @input.offset()
  if @input.eat("|:") { return @repeat(at) }
  if @input.eat("[") { return @ending(at, enclosure, edit finder) }
  if not @input.eat("(") { return @section(at) }

  mark = @mark(at, earlier)
  if mark is :jump(jump) {
    if enclosure != :line { fail @input.error_at(at, "a jump can't be inside a repeat") }
    if @keys.landing(jump) is some(spot) { finder.turn_back(spot.key, slips.lost_at_jump) }
  }

  mark
}

fn Reader.section(edit self, start: Size) -> Symbol {
  playing = read_playing(edit @input, @keys.here.key)
  suffix: Text = @input.text_since(start)[playing.section.size..]
  :section(playing, suffix)
}

// Reads the rest of an ending, after its `[`.
fn Reader.ending(edit self, start: Size, enclosure: Enclosure, edit finder: SlipFinder) -> Symbol {
  if enclosure != :repeat {
    fail @input.error_at(start, "an ending goes inside a repeat, as in |: A [1 B] [2 C] :|")
  }

  passes = @passes()
  finder.open_ending(passes, start)
  body = @symbols(:ending, start)
  if not body.any(symbol => symbol.always_plays()) {
    fail @input.error_at(start, "this ending has no sections")
  }

  :ending(passes, body)
}

// Reads an ending's numbers, such as 1,3.
fn Reader.passes(edit self) -> List<Count> {
  var passes = List<Count>()
  loop {
    _ = @input.skip_to_token()
    passes.push(read_count(edit @input, "the ending's pass"))
    if not @input.eat_token(",") { return passes }
  }
}

// Reads the rest of a repeat, with the count that may follow its `:|`, and checks the endings
// against that.
fn Reader.repeat(edit self, start: Size) -> Symbol {
  body = @symbols(:repeat, start)
  var numbered = Set<Count>(), highest: Count = 1
  for symbol in body {
    :ending(passes, _) = symbol else continue
    for pass in passes {
      numbered.add(pass)
      highest = max(highest, pass)
    }
  }

  shows_count = @input.eat("x")
  times: Count = if shows_count { read_count(edit @input, "a count") } else { max(highest, 2) }
  if highest > times {
    fail @input.error_at(start, "this repeat is played x{times}, but has an ending {highest}")
  }

  if not body.any(symbol => symbol.always_plays()) and numbered.size < times {
    fail @input.error_at(start, "this repeat has a pass with no sections")
  }

  :repeat(Repeat { place: start, times, shows_count }, body)
}

// Reads the rest of a mark in parentheses.
fn Reader.mark(edit self, start: Size, earlier: [Symbol]) -> Symbol {
  words = @input.eat_until(')').lower_ascii().words().list().join(" ")
  if not @input.eat(")") { fail @input.error_at(start, "this mark isn't closed with )") }

  if words.strip_prefix("key") is some(rest) {
    key = rest.trim().to_int()
      else fail @input.error_at(start, "expected a key in semitones, such as (key +2) or (key 0)")
    return :key(KeyMark { place: start, key })
  }

  for sign in Sign.all {
    if words == sign.mark { return :sign(sign) }
  }

  for from in Origin.all {
    for until in Goal.all {
      jump = Jump { from, until }
      if words == jump.mark().lower_ascii() { return :jump(jump) }
    }
  }

  // The coda is whatever follows its jump, so this mark is only for the reader's eye.
  if words == "coda" {
    if is_at_coda(earlier) { return :coda }
    fail @input.error_at(start, "(coda) goes right after a jump al coda")
  }

  fail @input.error_at(start, "expected a mark such as (segno), (to coda) or (D.S. al coda)")
}

// Reads the rest of a line, as it's written.
pub fn read_line(take input: Scanner) -> List<Symbol> {
  start = input.offset()
  var reader = Reader { input, keys: KeyTracker() }
  symbols = reader.symbols(:line, start) catch failure {
    fail match failure {
      ParseError(mistake) => mistake
      Slip(slip) => reader.input.error_at(slip.place, slip.message)
      TooDeep(_) => reader.input.error("the repeats are nested too deeply")
    }
  }

  if not symbols.any(symbol => symbol.always_plays()) {
    fail reader.input.error_at(start, "the form has no sections")
  }

  symbols
}

pub fn read_form(take input: Scanner) -> List<Item> { syntax.form_of(read_line(input)) }
