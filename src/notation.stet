// Reads the one-line shorthand for a form. README.md describes it.
import scan { ParseError, Scanner }
import unicode
import ./form { Count, Goal, Item, Jump, Origin, Playing, Sign }
import ./key_tracker { KeyTracker }
import ./syntax { KeyMark, Repeat, Symbol, always_plays }

const digits = ascii_set("0123456789")

// Reads each line of a file that isn't blank or a comment, and gives a mistake its line's number.
pub fn each_line(text: Str, read_line: fn(edit Scanner) fails ParseError) {
  for index, line in text.lines() {
    var input = scan.new(line)
    if input.skip_to_token() is none | some('#') { continue }
    read_line(edit input) catch e { fail ParseError { ..e, line: index + 1 } }
  }
}

fn is_name_char(c: Char) -> Bool { unicode.is_letter(c) or c.is_digit() or c is '_' | '\'' }

// Reads a section's name, which begins with a letter.
pub fn read_name(edit input: Scanner) -> Text {
  if not (input.peek() is some(first) and unicode.is_letter(first)) {
    fail input.error("expected a section's name, which begins with a letter")
  }

  input.eat_chars_while(is_name_char)
}

// Reads a whole number from 1 up. `what` names it in the error.
pub fn read_count(edit input: Scanner, what: Str) -> Count {
  start = input.offset()
  written = input.eat_while(digits)
  wanted = "expected {what}, as a whole number from 1 up"
  if written.is_empty() { fail input.error(wanted) }
  number = written.to_int() else fail input.error_at(start, "that number is too large")
  Count.of(number) else fail input.error_at(start, wanted)
}

// Reads a key shift such as +2 or -3, if one comes next.
pub fn read_shift(edit input: Scanner) -> Int? {
  start = input.offset()
  if not (input.eat("+") or input.eat("-")) { return none }
  input.skip_while(digits)
  shift = input.text_since(start).to_int()
    else fail input.error_at(start, "expected a number of semitones, such as +2 or -3")
  shift
}

// Reads `Verse+2`, or `Verse`, which is in the given key.
pub fn read_playing(edit input: Scanner, key: Int) -> Playing {
  section = read_name(edit input)
  shift = read_shift(edit input)
  if input.peek() is some(next) and is_name_char(next) {
    fail input.error("expected a space after the key shift")
  }

  Playing { section, key: shift else key }
}

type Reader { input: Scanner, keys: KeyTracker }

// What a run of symbols is directly inside.
table Enclosure | closer: Str {
  line          | ""
  repeat        | ":|"
  ending        | "]"
}

const lost_at_repeat: Text = "this mark won't change the key of the repeat's next pass: "
  + "write the passes out, as in A A+2, or put the mark after the :|"

const lost_at_jump: Text = "this mark won't change the key after the jump goes back: "
  + "write the way back out in full, or put the mark after the jump"

const doubled_ending =
  "this ending names the same passes as an earlier one: renumber it, or join the two"

// Whether a (coda) may come next.
fn is_at_coda(earlier: [Symbol]) -> Bool {
  last = earlier.last_where(symbol => symbol is not :key(_)) else return false
  last is :coda or (last is :jump(jump) and jump.until is :coda)
}

// The music goes back to `key` right after these marks, so any that names another would be lost.
fn Reader.refuse_key_change(self, marks: [KeyMark], key: Int, message: Str) {
  if marks.first_where(mark => mark.key != key) is some(lost) {
    fail @input.error_at(lost.place, message)
  }
}

// Reads symbols up to the end of their enclosure, which began at `start`.
fn Reader.symbols(edit self, enclosure: Enclosure, start: Size) -> List<Symbol> {
  max_depth 500  // This keeps a damaged line from overflowing the stack.

  opening_key = @keys.here.key
  var symbols = List<Symbol>()
  var key_marks = List<KeyMark>()   // those since the last section, repeat, ending or jump
  var endings = Set<List<Count>>()  // the passes of each ending since the last section or repeat
  while @input.skip_to_token() is not none {
    at = @input.offset()
    if enclosure != :line and @input.eat(enclosure.closer) {
      if enclosure == :repeat { @refuse_key_change(key_marks, opening_key, lost_at_repeat) }
      return symbols
    }

    if @input.eat("|:") {
      body = @symbols(:repeat, at)
      symbols.push(@finish_repeat(body, at))
      key_marks.clear()
      endings = Set()
    } else if @input.eat("[") {
      if enclosure != :repeat {
        fail @input.error_at(at, "an ending goes inside a repeat, as in |: A [1 B] [2 C] :|")
      }

      passes = @passes()
      is_new = endings.add(Set.of(passes).keys().sorted())
      if not is_new { fail @input.error_at(at, doubled_ending) }

      body = @symbols(:ending, at)
      if not always_plays(body) { fail @input.error_at(at, "this ending has no sections") }
      symbols.push(:ending(passes, body))
      key_marks.clear()
    } else if @input.eat("(") {
      mark = @mark(at, symbols)
      if mark is :key(key_mark) {
        key_marks.push(key_mark)
      } else if mark is :jump(jump) {
        if enclosure != :line { fail @input.error_at(at, "a jump can't be inside a repeat") }
        if @keys.landing(jump) is some(spot) {
          @refuse_key_change(key_marks, spot.key, lost_at_jump)
        }

        key_marks.clear()
      }

      symbols.push(mark)
    } else if @input.eat(":|") or @input.eat("]") {
      if enclosure != :line { break }
      fail @input.error_at(at, "this {@input.text_since(at)} closes nothing")
    } else {
      playing = read_playing(edit @input, @keys.here.key)
      suffix: Text = @input.text_since(at)[playing.section.size..]
      symbols.push(:section(playing, suffix))
      key_marks.clear()
      endings = Set()
    }

    @keys.move_past(symbols[symbols.size - 1])
  }

  if enclosure != :line {
    fail @input.error_at(start, "this {enclosure.name} isn't closed with {enclosure.closer}")
  }

  symbols
}

// Reads an ending's numbers, such as 1,3.
fn Reader.passes(edit self) -> List<Count> {
  var passes = List<Count>()
  loop {
    _ = @input.skip_to_token()
    passes.push(read_count(edit @input, "the ending's pass"))
    if not @input.eat_token(",") { return passes }
  }
}

// Reads the count that may follow `:|`, and checks the endings against it.
fn Reader.finish_repeat(edit self, take body: List<Symbol>, start: Size) -> Symbol {
  var numbered = Set<Count>(), highest: Count = 1
  for symbol in body {
    :ending(passes, _) = symbol else continue
    for pass in passes {
      numbered.add(pass)
      highest = max(highest, pass)
    }
  }

  shows_count = @input.eat("x")
  times: Count = if shows_count { read_count(edit @input, "a count") } else { max(highest, 2) }
  if highest > times {
    fail @input.error_at(start, "this repeat is played x{times}, but has an ending {highest}")
  }

  if not always_plays(body) and numbered.size < times {
    fail @input.error_at(start, "this repeat has a pass with no sections")
  }

  :repeat(Repeat { place: start, times, shows_count }, body)
}

// Reads the rest of a mark in parentheses.
fn Reader.mark(edit self, start: Size, earlier: [Symbol]) -> Symbol {
  words = @input.eat_until(')').lower_ascii().words().list().join(" ")
  if not @input.eat(")") { fail @input.error_at(start, "this mark isn't closed with )") }

  if words.strip_prefix("key") is some(rest) {
    key = rest.trim().to_int()
      else fail @input.error_at(start, "expected a key in semitones, such as (key +2) or (key 0)")
    return :key(KeyMark { place: start, key })
  }

  for sign in Sign.all {
    if words == sign.mark { return :sign(sign) }
  }

  for from in Origin.all {
    for until in Goal.all {
      jump = Jump { from, until }
      if words == jump.mark().lower_ascii() { return :jump(jump) }
    }
  }

  // The coda is whatever follows its jump, so this mark is only for the reader's eye.
  if words == "coda" {
    if is_at_coda(earlier) { return :coda }
    fail @input.error_at(start, "(coda) goes right after a jump al coda")
  }

  fail @input.error_at(start, "expected a mark such as (segno), (to coda) or (D.S. al coda)")
}

// Reads the rest of a line, as it's written.
pub fn read_line(take input: Scanner) -> List<Symbol> {
  start = input.offset()
  var reader = Reader { input, keys: KeyTracker() }
  symbols = reader.symbols(:line, start) catch TooDeep(_) {
    fail reader.input.error("the repeats are nested too deeply")
  }

  if not always_plays(symbols) {
    fail reader.input.error_at(start, "the form has no sections")
  }

  symbols
}

pub fn read_form(take input: Scanner) -> List<Item> { syntax.form_of(read_line(input)) }
