// Reads a piece's file: a line for each section, and a line for the form.
import scan { Scanner }
import ./form { Count }
import ./notation
import ./syntax { Symbol }

// `beats` is the beats in a bar, and `tempo` is those beats in a minute.
pub data Section { bars: Count, beats: Count, tempo: Count, is_essential: Bool = false }

pub data Piece { sections: Map<Text, Section>, form: List<Symbol>? }

fn read_column(edit input: Scanner, what: Str) -> Count {
  _ = input.skip_to_token()
  notation.read_count(edit input, what)
}

// Reads what follows a section's name, such as `8 4 120 essential`.
fn read_section(edit input: Scanner) -> Section {
  bars = read_column(edit input, "the bars")
  beats = read_column(edit input, "the beats in a bar")
  tempo = read_column(edit input, "the tempo")
  is_essential = input.eat_token("essential")
  if input.skip_to_token() is not none {
    fail input.error("only the word essential may follow a section's bars, beats and tempo")
  }

  Section { bars, beats, tempo, is_essential }
}

fn Piece.add_line(edit self, edit input: Scanner) {
  start = input.offset()
  if input.eat("form:") {
    if @form is not none { fail input.error_at(start, "the piece already has a form") }
    @form = notation.read_line(input)
  } else {
    name = notation.read_name(edit input)
    if @sections.has(name) { fail input.error_at(start, "{name} is already listed") }
    @sections[name] = read_section(edit input)
  }
}

pub fn read(text: Str) -> Piece {
  var piece = Piece { sections: Map(), form: none }
  notation.each_line(text, (edit input) => piece.add_line(edit input))
  piece
}
