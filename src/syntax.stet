// A line just as the arranger wrote it. A form's items have only what decides the playing order.
import ./form { Count, Item, Jump, Playing, Sign, signed }
import ./stranded

// `place` is where its `|:` was read, which tells it from the line's other repeats.
pub data Repeat { place: Size, times: Count, shows_count: Bool }

pub type Symbol =
  | section(Playing, suffix: Text)
  | repeat(Repeat, body: List<Symbol>)
  | ending(passes: List<Count>, body: List<Symbol>)
  | sign(Sign)
  | jump(Jump)
  | coda
  | key(Int)
  | stranded_key(Int)  // a mark from an ending that was cut, which is only written if it's needed

// Whether the symbols play something on every pass.
pub fn always_plays(symbols: [Symbol]) -> Bool {
  symbols.any(symbol => symbol is :section(_, _) | :repeat(_, _))
}

pub fn form_of(symbols: [Symbol]) -> List<Item> {
  symbols.filter_map(symbol => match symbol {
    :section(playing, _) => Item.section(playing)
    :repeat(repeat, body) => Item.repeat(repeat.times, form_of(body))
    :ending(passes, body) => Item.ending(passes, form_of(body))
    :sign(sign) => Item.sign(sign)
    :jump(jump) => Item.jump(jump)
    :coda | :key(_) | :stranded_key(_) => none
  })
}

pub fn key_mark(key: Int) -> Text {
  if key == 0 { "(key 0)" } else { "(key {signed(key)})" }
}

pub fn numbers(passes: [Count]) -> Text { passes.map(pass => "{pass}").join(",") }

// `is_written` has an answer for each of the line's key marks, and `marks` counts those so far.
type Writer { text: Text = "", is_written: List<Bool>, marks: Size = 0 }

fn Writer.add(edit self, word: Str) { @text.add(" {word}") }

fn Writer.write(edit self, symbols: [Symbol]) {
  for symbol in symbols {
    match symbol {
      :section(playing, suffix) => @add(playing.section + suffix)
      :repeat(repeat, body) => {
        @add("|:")
        @write(body)
        @add(if repeat.shows_count { ":|x{repeat.times}" } else { ":|" })
      }
      :ending(passes, body) => {
        @add("[{numbers(passes)}")
        @write(body)
        @text.add("]")
      }
      :sign(sign) => @add("({sign.mark})")
      :jump(jump) => @add("({jump.mark()})")
      :coda => @add("(coda)")
      :key(key) | :stranded_key(key) => {
        if @is_written[@marks] { @add(key_mark(key)) }
        @marks += 1
      }
    }
  }
}

// The spacing and the spelling of marks are those of a folded line.
pub fn text_of(symbols: [Symbol]) -> Text {
  var writer = Writer { is_written: stranded.marks_to_write(symbols) }
  writer.write(symbols)
  writer.text.trim_start()
}
