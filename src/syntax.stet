// A line just as the arranger wrote it. A form's items have only what decides the playing order.
import ./form { Count, Item, Jump, Playing, Sign, signed }

// `place` is where its `|:` was read, which tells it from the line's other repeats.
pub data Repeat { place: Size, times: Count, shows_count: Bool }

pub type Symbol =
  | section(Playing, suffix: Text)
  | repeat(Repeat, body: List<Symbol>)
  | ending(passes: List<Count>, body: List<Symbol>)
  | sign(Sign)
  | jump(Jump)
  | coda
  | key(Int)

// Whether the symbols play something on every pass.
pub fn always_plays(symbols: [Symbol]) -> Bool {
  symbols.any(symbol => symbol is :section(_, _) | :repeat(_, _))
}

pub fn form_of(symbols: [Symbol]) -> List<Item> {
  symbols.filter_map(symbol => match symbol {
    :section(playing, _) => Item.section(playing)
    :repeat(repeat, body) => Item.repeat(repeat.times, form_of(body))
    :ending(passes, body) => Item.ending(passes, form_of(body))
    :sign(sign) => Item.sign(sign)
    :jump(jump) => Item.jump(jump)
    :coda | :key(_) => none
  })
}

pub fn key_mark(key: Int) -> Text {
  if key == 0 { "(key 0)" } else { "(key {signed(key)})" }
}

pub fn numbers(passes: [Count]) -> Text { passes.map(pass => "{pass}").join(",") }

type Writer { words: List<Text> = [] }

fn Writer.write(edit self, symbols: [Symbol]) {
  for symbol in symbols {
    match symbol {
      :section(playing, suffix) => @words.push(playing.section + suffix)
      :repeat(repeat, body) => {
        @words.push("|:")
        @write(body)
        @words.push(if repeat.shows_count { ":|x{repeat.times}" } else { ":|" })
      }
      :ending(passes, body) => {
        @words.push("[{numbers(passes)}")
        @write(body)
        @words[@words.size - 1].add("]")
      }
      :sign(sign) => @words.push("({sign.mark})")
      :jump(jump) => @words.push("({jump.mark()})")
      :coda => @words.push("(coda)")
      :key(key) => @words.push(key_mark(key))
    }
  }
}

// The spacing and the spelling of marks are those of a folded line.
pub fn text_of(symbols: [Symbol]) -> Text {
  var writer = Writer {}
  writer.write(symbols)
  writer.words.join(" ")
}
