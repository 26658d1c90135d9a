// A line just as the arranger wrote it. A form's items have only what decides the playing order.
part proofs/syntax

import ./form { Count, Item, Jump, Playing, Sign, signed }

// `place` is where its `|:` was read, which tells it from the line's other repeats.
pub data Repeat { place: Size, times: Count, shows_count: Bool }

// `place` is where it was read, which tells it from the line's other key marks.
pub data KeyMark { place: Size = 0, key: Int }

pub type Symbol =
  | section(Playing, suffix: Text)
  | repeat(Repeat, body: List<Symbol>)
  | ending(passes: List<Count>, body: List<Symbol>)
  | sign(Sign)
  | jump(Jump)
  | coda
  | key(KeyMark)

// Whether it plays something on every pass of the repeat that it's in.
pub fn Symbol.always_plays(self) -> Bool { self is :section(_, _) | :repeat(_, _) }

// Whether it's a mark that has no music of its own, and doesn't send the band back.
pub fn Symbol.is_silent(self) -> Bool { self is :sign(_) | :coda | :key(_) }

pub fn form_of(symbols: [Symbol]) -> List<Item> {
  symbols.filter_map(symbol => match symbol {
    :section(playing, _) => Item.section(playing)
    :repeat(repeat, body) => Item.repeat(repeat.times, form_of(body))
    :ending(passes, body) => Item.ending(passes, form_of(body))
    :sign(sign) => Item.sign(sign)
    :jump(jump) => Item.jump(jump)
    :coda | :key(_) => none
  })
}

pub fn key_mark(key: Int) -> Text {
  if key == 0 { "(key 0)" } else { "(key {signed(key)})" }
}

pub fn numbers(passes: [Count]) -> Text { passes.map(pass => "{pass}").join(",") }

// Adds each symbol to the text, after a space.
fn write(edit text: Text, symbols: [Symbol]) {
  for symbol in symbols {
    text.add(" ")
    match symbol {
      :section(playing, suffix) => text.add(playing.section + suffix)
      :repeat(repeat, body) => {
        text.add("|:")
        write(edit text, body)
        text.add(if repeat.shows_count { " :|x{repeat.times}" } else { " :|" })
      }
      :ending(passes, body) => {
        text.add("[{numbers(passes)}")
        write(edit text, body)
        text.add("]")
      }
      :sign(sign) => text.add("({sign.mark})")
      :jump(jump) => text.add("({jump.mark()})")
      :coda => text.add("(coda)")
      :key(mark) => text.add(key_mark(mark.key))
    }
  }
}

// The spacing and the spelling of marks are those of a folded line.
pub fn text_of(symbols: [Symbol]) -> Text {
  var text = ""
  write(edit text, symbols)
  text.trim_start()
}
