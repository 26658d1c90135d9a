// A line just as it's written. A form's items have only what decides the playing order.
part proofs/syntax

import ./form { Count, Item, Jump, Playing, Sign, signed }

// In these two, `place` is where it was read, which tells it from the others in its line. A folded
// line is only written, and so needs no places.
pub data Repeat { place: Size = 0, times: Count, shows_count: Bool }
pub data KeyMark { place: Size = 0, key: Int }

pub type Symbol =
  | section(Playing, suffix: Text)
  | repeat(Repeat, body: List<Symbol>)
  | ending(passes: List<Count>, body: List<Symbol>)
  | sign(Sign)
  | jump(Jump)
  | coda
  | key(KeyMark)

// Whether it plays something on every pass of the repeat that it's in.
pub fn Symbol.always_plays(self) -> Bool { self is :section(_, _) | :repeat(_, _) }

// Whether it's a mark that has no music of its own, and doesn't send the band back.
pub fn Symbol.is_silent(self) -> Bool { self is :sign(_) | :coda | :key(_) }

pub fn form_of(symbols: [Symbol]) -> List<Item> {
  symbols.filter_map(symbol => match symbol {
    :section(playing, _) => Item.section(playing)
    :repeat(repeat, body) => Item.repeat(repeat.times, form_of(body))
    :ending(passes, body) => Item.ending(passes, form_of(body))
    :sign(sign) => Item.sign(sign)
    :jump(jump) => Item.jump(jump)
    :coda | :key(_) => none
  })
}

fn key_mark(key: Int) -> Text {
  if key == 0 { "(key 0)" } else { "(key {signed(key)})" }
}

fn numbers(passes: [Count]) -> Text { passes.map(pass => "{pass}").join(",") }

// Adds each symbol to the text, after a space.
fn write(edit text: Text, symbols: [Symbol]) {
  for symbol in symbols {
    text.add(" ")
    match symbol {
      :section(playing, suffix) => text.add(playing.section + suffix)
      :repeat(repeat, body) => {
        text.add("|:")
        write(edit text, body)
        text.add(if repeat.shows_count { " :|x{repeat.times}" } else { " :|" })
      }
      :ending(passes, body) => {
        text.add("[{numbers(passes)}")
        write(edit text, body)
        text.add("]")
      }
      :sign(sign) => text.add("({sign.mark})")
      :jump(jump) => text.add("({jump.mark()})")
      :coda => text.add("(coda)")
      :key(mark) => text.add(key_mark(mark.key))
    }
  }
}

// Writes any line, edited or folded, with tidy spacing. notation.stet reads it back.
pub fn text_of(symbols: [Symbol]) -> Text {
  var text = ""
  write(edit text, symbols)
  text.trim_start()
}
