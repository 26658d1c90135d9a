// Chooses the counts, suffixes and key marks for a folded form, which syntax.stet then writes.
import ./form { Count, Item, signed }
import ./syntax { KeyMark, Repeat, Symbol }

// A key gets a mark of its own if this many written sections in a row are in it.
const sections_for_key_mark = 3

// The key of each section, in written order.
fn keys_of(item: Item) -> List<Int> {
  match item {
    :section(playing) => [playing.key]
    :repeat(_, body) | :ending(_, body) => body.flat_map(inner => keys_of(inner))
    :sign(_) | :jump(_) => []
  }
}

// `key` is the one that the last key mark set.
fn symbol_for(item: Item, key: Int) -> Symbol {
  match item {
    :section(playing) =>
      :section(playing, if playing.key == key { "" } else { signed(playing.key) })
    :repeat(times, body) =>
      :repeat(Repeat { times, shows_count: times != 2 }, symbols_for(body, key))
    :ending(passes, body) => :ending(passes, symbols_for(body, key))
    :sign(sign) => :sign(sign)
    :jump(jump) => :jump(jump)
  }
}

fn symbols_for(items: [Item], key: Int) -> List<Symbol> { items.map(item => symbol_for(item, key)) }

// The key to mark before the sections that have these keys, if that's clearer than suffixes.
fn key_to_mark(upcoming: [Int]) -> Int? {
  key = try upcoming.first()
  run = upcoming.first_items(sections_for_key_mark).count(each => each == key)
  if key == 0 or run == sections_for_key_mark { key } else { none }
}

pub fn line(form: [Item]) -> Text {
  keys = form.flat_map(item => keys_of(item))
  var symbols = List<Symbol>(), key = 0, done = 0
  for item in form {
    sections = keys_of(item).size
    if sections > 0 and key_to_mark(keys[done..]) is some(next) and next != key {
      key = next
      symbols.push(:key(KeyMark { key }))
    }

    symbols.push(symbol_for(item, key))
    done += sections
  }

  syntax.text_of(symbols)
}
