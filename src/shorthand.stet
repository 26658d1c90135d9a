// Writes a form as one line, which notation.stet reads back.
import ./form { Count, Item, signed }
import ./syntax { key_mark, numbers }

// A key gets a mark of its own if this many written sections in a row are in it.
const sections_for_key_mark = 3

// The key of each section, in written order.
fn keys_of(item: Item) -> List<Int> {
  match item {
    :section(playing) => [playing.key]
    :repeat(_, body) | :ending(_, body) => body.flat_map(inner => keys_of(inner))
    :sign(_) | :jump(_) => []
  }
}

fn written_run(items: [Item], key: Int) -> Text { items.map(item => written(item, key)).join(" ") }

// `key` is the one that the last key mark set.
fn written(item: Item, key: Int) -> Text {
  match item {
    :section(playing) if playing.key == key => playing.section
    :section(playing) => "{playing.section}{signed(playing.key)}"
    :repeat(2, body) => "|: {written_run(body, key)} :|"
    :repeat(times, body) => "|: {written_run(body, key)} :|x{times}"
    :ending(passes, body) => "[{numbers(passes)} {written_run(body, key)}]"
    :sign(sign) => "({sign.mark})"
    :jump(jump) => "({jump.mark()})"
  }
}

// The key to mark before the sections that have these keys, if that's clearer than suffixes.
fn key_to_mark(upcoming: [Int]) -> Int? {
  key = try upcoming.first()
  run = upcoming.first_items(sections_for_key_mark).count(each => each == key)
  if key == 0 or run == sections_for_key_mark { key } else { none }
}

pub fn line(form: [Item]) -> Text {
  keys = form.flat_map(item => keys_of(item))
  var words = List<Text>(), key = 0, done = 0
  for item in form {
    sections = keys_of(item).size
    if sections > 0 and key_to_mark(keys[done..]) is some(next) and next != key {
      key = next
      words.push(key_mark(key))
    }

    words.push(written(item, key))
    done += sections
  }

  words.join(" ")
}
