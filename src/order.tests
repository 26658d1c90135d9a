// The word with each run of digits as 9, and each run of letters as A.
fn shape_of(word: Str) -> Text {
  var shape = ""
  for byte in word.bytes {
    kind = if byte.is_digit() { "9" } else if byte.is_letter() { "A" } else { "{Char(byte)}" }
    if not (kind is "9" | "A" and shape.ends_with(kind)) { shape.add(kind) }
  }

  shape
}

// What the word should add to an order, or none if it should be refused.
fn meaning_of(word: Str) -> List<Text>? {
  shape = shape_of(word)
  if shape is "9-9" | "9:9" | "9:9.9" { return [] }

  name = shape.strip_suffix("+9") else shape.trim_suffix("-9")
  if name.starts_with("A") and name.bytes.all(byte => byte is 'A' | '9') { [word] } else { none }
}

fn sections_read(text: Str) -> List<Text>? {
  order = read(text) catch _ { return none }
  order.map(playing => "{playing}")
}

// Tries the word alone, and between two others.
fn is_misread(word: Str) -> Bool {
  meant = meaning_of(word)
  sections_read(word) != meant
    or sections_read("X {word}\tY") != meant.map(sections => ["X"] + sections + ["Y"])
}

test "every short word is read whole as a section, skipped as bars or a time, or refused" {
  characters = ["b", "1", "-", "+", ":", "."]
  for size in 1..=6 {
    words = List.filled_by(6.pow(size), code => {
      List.filled_by(size, place => characters[code / 6.pow(place) % 6]).join("")
    })

    expect words.filter(word => is_misread(word)) == []
  }
}
