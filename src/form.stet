// A musical form as it's written, and how it unfolds into playing order.

pub type Count = Int where it >= 1

// One playing of a section. `key` is in semitones above the key that the section is written in.
pub data Playing { section: Text, key: Int = 0 }

Playing is Shown {
  fn text(self) -> Text {
    if @key == 0 { @section } else { "{@section}{signed(@key)}" }
  }
}

pub fn signed(key: Int) -> Text {
  if key < 0 { "{key}" } else { "+{key}" }
}

pub type Item =
  | section(Playing)
  | repeat(times: Count, body: List<Item>)
  | ending(passes: List<Count>, body: List<Item>)  // played on these passes of the nearest repeat

// Adds what the items play on this pass of the repeat that they're in.
fn play(items: [Item], pass: Count, edit order: List<Playing>) {
  for item in items {
    match item {
      :section(playing) => order.push(playing)
      :repeat(times, body) => for number in 1..=times { play(body, number, edit order) }
      :ending(passes, body) => if passes.has(pass) { play(body, pass, edit order) }
    }
  }
}

pub fn unfold(form: [Item]) -> List<Playing> {
  claim terminates

  var order = List<Playing>()
  play(form, 1, edit order)
  order
}
