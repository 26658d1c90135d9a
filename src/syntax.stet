// A line just as the arranger wrote it. A form's items have only what decides the playing order.
import ./form { Count, Item, Jump, Origin, Playing, Sign, signed }

// `place` is where its `|:` was read, which tells it from the line's other repeats.
pub data Repeat { place: Size, times: Count, shows_count: Bool }

pub type Symbol =
  | section(Playing, suffix: Text)
  | repeat(Repeat, body: List<Symbol>)
  | ending(passes: List<Count>, body: List<Symbol>)
  | sign(Sign)
  | jump(Jump)
  | coda
  | key(Int)
  | stranded_key(Int)  // a mark from an ending that was cut, which is only written if it's needed

// Whether the symbols play something on every pass.
pub fn always_plays(symbols: [Symbol]) -> Bool {
  symbols.any(symbol => symbol is :section(_, _) | :repeat(_, _))
}

pub fn form_of(symbols: [Symbol]) -> List<Item> {
  symbols.filter_map(symbol => match symbol {
    :section(playing, _) => Item.section(playing)
    :repeat(repeat, body) => Item.repeat(repeat.times, form_of(body))
    :ending(passes, body) => Item.ending(passes, form_of(body))
    :sign(sign) => Item.sign(sign)
    :jump(jump) => Item.jump(jump)
    :coda | :key(_) | :stranded_key(_) => none
  })
}

// Follows a line from the left, and notes what's in force at the first section that a D.C. or a
// D.S. would go back to.
pub type Landings { in_force: Map<Origin, Int> = Map(), waiting: List<Origin> = [:start] }

pub fn Landings.new() -> Landings { Landings {} }

pub fn Landings.pass_segno(edit self) {
  _ = @in_force.swap_remove(:segno)
  @waiting.push(:segno)
}

pub fn Landings.pass_section(edit self, in_force: Int) {
  while @waiting.pop() is some(origin) { @in_force[origin] = in_force }
}

// It's none if the jump has no section to go back to.
pub fn Landings.of(self, jump: Jump) -> Int? { @in_force.get(jump.from) }

pub fn key_mark(key: Int) -> Text {
  if key == 0 { "(key 0)" } else { "(key {signed(key)})" }
}

pub fn numbers(passes: [Count]) -> Text { passes.map(pass => "{pass}").join(",") }

// `key` is what the last mark in `text` says. `stranded` is a later mark that hasn't been needed
// so far, with its place in `text`.
type Writer { text: Text = "", key: Int = 0, stranded: (Int, Size)? = none }

fn Writer.add(edit self, word: Str) { @text.add(" {word}") }

// Puts the stranded mark back, for a symbol that depends on the key in force.
fn Writer.restore_key(edit self) {
  if @stranded.take() is some((key, place)) and key != @key {
    @text.insert(place, " {key_mark(key)}")
    @key = key
  }
}

fn Writer.write(edit self, symbols: [Symbol]) {
  for symbol in symbols {
    match symbol {
      :section(playing, suffix) => {
        if suffix.is_empty() { @restore_key() }
        @add(playing.section + suffix)
      }
      :repeat(repeat, body) => {
        @restore_key()  // A mark at the repeat's end has to name the key that's in force here.
        @add("|:")
        @write(body)
        @add(if repeat.shows_count { ":|x{repeat.times}" } else { ":|" })
      }
      :ending(passes, body) => {
        @add("[{numbers(passes)}")
        @write(body)
        @text.add("]")
      }
      :sign(sign) => @add("({sign.mark})")
      :jump(jump) => @add("({jump.mark()})")
      :coda => @add("(coda)")
      :key(key) => {
        @add(key_mark(key))
        @key = key
        @stranded = none
      }
      :stranded_key(key) => @stranded = (key, @text.size)
    }
  }
}

// The spacing and the spelling of marks are those of a folded line.
pub fn text_of(symbols: [Symbol]) -> Text {
  var writer = Writer {}
  writer.write(symbols)
  writer.text.trim_start()
}
