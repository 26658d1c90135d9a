// Reads the lists that steer a cut, and finds the playings that their items stand for.
import scan
import ./form { Stretch }
import ./notation
import ./order
import ./plan { Wishes }
import ./timing { Row, Timeline }

pub data Mistake { message: Text }

type Option = keep | drop | offer

// What's between two commas in an option's list.
data Item { option: Option, text: Text }

fn Item.quoted(self) -> Text { "--{@option.name} \"{@text}\"" }

fn Item.mistake(self, reason: Str) -> Mistake { Mistake { message: "{@quoted()}: {reason}" } }

fn Item.splits(self, row: Row) -> Mistake {
  @mistake("that splits {row.playing}, which has bars {row.first_bar}-{row.last_bar}")
}

// The playings that have any of these bars.
fn Item.find_bars(self, timeline: Timeline) -> Stretch {
  [some(first), some(last)] = @text.split('-').map(digits => bar_in(timeline, digits))
    else fail @mistake("that's outside the piece, which has bars 1-{timeline.bars()}")
  if first > last { fail @mistake("these bars run backwards") }

  (start, end) = (timeline.row_with(first), timeline.row_with(last) + 1)
  if @option is not :keep {
    (opening, closing) = (timeline.rows[start], timeline.rows[end - 1])
    if first != opening.first_bar { fail @splits(opening) }
    if last != closing.last_bar { fail @splits(closing) }
  }

  Stretch { start, end }
}

fn bar_in(timeline: Timeline, digits: Str) -> Int? {
  bar = try digits.to_int()
  if 1 <= bar <= timeline.bars() { bar } else { none }
}

// Reads `Jam`, which has no key, or `Chorus+2`.
fn name_and_key(text: Str) -> (Text, Int?) {
  var input = scan.new(text)
  name = notation.read_name(edit input)
  key = notation.read_shift(edit input)
  if not input.is_at_end() { fail input.error("expected the end of the item") }
  (name, key)
}

fn Item.find(self, timeline: Timeline) -> List<Stretch> {
  if order.is_bar_range(@text) { return [@find_bars(timeline)] }
  (name, key) = name_and_key(@text) catch _ {
    fail @mistake("expected bars such as 5-12, or a name such as Jam or Chorus+2")
  }

  var found = List<Stretch>()
  for at, row in timeline.rows {
    if row.playing.section == name and (key is none or key == row.playing.key) {
      found.push(Stretch { start: at, end: at + 1 })
    }
  }

  if found.is_empty() {
    in_key = if key is none { "" } else { " in that key" }
    fail @mistake("the form never plays {name}{in_key}")
  }

  found
}

// Each stretch in an option's lists, with the first item that stands for it.
fn find_all(option: Option, lists: [Text], timeline: Timeline) -> Map<Stretch, Item> {
  var found = Map<Stretch, Item>(), seen = Set<Text>()
  for list in lists {
    for text in list.split(',') {
      if not seen.add(text) { continue }  // A name is looked for in the whole order.
      item = Item { option, text }
      for stretch in item.find(timeline) {
        if not found.has(stretch) { found[stretch] = item }
      }
    }
  }

  found
}

// An option has a list for each time that it was given. `timeline` is the uncut piece.
pub fn read(keep: [Text], drop: [Text], offer: [Text], timeline: Timeline) -> Wishes {
  keeps = find_all(:keep, keep, timeline)
  drops = find_all(:drop, drop, timeline)
  offers = find_all(:offer, offer, timeline)
  for kept, keep_item in keeps {
    for dropped, drop_item in drops {
      if kept.overlaps(dropped) {
        fail Mistake { message: "{keep_item.quoted()} and {drop_item.quoted()} share a bar" }
      }
    }
  }

  Wishes { keep: keeps.keys(), drop: drops.keys(), offer: offers.keys() }
}
