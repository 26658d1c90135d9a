// Folds a playing order back into shorthand.
import scan
import ./form { Item, Playing }
import ./notation
import ./repeats { Stretches }
import ./shorthand

// A longer order is folded this many sections at a time, which keeps it quick.
const window = 500

fn unfolds_to(line: Str, order: [Playing]) -> Bool {
  (form.unfold(notation.read_form(scan.new(line))) == order) catch _ { false }
}

fn shortest_form(order: [Playing]) -> List<Item> { Stretches.new(order).items(0, order.size) }

pub fn line_for(order: [Playing]) -> Text {
  require not order.is_empty()

  // The line unfolds to exactly the same sections in the same keys.
  claim unfolds_to(result, order)

  var items = List<Item>()
  for part in order.chunks(window) { items.append(shortest_form(part)) }
  line = shorthand.line(items)
  if not unfolds_to(line, order) { panic("the folded line doesn't unfold to the order") }
  line
}
