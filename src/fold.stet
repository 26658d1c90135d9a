// Folds a playing order back into shorthand.
import scan
import ./form { Count, Item, Jump, Playing, Sign, WayBack }
import ./notation
import ./repeats { BestLines, section_cost }
import ./shorthand

// A longer order is folded this many sections at a time and gets no jump, which keeps it quick.
const window = 500

// A jump is harder to follow than a repeat, so it has to save at least two sections.
const jump_cost = section_cost + 2

pub fn unfolds_to(line: Str, order: [Playing]) -> Bool {
  (form.unfold(notation.read_form(scan.new(line))).order == order) catch _ { false }
}

fn way_back_through(items: [Item], last_pass: Count = 1) -> List<Playing> {
  var way_back = WayBack.new()
  for item in items {
    way_back.add(item, last_pass) catch e { panic("a folded sign is misplaced: {e.message}") }
  }

  way_back.order
}

// Puts a sign where the way back has played `offset` sections, outside repeats if it can.
fn insert_sign(edit items: List<Item>, sign: Sign, offset: Int, last_pass: Count = 1) {
  var at = 0, left = offset
  while left > 0 {
    size = way_back_through(items[at..at + 1], last_pass).size
    if size > left {
      match edit items[at] {
        :repeat(times, body) => insert_sign(edit body, sign, left, times)
        :ending(_, body) => insert_sign(edit body, sign, left, last_pass)
        :section(_) | :sign(_) | :jump(_) => panic("only a repeat or an ending has an inside")
      }

      return
    }

    left -= size
    at += 1
  }

  items.insert(at, :sign(sign))
}

// A jump that's written after `at` sections of the order. It plays the next `size` of them, which
// the way back has from `offset`.
data Return { at: Int, offset: Int, size: Int }

// Finds the longest run on the way back that the order goes on with at `at`.
fn longest_return(order: [Playing], at: Int, way_back: [Playing]) -> Return {
  var longest = Return { at, offset: 0, size: 0 }
  for offset in 0..way_back.size {
    var size = 0
    while way_back.get(offset + size) is some(playing) and order.get(at + size) == playing {
      size += 1
    }

    if size > longest.size { longest = Return { at, offset, size } }
  }

  longest
}

// Finds the jump that shortens the line most, if any does.
fn best_return(order: [Playing], lines: BestLines) -> Return? {
  var best: Return? = none, lowest_cost = lines.cost(0, order.size)
  for at in 1..order.size {
    longest = longest_return(order, at, way_back_through(lines.items(0, at)))

    // A shorter run may be better, if it leaves a repeat in the coda whole.
    for size in reverse 1..longest.size + 1 {
      cost = lines.cost(0, at) + jump_cost + lines.cost(at + size, order.size)
      if cost < lowest_cost {
        best = Return { ..longest, size }
        lowest_cost = cost
      }
    }
  }

  best
}

fn shortest_form(order: [Playing]) -> List<Item> {
  lines = BestLines.new(order)
  found = best_return(order, lines) else return lines.items(0, order.size)
  var items = lines.items(0, found.at)
  coda = lines.items(found.at + found.size, order.size)
  end = found.offset + found.size

  var jump = Jump { from: :start, until: :onward }
  if end < way_back_through(items).size {
    jump.until = if coda.is_empty() { :fine } else { :coda }
    insert_sign(edit items, if coda.is_empty() { :fine } else { :to_coda }, end)
  }

  if found.offset > 0 {
    jump.from = :segno
    insert_sign(edit items, :segno, found.offset)
  }

  items + [:jump(jump)] + coda
}

fn form_in_windows(order: [Playing]) -> List<Item> {
  var items = List<Item>()
  for part in order.chunks(window) { items.append(BestLines.new(part).items(0, part.size)) }
  items
}

pub fn line_for(order: [Playing]) -> Text {
  require 1 <= order.size <= form.Purpose.play.max_sections

  // The line unfolds to exactly the same sections in the same keys.
  claim unfolds_to(result, order)

  items = if order.size <= window { shortest_form(order) } else { form_in_windows(order) }
  line = shorthand.line(items)
  if not unfolds_to(line, order) { panic("the folded line doesn't unfold to the order") }
  line
}
