// Finds the shortest way to write each stretch of a playing order with repeats and endings.
import ./form { Count, Item, Playing, Stretch }

// What each thing adds to a line's length. Marks are cheap, so one saved section pays for a repeat.
pub const section_cost = 4
const repeat_cost = 1
const ending_cost = 1  // for each pass that has an ending

// How the shortest line for a stretch begins. It's a single section if `passes` is 1, and otherwise
// a repeat, whose passes all begin with the same `body_size` sections. That item ends at `end`.
data Opening { cost: Int, end: Int, body_size: Int = 1, passes: Count = 1 }

// The shortest line that was found for each stretch of an order.
pub type BestLines {
  order: List<Playing>,
  matching: List<List<Int>>,  // [a][b] is for how many sections the order is the same from a and b
  best: List<List<Opening>>,  // [start][end], where start <= end
}

// This takes time in proportion to the cube of the order's size, and memory to its square.
pub fn BestLines.new(order: [Playing]) -> BestLines {
  size = order.size
  var matching = List.filled(size + 1, List.filled(size + 1, 0))
  for a in reverse 0..size {
    for b in 0..size {
      if order[a] == order[b] { matching[a][b] = matching[a + 1][b + 1] + 1 }
    }
  }

  best = List.filled_by(size + 1, start => List.filled(size + 1, Opening { cost: 0, end: start }))
  var lines = BestLines { order, matching, best }
  for start in reverse 0..size { lines.solve_from(start) }
  lines
}

pub fn BestLines.cost(self, start: Int, end: Int) -> Int { @best[start][end].cost }

// Whether the stretch's sections are played again from `at`.
fn BestLines.recurs(self, stretch: Stretch, at: Int) -> Bool {
  @matching[stretch.start][at] >= stretch.size()
}

fn BestLines.are_same(self, a: Stretch, b: Stretch) -> Bool {
  a.size() == b.size() and @recurs(a, b.start)
}

// The passes of a repeat that opens with `body`, each up to where the body comes round again.
// Anything much longer than the body wouldn't be heard as an ending, and stops the repeat.
fn BestLines.earlier_passes(self, body: Stretch) -> List<Stretch> {
  var passes = List<Stretch>(), start = body.start, end = body.end
  while end < @order.size and end - start <= 2 * body.size() + 1 {
    if @recurs(body, end) {
      passes.push(Stretch { start, end })
      start = end
      end += body.size()
    } else {
      end += 1
    }
  }

  passes
}

// What a pass plays after the body, if anything.
fn ending_of(pass: Stretch, body: Stretch) -> Stretch? {
  if pass.size() <= body.size() { return none }
  Stretch { start: pass.start + body.size(), end: pass.end }
}

// Solves the stretches that begin at `start`. Those that begin later have to be solved already.
fn BestLines.solve_from(edit self, start: Int) {
  for end in start + 1..=@order.size {
    @best[start][end] = Opening { cost: section_cost + @cost(start + 1, end), end: start + 1 }
  }

  // Short bodies go first, since they may be repeats inside the longer ones.
  for body_size in 1..=(@order.size - start) / 2 {
    body = Stretch { start, end: start + body_size }
    var cost = repeat_cost + @cost(body.start, body.end), endings = List<Stretch>()
    for index, pass in @earlier_passes(body) {
      if ending_of(pass, body) is some(ending) {
        cost += ending_cost
        if not endings.any(earlier => @are_same(earlier, ending)) {
          endings.push(ending)
          cost += @cost(ending.start, ending.end)
        }
      }

      repeat = Opening { cost, end: pass.end + body_size, body_size, passes: index + 2 }
      @try_repeat(start, repeat)

      // The last pass can share an earlier pass's ending.
      for ending in endings {
        if @recurs(ending, repeat.end) {
          @try_repeat(start, Opening {
            ..repeat,
            cost: cost + ending_cost,
            end: repeat.end + ending.size(),
          })
        }
      }
    }
  }
}

// Opens each stretch from `start` with this repeat, if that makes its line shorter.
fn BestLines.try_repeat(edit self, start: Int, repeat: Opening) {
  if repeat.cost >= @cost(start, repeat.end) { return }
  for end in repeat.end..=@order.size {
    cost = repeat.cost + @cost(repeat.end, end)
    if cost < @cost(start, end) { @best[start][end] = Opening { ..repeat, cost } }
  }
}

// The shortest form that was found for a stretch.
pub fn BestLines.items(self, start: Int, end: Int) -> List<Item> {
  var items = List<Item>(), at = start
  while at < end {
    opening = @best[at][end]
    if opening.passes == 1 {
      items.push(:section(@order[at]))
      at += 1
      continue
    }

    body = Stretch { start: at, end: at + opening.body_size }
    earlier = @earlier_passes(body)[..opening.passes - 1]
    var last = Stretch { start: earlier[earlier.size - 1].end, end: opening.end }

    // Players expect a last ending after the earlier ones, so the next section becomes one.
    needs_last_ending =
      ending_of(last, body) is none and earlier.any(pass => ending_of(pass, body) is not none)
    if needs_last_ending and last.end < end and @best[last.end][end].passes == 1 { last.end += 1 }

    endings = @endings(earlier + [last], body)
    items.push(:repeat(opening.passes, @items(body.start, body.end) + endings))
    at = last.end
  }

  items
}

// Writes the endings of a repeat's passes. Passes that end in the same way share one.
fn BestLines.endings(self, passes: [Stretch], body: Stretch) -> List<Item> {
  var endings = List<(Stretch, List<Count>)>()
  for index, pass in passes {
    ending = ending_of(pass, body) else continue
    if endings.find_where(((earlier, _)) => @are_same(earlier, ending)) is some(shared) {
      endings[shared].1.push(index + 1)
    } else {
      endings.push((ending, [index + 1]))
    }
  }

  endings.map(((ending, numbers)) => Item.ending(numbers, @items(ending.start, ending.end)))
}
