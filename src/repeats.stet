// Finds the shortest way to write each stretch of a playing order with repeats and endings.
import ./form { Count, Item, Playing }

// What each thing adds to a line's length. Marks are cheap, so one saved section pays for a repeat.
pub const section_cost = 4
const repeat_cost = 1
const ending_cost = 1  // for each pass that has an ending

data Span { start: Int, end: Int }

fn Span.size(self) -> Int { @end - @start }

// How the shortest line for a stretch begins. It's a single section if `passes` is 1, and otherwise
// a repeat, whose passes all begin with the same `body_size` sections. That item ends at `end`.
data Opening { cost: Int, end: Int, body_size: Int = 1, passes: Count = 1 }

pub type Stretches {
  order: List<Playing>,
  matching: List<List<Int>>,  // [a][b] is for how many sections the order is the same from a and b
  best: List<List<Opening>>,  // [start][end], where start <= end
}

// This takes time in proportion to the cube of the order's size, and memory to its square.
pub fn Stretches.new(order: [Playing]) -> Stretches {
  size = order.size
  var matching = List.filled(size + 1, List.filled(size + 1, 0))
  for a in reverse 0..size {
    for b in 0..size {
      if order[a] == order[b] { matching[a][b] = matching[a + 1][b + 1] + 1 }
    }
  }

  best = List.filled_by(size + 1, start => List.filled(size + 1, Opening { cost: 0, end: start }))
  var stretches = Stretches { order, matching, best }
  for start in reverse 0..size { stretches.solve_from(start) }
  stretches
}

pub fn Stretches.cost(self, start: Int, end: Int) -> Int { @best[start][end].cost }

// Whether the span's sections are played again from `at`.
fn Stretches.recurs(self, span: Span, at: Int) -> Bool { @matching[span.start][at] >= span.size() }

fn Stretches.are_same(self, a: Span, b: Span) -> Bool {
  a.size() == b.size() and @recurs(a, b.start)
}

// What's played between the body and each time that it comes round again, which may be nothing.
// Anything much longer than the body wouldn't be heard as an ending, and stops the repeat.
fn Stretches.gaps_after(self, body: Span) -> List<Span> {
  var gaps = List<Span>(), start = body.end, end = body.end
  while end < @order.size and end - start <= body.size() + 1 {
    if @recurs(body, end) {
      gaps.push(Span { start, end })
      start = end + body.size()
      end = start
    } else {
      end += 1
    }
  }

  gaps
}

// Solves the stretches that begin at `start`. Those that begin later have to be solved already.
fn Stretches.solve_from(edit self, start: Int) {
  for end in start + 1..=@order.size {
    @best[start][end] = Opening { cost: section_cost + @cost(start + 1, end), end: start + 1 }
  }

  // Short bodies go first, since they may be repeats inside the longer ones.
  for body_size in 1..=(@order.size - start) / 2 {
    var cost = repeat_cost + @cost(start, start + body_size), endings = List<Span>()
    for index, gap in @gaps_after(Span { start, end: start + body_size }) {
      if gap.size() > 0 { cost += ending_cost }
      if gap.size() > 0 and not endings.any(ending => @are_same(ending, gap)) {
        endings.push(gap)
        cost += @cost(gap.start, gap.end)
      }

      repeat = Opening { cost, end: gap.end + body_size, body_size, passes: index + 2 }
      @offer(start, repeat)

      // The last pass can share an earlier pass's ending.
      for ending in endings {
        if @recurs(ending, repeat.end) {
          @offer(start, Opening {
            ..repeat,
            cost: cost + ending_cost,
            end: repeat.end + ending.size(),
          })
        }
      }
    }
  }
}

// Opens each stretch from `start` with this repeat, if that makes its line shorter.
fn Stretches.offer(edit self, start: Int, repeat: Opening) {
  if repeat.cost >= @cost(start, repeat.end) { return }
  for end in repeat.end..=@order.size {
    cost = repeat.cost + @cost(repeat.end, end)
    if cost < @cost(start, end) { @best[start][end] = Opening { ..repeat, cost } }
  }
}

// The shortest form that was found for a stretch.
pub fn Stretches.items(self, start: Int, end: Int) -> List<Item> {
  var items = List<Item>(), at = start
  while at < end {
    opening = @best[at][end]
    if opening.passes == 1 {
      items.push(:section(@order[at]))
      at += 1
      continue
    }

    body = Span { start: at, end: at + opening.body_size }
    gaps = @gaps_after(body)[..opening.passes - 1]
    var last = Span { start: gaps[gaps.size - 1].end + body.size(), end: opening.end }

    // Players expect a last ending after the earlier ones, so the next section becomes one.
    needs_last_ending = last.size() == 0 and gaps.any(gap => gap.size() > 0)
    if needs_last_ending and last.end < end and @best[last.end][end].passes == 1 { last.end += 1 }

    items.push(:repeat(opening.passes, @items(body.start, body.end) + @endings(gaps + [last])))
    at = last.end
  }

  items
}

// Writes each pass's gap as an ending, which passes with the same gap share.
fn Stretches.endings(self, gaps: [Span]) -> List<Item> {
  var endings = List<(Span, List<Count>)>()
  for index, gap in gaps {
    if gap.size() == 0 { continue }
    if endings.find_where(((span, _)) => @are_same(span, gap)) is some(shared) {
      endings[shared].1.push(index + 1)
    } else {
      endings.push((gap, [index + 1]))
    }
  }

  endings.map(((span, passes)) => Item.ending(passes, @items(span.start, span.end)))
}
