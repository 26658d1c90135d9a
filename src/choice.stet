// What it means to drop some passes from an order. None of this runs: it's for the claims on a cut.
import ./form { Pass, Performance, Playing }

// Whether these are spare passes, in playing order and with no overlap, that are over by `end`.
pub spec fn is_choice(passes: [Pass], spare: [Pass], end: Int) -> Bool {
  last = passes.last() else return true
  spare.has(last) and last.end <= end and is_choice(passes[..passes.size - 1], spare, last.start)
}

// The order less a choice of passes.
pub spec fn less(order: [Playing], passes: [Pass]) -> [Playing] {
  last = passes.last() else return order
  if last.end > order.size { return [] }
  less(order[..last.start], passes[..passes.size - 1]) + order[last.end..]
}

pub spec fn plays(order: [Playing], name: Text) -> Bool {
  any playing in order { playing.section == name }
}

// Whether these are a choice of spare passes that leaves in each essential section.
pub spec fn is_cut(passes: [Pass], performance: Performance, essential: [Text]) -> Bool {
  is_choice(passes, performance.spare_passes, performance.order.size)
    and every name in essential { plays(less(performance.order, passes), name) }
}

// No choice loses a playing that's outside every spare pass.
pub proof fn keeps_the_rest(order: [Playing], passes: [Pass], spare: [Pass], at: Int) {
  require is_choice(passes, spare, order.size), 0 <= at < order.size
  require every pass in spare { not (pass.start <= at < pass.end) }
  claim less(order, passes).has(order[at])

  if passes.last() is some(last) and at < last.start {
    keeps_the_rest(order[..last.start], passes[..passes.size - 1], spare, at)
  }
}

// `less` leaves just the playings that are in none of the passes, in their order and their keys.
pub proof fn leaves_what_is_outside(order: [Playing], passes: [Pass], spare: [Pass], end: Int) {
  require is_choice(passes, spare, end), 0 <= end <= order.size
  claim less(order[..end], passes) == outside(order, passes, end)

  if passes.last() is some(last) {
    leaves_what_is_outside(order, passes[..passes.size - 1], spare, last.start)
    ends_by(passes[..passes.size - 1], spare, last.start)
    one_more_pass(order, passes[..passes.size - 1], last, end)
  } else {
    prove every n in 0..=order.size { outside(order, [], n) == order[..n] }
  }
}

spec fn outside(order: [Playing], passes: [Pass], end: Int) -> [Playing] {
  at = end - 1
  playing = order.get(at) else return []
  is_dropped = any pass in passes { pass.start <= at < pass.end }
  outside(order, passes, at) + if is_dropped { [] } else { [playing] }
}

pub proof fn ends_by(passes: [Pass], spare: [Pass], end: Int) {
  require is_choice(passes, spare, end)
  claim every pass in passes { pass.end <= end }

  if passes.last() is some(last) { ends_by(passes[..passes.size - 1], spare, last.start) }
}

proof fn one_more_pass(order: [Playing], passes: [Pass], last: Pass, end: Int) {
  require 0 <= end <= order.size, every pass in passes { pass.end <= last.start }
  claim outside(order, passes + [last], end)
    == outside(order, passes, min(end, last.start)) + order[min(end, last.end)..end]

  if end > 0 { one_more_pass(order, passes, last, end - 1) }
}
