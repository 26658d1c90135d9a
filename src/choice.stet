// What it means to drop some passes from an order. None of this runs: it's for the claims on a cut.
import ./form { Pass, Performance, Playing }

// Whether these are spare passes, in playing order and with no overlap, that are over by `end`.
pub spec fn is_choice(passes: [Pass], spare: [Pass], end: Int) -> Bool {
  last = passes.last() else return true
  spare.has(last) and last.end <= end and is_choice(passes[..passes.size - 1], spare, last.start)
}

// The order less a choice of passes.
pub spec fn less(order: [Playing], passes: [Pass]) -> [Playing] {
  last = passes.last() else return order
  if last.end > order.size { return [] }
  less(order[..last.start], passes[..passes.size - 1]) + order[last.end..]
}

pub spec fn plays(order: [Playing], name: Text) -> Bool {
  any playing in order { playing.section == name }
}

// Whether these are a choice of spare passes that leaves in each essential section.
pub spec fn is_cut(passes: [Pass], performance: Performance, essential: [Text]) -> Bool {
  is_choice(passes, performance.spare_passes, performance.order.size)
    and every name in essential { plays(less(performance.order, passes), name) }
}

// No choice loses a playing that's outside every spare pass.
pub proof fn keeps_the_rest(order: [Playing], passes: [Pass], spare: [Pass], at: Int) {
  require is_choice(passes, spare, order.size), 0 <= at < order.size
  require every pass in spare { not (pass.start <= at < pass.end) }
  claim less(order, passes).has(order[at])

  if passes.last() is some(last) and at < last.start {
    keeps_the_rest(order[..last.start], passes[..passes.size - 1], spare, at)
  }
}
