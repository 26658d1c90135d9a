// Facts about a choice of stretches, for the proofs of the other parts of a cut.
part of choice

// A choice among some of the droppable stretches is a choice among them all.
pub proof fn is_still_a_choice(
  stretches: [Stretch],
  few: [Stretch],
  droppable: [Stretch],
  end: Int,
) {
  require is_choice(stretches, few, end), every stretch in few { droppable.has(stretch) }
  claim is_choice(stretches, droppable, end)

  if stretches.last() is some(last) {
    is_still_a_choice(stretches[..stretches.size - 1], few, droppable, last.start)
  }
}

// No choice loses a playing that's outside every droppable stretch.
pub proof fn keeps_the_rest(order: [Playing], stretches: [Stretch], droppable: [Stretch], at: Int) {
  require is_choice(stretches, droppable, order.size), 0 <= at < order.size
  require every stretch in droppable { not (stretch.start <= at < stretch.end) }
  claim less(order, stretches).has(order[at])

  if stretches.last() is some(last) and at < last.start {
    keeps_the_rest(order[..last.start], stretches[..stretches.size - 1], droppable, at)
  }
}

// `less` leaves just the playings that are in none of the stretches, in their order and their keys.
pub proof fn leaves_what_is_outside(
  order: [Playing],
  stretches: [Stretch],
  droppable: [Stretch],
  end: Int,
) {
  require is_choice(stretches, droppable, end), 0 <= end <= order.size
  claim less(order[..end], stretches) == outside(order, stretches, end)

  if stretches.last() is some(last) {
    leaves_what_is_outside(order, stretches[..stretches.size - 1], droppable, last.start)
    ends_by(stretches[..stretches.size - 1], droppable, last.start)
    one_more_stretch(order, stretches[..stretches.size - 1], last, end)
  } else {
    prove every n in 0..=order.size { outside(order, [], n) == order[..n] }
  }
}

pub spec fn outside(order: [Playing], stretches: [Stretch], end: Int) -> [Playing] {
  at = end - 1
  playing = order.get(at) else return []
  is_dropped = any stretch in stretches { stretch.start <= at < stretch.end }
  outside(order, stretches, at) + if is_dropped { [] } else { [playing] }
}

pub proof fn ends_by(stretches: [Stretch], droppable: [Stretch], end: Int) {
  require is_choice(stretches, droppable, end)
  claim every stretch in stretches { stretch.end <= end }

  if stretches.last() is some(last) {
    ends_by(stretches[..stretches.size - 1], droppable, last.start)
  }
}

pub proof fn are_apart(stretches: [Stretch], droppable: [Stretch], end: Int) {
  require is_choice(stretches, droppable, end)
  claim every stretch in stretches { droppable.has(stretch) }
  claim every j in 0..stretches.size {
    every i in 0..j { stretches[i].end <= stretches[j].start }
  }

  if stretches.last() is some(last) {
    are_apart(stretches[..stretches.size - 1], droppable, last.start)
  }
}

proof fn one_more_stretch(order: [Playing], stretches: [Stretch], last: Stretch, end: Int) {
  require 0 <= end <= order.size, every stretch in stretches { stretch.end <= last.start }
  claim outside(order, stretches + [last], end)
    == outside(order, stretches, min(end, last.start)) + order[min(end, last.end)..end]

  if end > 0 { one_more_stretch(order, stretches, last, end - 1) }
}
