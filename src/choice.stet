// What it means to drop stretches from an order. Most of this is only for the claims on a cut.
//
// A stretch is *droppable* if a cut may choose it: it's a spare pass or an offer.
part proofs/choice

import ./form { Playing, Stretch }

// Something that a cut has to leave in: an essential section, or any section at all.
pub type Need = section(Text) | anything

pub fn Need.is_met_by(self, playing: Playing) -> Bool {
  match self {
    :section(name) => playing.section == name
    :anything => true
  }
}

// Whether these are droppable stretches, in playing order and with no overlap, that are over by
// `end`.
pub spec fn is_choice(stretches: [Stretch], droppable: [Stretch], end: Int) -> Bool {
  last = stretches.last() else return true
  droppable.has(last)
    and last.end <= end
    and is_choice(stretches[..stretches.size - 1], droppable, last.start)
}

// The order less a choice of stretches.
pub spec fn less(order: [Playing], stretches: [Stretch]) -> [Playing] {
  last = stretches.last() else return order
  if last.end > order.size { return [] }
  less(order[..last.start], stretches[..stretches.size - 1]) + order[last.end..]
}

pub spec fn plays(order: [Playing], need: Need) -> Bool {
  any playing in order { need.is_met_by(playing) }
}

// Whether these are a choice of droppable stretches that leaves in all that's needed.
pub spec fn is_cut(
  stretches: [Stretch],
  order: [Playing],
  droppable: [Stretch],
  needs: [Need],
) -> Bool {
  is_choice(stretches, droppable, order.size)
    and every need in needs { plays(less(order, stretches), need) }
}
