// What's left to choose from once the arranger's own drops have gone.
//
// A pass that those drops split is unbroken in what remains. So the search takes it all or nothing,
// and counts it as one drop, without knowing about the drops.
part proofs/remainder

import ./choice { is_choice, less }
import ./form { Performance, Playing, Stretch }
import ./plan { Fate, Wishes, covers, heard }

pub type Remainder {
  pub readonly order: List<Playing>,
  places: List<Size>,  // how much of `order` comes before each uncut playing, and before the end
  // Each stretch of `order` that may go, and whether as a spare pass or as an offer.
  pub readonly droppable: Map<Stretch, Fate>,
}

// What remains of an uncut stretch, if anything does.
fn rest_of(stretch: Stretch, places: [Size]) -> Stretch? {
  (start, end) = (places[stretch.start], places[stretch.end])
  if start < end { Stretch { start, end } } else { none }
}

// Where two are left with the same playings, the first gives the stretch its fate.
fn droppable_stretches(candidates: [Fate], keep: [Stretch], places: [Size]) -> Map<Stretch, Fate> {
  claim every rest, fate in result {
    candidates.has(fate) and is_rest_of(rest, fate, keep, places)
  }

  claim every fate in candidates {
    every rest: Stretch { result.has(rest) or not is_rest_of(rest, fate, keep, places) }
  }

  var droppable = Map<Stretch, Fate>()
  for fate in candidates {
    whole = fate.stretch() else panic("a candidate has a stretch")
    if keep.any(kept => kept.overlaps(whole)) { continue }
    if rest_of(whole, places) is some(rest) and not droppable.has(rest) { droppable[rest] = fate }
  }

  droppable
}

pub fn Remainder.new(performance: Performance, wishes: Wishes) -> Remainder {
  claim result.order == plan.undropped(performance.order, wishes.drop)
  claim result.is_for(performance, wishes)

  var order = List<Playing>(), places: List<Size> = [0]
  for at, playing in performance.order {
    invariant order == plan.undropped(performance.order[..at], wishes.drop)

    if not wishes.drop.any(dropped => dropped.start <= at < dropped.end) { order.push(playing) }
    places.push(order.size)
  }

  candidates = performance.spare_passes.map(pass => Fate.pass(pass))
    + wishes.offer.map(offer => Fate.offered(offer))
  Remainder { order, droppable: droppable_stretches(candidates, wishes.keep, places), places }
}

// The plan for the uncut order that takes the arranger's drops and these droppable stretches.
pub fn Remainder.plan_for(self, chosen: [Stretch]) -> List<Fate> {
  proved require is_choice(chosen, @droppable.keys(), @order.size)
  claim @is_plan_for(result, chosen)

  proof choice.are_apart(chosen, @droppable.keys(), @order.size)
  var fates = List.filled(@order.size, Fate.played)
  for done, stretch in chosen {
    invariant every place, fate in fates { @gives(chosen[..done], place, fate) }

    for at in stretch.start..stretch.end { fates[at] = @droppable[stretch] }
  }

  List.filled_by(@places.size - 1, at => {
    if @places[at] == @places[at + 1] { Fate.asked } else { fates[@places[at]] }
  })
}
