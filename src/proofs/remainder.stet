// Why searching the remainder is as good as searching the uncut order:
// - Each choice of its droppable stretches gives a valid plan (`plan_is_valid`).
// - Each valid plan is heard just as some choice is (`choice_is_found`), so none is missed.
part of remainder

spec fn is_rest_of(rest: Stretch, fate: Fate, keep: [Stretch], places: [Size]) -> Bool {
  fate.stretch() is some(whole)
    and (every kept in keep { not kept.overlaps(whole) })
    and whole.end < places.size
    and rest.start == places[whole.start]
    and rest.end == places[whole.end]
}

spec fn Remainder.has_places_for(self, uncut: [Playing], drop: [Stretch]) -> Bool {
  @places.size == uncut.size + 1
    and @places[0] == 0
    and @places[uncut.size] == @order.size
    and (every j in 0..@places.size {
      every i in 0..j { @places[i] <= @places[j] }
    })
    and every at, playing in uncut {
      if covers(drop, at) {
        @places[at + 1] == @places[at]
      } else {
        @places[at + 1] == @places[at] + 1 and @order.get(@places[at]) == playing
      }
    }
}

pub spec fn Remainder.is_for(self, performance: Performance, wishes: Wishes) -> Bool {
  @has_places_for(performance.order, wishes.drop)
    and (every rest, fate in @droppable {
      is_candidate(fate, performance, wishes) and is_rest_of(rest, fate, wishes.keep, @places)
    })
    and every fate: Fate {
      every rest: Stretch {
        if is_candidate(fate, performance, wishes)
            and is_rest_of(rest, fate, wishes.keep, @places) {
          @droppable.has(rest)
        }
      }
    }
}

spec fn is_candidate(fate: Fate, performance: Performance, wishes: Wishes) -> Bool {
  match fate {
    :played | :asked => false
    :pass(pass) => performance.spares(pass)
    :offered(offer) => wishes.offer.has(offer)
  }
}

// Whether the chosen stretches give this fate to the playing at `place` in the remainder.
spec fn Remainder.gives(self, chosen: [Stretch], place: Int, fate: Fate) -> Bool {
  (covers(chosen, place) or fate is :played) and every stretch in chosen {
    if stretch.start <= place < stretch.end { @droppable.get(stretch) == fate }
  }
}

pub spec fn Remainder.is_plan_for(self, fates: [Fate], chosen: [Stretch]) -> Bool {
  fates.size == @places.size - 1 and every at, fate in fates {
    if @places[at] == @places[at + 1] { fate is :asked } else { @gives(chosen, @places[at], fate) }
  }
}

// Whether the plan and the choice leave the same playings, up to `end` in the uncut order.
spec fn Remainder.agrees(self, fates: [Fate], chosen: [Stretch], end: Int) -> Bool {
  0 <= end <= fates.size < @places.size and every at in 0..end {
    (fates[at] is :played) == (@places[at] < @places[at + 1] and not covers(chosen, @places[at]))
  }
}

proof fn hears_the_same(
  rest: Remainder,
  uncut: [Playing],
  drop: [Stretch],
  fates: [Fate],
  chosen: [Stretch],
  end: Int,
) {
  require rest.has_places_for(uncut, drop), rest.agrees(fates, chosen, end)
  claim heard(uncut, fates[..end]) == choice.outside(rest.order, chosen, rest.places[end])

  if end > 0 { hears_the_same(rest, uncut, drop, fates, chosen, end - 1) }
}

pub proof fn plan_is_valid(
  rest: Remainder,
  performance: Performance,
  wishes: Wishes,
  fates: [Fate],
  chosen: [Stretch],
) {
  require rest.is_for(performance, wishes), rest.is_plan_for(fates, chosen)
  require is_choice(chosen, rest.droppable.keys(), rest.order.size)
  claim plan.is_valid(fates, performance, wishes)
  claim heard(performance.order, fates) == less(rest.order, chosen)

  choice.are_apart(chosen, rest.droppable.keys(), rest.order.size)
  hears_the_same(rest, performance.order, wishes.drop, fates, chosen, fates.size)
  choice.leaves_what_is_outside(rest.order, chosen, rest.droppable.keys(), rest.order.size)
}

// The stretches of the remainder that a plan takes, up to `end` in the uncut order.
pub spec fn Remainder.choice_in(self, fates: [Fate], end: Int) -> [Stretch] {
  claim result.size <= max(end, 0)
  decreases max(end, 0)

  fate = fates.get(end - 1) else return []
  if fate.stretch() is some(whole)
      and whole.start < end
      and whole.end < @places.size
      and @places[whole.start] < @places[whole.end] {
    @choice_in(fates, whole.start)
      + [Stretch { start: @places[whole.start], end: @places[whole.end] }]
  } else {
    @choice_in(fates, end - 1)
  }
}

// Whether no pass or offer that the plan takes has playings on both sides of `end`.
spec fn Remainder.is_break(self, fates: [Fate], end: Int) -> Bool {
  0 <= end <= fates.size < @places.size and every at in 0..end {
    if fates[at].stretch() is some(whole) {
      whole.end < @places.size and @places[whole.end] <= @places[end]
    }
  }
}

proof fn drops_take_no_room(
  rest: Remainder,
  uncut: [Playing],
  drop: [Stretch],
  start: Int,
  end: Int,
) {
  require rest.has_places_for(uncut, drop), 0 <= start <= uncut.size, 0 <= end <= uncut.size
  require every at in start..end { covers(drop, at) }
  claim rest.places[end] <= rest.places[start]

  if start < end { drops_take_no_room(rest, uncut, drop, start, end - 1) }
}

proof fn starts_at_a_break(
  rest: Remainder,
  performance: Performance,
  wishes: Wishes,
  fates: [Fate],
  at: Int,
  whole: Stretch,
) {
  require rest.has_places_for(performance.order, wishes.drop),
    plan.is_valid(fates, performance, wishes)
  require 0 <= at < fates.size, fates[at].stretch() == whole
  claim rest.is_break(fates, whole.start)

  prove every earlier in 0..whole.start {
    if fates[earlier].stretch() is some(other) {
      other.end < rest.places.size and rest.places[other.end] <= rest.places[whole.start]
    }
  } by {
    if fates[earlier].stretch() is some(other) {
      // The earlier one can't have `at`, and any playings that the two share were dropped.
      prove other.end <= at
      drops_take_no_room(rest, performance.order, wishes.drop, whole.start, other.end)
    }
  }
}

proof fn taken_is_droppable(
  rest: Remainder,
  performance: Performance,
  wishes: Wishes,
  fates: [Fate],
  at: Int,
  whole: Stretch,
) {
  require rest.is_for(performance, wishes), plan.is_valid(fates, performance, wishes)
  require 0 <= at < fates.size, fates[at].stretch() == whole, plan.goes_whole(fates, at, whole)

  spec start = rest.places[whole.start]
  spec end = rest.places[whole.end]
  claim start < end and rest.droppable.has(Stretch { start, end })

  prove every kept in wishes.keep { not kept.overlaps(whole) } by {
    first = max(kept.start, whole.start)
    if kept.overlaps(whole) {
      prove covers(wishes.keep, first) and fates[first] is not :played
    }
  }
}

proof fn choice_agrees(
  rest: Remainder,
  performance: Performance,
  wishes: Wishes,
  fates: [Fate],
  end: Int,
) {
  require rest.is_for(performance, wishes), plan.is_valid(fates, performance, wishes)
  require rest.is_break(fates, end)
  claim is_choice(rest.choice_in(fates, end), rest.droppable.keys(), rest.places[end])
  claim rest.agrees(fates, rest.choice_in(fates, end), end)
  decreases end

  if end > 0 {
    if fates[end - 1].stretch() is some(whole) {
      prove plan.goes_whole(fates, end - 1, whole)
      taken_is_droppable(rest, performance, wishes, fates, end - 1, whole)
      starts_at_a_break(rest, performance, wishes, fates, end - 1, whole)
      choice_agrees(rest, performance, wishes, fates, whole.start)
      choice.ends_by(
        rest.choice_in(fates, whole.start),
        rest.droppable.keys(),
        rest.places[whole.start],
      )
    } else {
      choice_agrees(rest, performance, wishes, fates, end - 1)
      choice.ends_by(rest.choice_in(fates, end - 1), rest.droppable.keys(), rest.places[end - 1])
    }
  }
}

pub proof fn choice_is_found(
  rest: Remainder,
  performance: Performance,
  wishes: Wishes,
  fates: [Fate],
) {
  require rest.is_for(performance, wishes), plan.is_valid(fates, performance, wishes)

  spec chosen = rest.choice_in(fates, fates.size)
  claim is_choice(chosen, rest.droppable.keys(), rest.order.size)
  claim heard(performance.order, fates) == less(rest.order, chosen)

  choice_agrees(rest, performance, wishes, fates, fates.size)
  hears_the_same(rest, performance.order, wishes.drop, fates, chosen, fates.size)
  choice.leaves_what_is_outside(rest.order, chosen, rest.droppable.keys(), rest.order.size)
}
