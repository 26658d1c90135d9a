// Why the search is right. Two things hold at each step through the order:
// - Every way that it keeps is real (`are_real`), so its answer is a cut that keeps the essentials.
// - Every choice that has begun is matched by a way that saves as much, or else enough
//   (`matches`), so it never misses a cut that fits.
part of search

spec fn listed(drops: Drops) -> [Stretch] {
  match drops {
    :nothing => []
    :after(stretch, earlier, _) => listed(earlier) + [stretch]
  }
}

spec fn unplayed(needs: [Need], order: [Playing]) -> [Need] {
  needs.filter(need => not plays(order, need))
}

spec fn Search.owed_at(self, stretches: [Stretch], at: Int) -> [Need] {
  if not (0 <= at <= @order.size) { return [] }
  unplayed(@at_risk, less(@order[..at], stretches))
}

spec fn Search.is_real(self, way: Way, owed: [Need], at: Int) -> Bool {
  stretches = listed(way.drops)
  is_choice(stretches, @droppable, at)
    and way.saved.value() == @timeline.saved_by(stretches)
    and owed == @owed_at(stretches, at)
}

// What the last way saves.
spec fn most(ways: [Way]) -> Int {
  if ways.last() is some(way) { way.saved.value() } else { -1 }
}

spec fn ends_with_most(ways: [Way]) -> Bool {
  ways.size > 0 and every way in ways { way.saved.value() <= most(ways) }
}

spec fn Search.are_real_ways(self, ways: [Way], owed: [Need], at: Int) -> Bool {
  ends_with_most(ways) and every way in ways { @is_real(way, owed, at) }
}

spec fn Search.is_real_place(self, place: Place, at: Int) -> Bool {
  every owed, ways in place { @are_real_ways(ways, owed, at) }
}

spec fn Search.are_real(self, places: [Place]) -> Bool {
  places.size == @order.size + 1 and every at, place in places { @is_real_place(place, at) }
}

// The most that a way to this place saves, up to what's needed, or -1 if there's no way.
spec fn Search.best(self, places: [Place], at: Int, owed: Owed) -> Int {
  place = places.get(at) else return -1
  ways = place.get(owed) else return -1
  min(most(ways), @aim.excess.value())
}

spec fn Search.loses_nothing(self, earlier: [Place], places: [Place], from: Int) -> Bool {
  every at in from..places.size {
    every owed: Owed { @best(places, at, owed) >= @best(earlier, at, owed) }
  }
}

// Whether the owed sections are all played again from `at` on.
spec fn Search.can_pay(self, owed: [Need], at: Int) -> Bool {
  every need in owed {
    any later, playing in @order { later >= at and need.is_met_by(playing) }
  }
}

spec fn Search.has_dropped(
  self,
  places: [Place],
  owed: Owed,
  saved: Int,
  stretch: Stretch,
) -> Bool {
  not @can_pay(owed, stretch.end)
    or @best(places, stretch.end, owed) >= min(saved + @timeline.span(stretch), @aim.excess.value())
}

// Whether a way that saves this much has been carried on from `at`, in every direction.
spec fn Search.has_gone_on(self, places: [Place], at: Int, owed: Owed, saved: Int) -> Bool {
  playing = @order.get(at) else return false
  @best(places, at + 1, owed.filter(need => not need.is_met_by(playing)))
      >= min(saved, @aim.excess.value())
    and every stretch in @droppable {
      stretch.start != at or @has_dropped(places, owed, saved, stretch)
    }
}

// Whether a way is as good as this choice, if all its stretches start before `at`.
spec fn Search.matches(self, places: [Place], at: Int, stretches: [Stretch]) -> Bool {
  if not is_choice(stretches, @droppable, @order.size) { return true }
  if stretches.last() is some(last) and last.start >= at { return true }
  place = if stretches.last() is some(last) { max(at, Int(last.end)) } else { at }
  owed = @owed_at(stretches, place)
  not @can_pay(owed, place)
    or @best(places, place, owed) >= min(@timeline.saved_by(stretches), @aim.excess.value())
}

proof fn playing_pays(search: Search, stretches: [Stretch], at: Int) {
  require 0 <= at < search.order.size, is_choice(stretches, search.droppable, at)
  claim search.owed_at(stretches, at + 1)
    == search.owed_at(stretches, at).filter(need => not need.is_met_by(search.order[at]))

  one_more_played(search.at_risk, less(search.order[..at], stretches), search.order[at])
}

proof fn one_more_played(needs: [Need], order: [Playing], next: Playing) {
  claim unplayed(needs, order + [next])
    == unplayed(needs, order).filter(need => not need.is_met_by(next))

  if needs.last() is some(last) { one_more_played(needs[..needs.size - 1], order, next) }
}

proof fn dropping_pays_nothing(search: Search, stretches: [Stretch], stretch: Stretch) {
  require stretch.end <= search.order.size
  claim search.owed_at(stretches + [stretch], stretch.end)
    == search.owed_at(stretches, stretch.start)
}

proof fn still_matches(
  search: Search,
  earlier: [Place],
  places: [Place],
  at: Int,
  stretches: List<Stretch>,
) {
  require 0 <= at < search.order.size, places.size == search.order.size + 1
  require every other: List<Stretch> { search.matches(earlier, at, other) }
  require search.loses_nothing(earlier, places, at + 1)
  require every owed: Owed {
    search.best(earlier, at, owed) < 0
      or search.has_gone_on(places, at, owed, search.best(earlier, at, owed))
  }

  claim search.matches(places, at + 1, stretches)

  if is_choice(stretches, search.droppable, search.order.size) {
    if stretches.last() is some(last) and last.start == at {
      prove search.matches(earlier, at, stretches[..stretches.size - 1])

      // The choice drops a stretch here, so it owes what it did before.
      dropping_pays_nothing(search, stretches[..stretches.size - 1], last)
    } else {
      // The choice drops nothing new, so a way already matched it.
      prove search.matches(earlier, at, stretches)
      if is_choice(stretches, search.droppable, at) { playing_pays(search, stretches, at) }
    }
  }
}

// Whether the section is played somewhere that no cut can reach.
spec fn is_safe(need: Need, order: [Playing], droppable: [Stretch]) -> Bool {
  any at, playing in order {
    need.is_met_by(playing)
      and every stretch in droppable { not (stretch.start <= at < stretch.end) }
  }
}

proof fn safe_is_kept(need: Need, order: [Playing], droppable: [Stretch], stretches: [Stretch]) {
  require is_choice(stretches, droppable, order.size)
  claim if is_safe(need, order, droppable) { plays(less(order, stretches), need) }

  // A playing that no stretch has is left by any choice.
  prove every at, playing in order {
    if every stretch in droppable { not (stretch.start <= at < stretch.end) } {
      less(order, stretches).has(playing)
    }
  } by {
    choice.keeps_the_rest(order, stretches, droppable, at)
  }
}
