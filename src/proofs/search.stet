// Why the search is right. Two things hold at each step through the order:
// - Every way that it keeps is real (`are_real`), so its answer is a cut that keeps the essentials.
// - Every choice that has begun is matched by a way that saves as much, or else enough
//   (`matches`), so it never misses a cut that fits.
part of search

spec fn listed(drops: Drops) -> [Pass] {
  match drops {
    :nothing => []
    :after(pass, earlier) => listed(earlier) + [pass]
  }
}

spec fn unplayed(names: [Text], order: [Playing]) -> [Text] {
  names.filter(name => not plays(order, name))
}

spec fn Search.owed_at(self, passes: [Pass], at: Int) -> [Text] {
  if not (0 <= at <= @order.size) { return [] }
  unplayed(@at_risk, less(@order[..at], passes))
}

spec fn Search.is_real(self, way: Way, owed: [Text], at: Int) -> Bool {
  passes = listed(way.drops)
  is_choice(passes, @spare, at)
    and way.saved.value() == @timeline.saved_by(passes)
    and owed == @owed_at(passes, at)
}

// What the last way saves.
spec fn most(ways: [Way]) -> Int {
  if ways.last() is some(way) { way.saved.value() } else { -1 }
}

spec fn ends_with_most(ways: [Way]) -> Bool {
  ways.size > 0 and every way in ways { way.saved.value() <= most(ways) }
}

spec fn Search.are_real_ways(self, ways: [Way], owed: [Text], at: Int) -> Bool {
  ends_with_most(ways) and every way in ways { @is_real(way, owed, at) }
}

spec fn Search.is_real_place(self, place: Place, at: Int) -> Bool {
  every owed, ways in place { @are_real_ways(ways, owed, at) }
}

spec fn Search.are_real(self, places: [Place]) -> Bool {
  places.size == @order.size + 1 and every at, place in places { @is_real_place(place, at) }
}

// The most that a way to this place saves, up to what's needed, or -1 if there's no way.
spec fn Search.best(self, places: [Place], at: Int, owed: Owed) -> Int {
  place = places.get(at) else return -1
  ways = place.get(owed) else return -1
  min(most(ways), @aim.excess.value())
}

spec fn Search.loses_nothing(self, earlier: [Place], places: [Place], from: Int) -> Bool {
  every at in from..places.size {
    every owed: Owed { @best(places, at, owed) >= @best(earlier, at, owed) }
  }
}

// Whether the owed sections are all played again from `at` on.
spec fn Search.can_pay(self, owed: [Text], at: Int) -> Bool {
  every name in owed {
    any later, playing in @order { later >= at and playing.section == name }
  }
}

spec fn Search.has_dropped(self, places: [Place], owed: Owed, saved: Int, pass: Pass) -> Bool {
  not @can_pay(owed, pass.end)
    or @best(places, pass.end, owed) >= min(saved + @timeline.span(pass), @aim.excess.value())
}

// Whether a way that saves this much has been carried on from `at`, in every direction.
spec fn Search.has_gone_on(self, places: [Place], at: Int, owed: Owed, saved: Int) -> Bool {
  playing = @order.get(at) else return false
  @best(places, at + 1, owed.filter(name => name != playing.section))
      >= min(saved, @aim.excess.value())
    and every pass in @spare { pass.start != at or @has_dropped(places, owed, saved, pass) }
}

// Whether a way is as good as this choice, if all its passes start before `at`.
spec fn Search.matches(self, places: [Place], at: Int, passes: [Pass]) -> Bool {
  if not is_choice(passes, @spare, @order.size) { return true }
  if passes.last() is some(last) and last.start >= at { return true }
  place = if passes.last() is some(last) { max(at, Int(last.end)) } else { at }
  owed = @owed_at(passes, place)
  not @can_pay(owed, place)
    or @best(places, place, owed) >= min(@timeline.saved_by(passes), @aim.excess.value())
}

proof fn playing_pays(search: Search, passes: [Pass], at: Int) {
  require 0 <= at < search.order.size, is_choice(passes, search.spare, at)
  claim search.owed_at(passes, at + 1)
    == search.owed_at(passes, at).filter(name => name != search.order[at].section)

  one_more_played(search.at_risk, less(search.order[..at], passes), search.order[at])
}

proof fn one_more_played(names: [Text], order: [Playing], next: Playing) {
  claim unplayed(names, order + [next])
    == unplayed(names, order).filter(name => name != next.section)

  if names.last() is some(last) { one_more_played(names[..names.size - 1], order, next) }
}

proof fn dropping_pays_nothing(search: Search, passes: [Pass], pass: Pass) {
  require pass.end <= search.order.size
  claim search.owed_at(passes + [pass], pass.end) == search.owed_at(passes, pass.start)
}

proof fn still_matches(
  search: Search,
  earlier: [Place],
  places: [Place],
  at: Int,
  passes: List<Pass>,
) {
  require 0 <= at < search.order.size, places.size == search.order.size + 1
  require every other: List<Pass> { search.matches(earlier, at, other) }
  require search.loses_nothing(earlier, places, at + 1)
  require every owed: Owed {
    search.best(earlier, at, owed) < 0
      or search.has_gone_on(places, at, owed, search.best(earlier, at, owed))
  }

  claim search.matches(places, at + 1, passes)

  if is_choice(passes, search.spare, search.order.size) {
    if passes.last() is some(last) and last.start == at {
      prove search.matches(earlier, at, passes[..passes.size - 1])
      dropping_pays_nothing(search, passes[..passes.size - 1], last)
    } else {
      prove search.matches(earlier, at, passes)
      if is_choice(passes, search.spare, at) { playing_pays(search, passes, at) }
    }
  }
}

// Whether the section is played somewhere that no cut can reach.
spec fn is_safe(name: Text, performance: Performance) -> Bool {
  any at, playing in performance.order {
    playing.section == name
      and every pass in performance.spare_passes { not (pass.start <= at < pass.end) }
  }
}

proof fn safe_is_kept(name: Text, performance: Performance, passes: [Pass]) {
  require is_choice(passes, performance.spare_passes, performance.order.size)
  claim if is_safe(name, performance) { plays(less(performance.order, passes), name) }

  prove every at, playing in performance.order {
    if every pass in performance.spare_passes { not (pass.start <= at < pass.end) } {
      less(performance.order, passes).has(playing)
    }
  } by {
    choice.keeps_the_rest(performance.order, passes, performance.spare_passes, at)
  }
}
