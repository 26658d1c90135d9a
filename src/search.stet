// Chooses the stretches that a cut drops.
//
// It goes through the order once, and at each place keeps the ways of having got there, by playing
// or dropping the stretches so far. Ways that save almost the same time are thinned out, so there
// are only a few for each tenth of a second in the limit, or in the time to be saved if that's
// less.
part proofs/search

import big { Nat }
import ./budget { Budget, Load, TooManyChoices }
import ./choice { Need, is_choice, is_cut, less, plays }
import ./form { Playing, Stretch }
import ./timing { Timeline }

// Each section that's at risk may double the search, so with more than this it tries a shortcut.
const few_at_risk = 10

// The stretches that have been dropped, latest first. Many ways share their earlier drops.
type Drops = nothing | after(latest: Stretch, earlier: Frozen<Drops>, count: Int)

data Way { saved: Nat, drops: Frozen<Drops> }

// The needs that a way hasn't met yet. Ways only compete if these are the same.
type Owed = List<Need>

// Both are in ticks. Ways that save within `slack` of each other are about as good.
data Aim { excess: Nat, slack: Nat }

// The ways of getting to one place in the order, by what they owe.
type Place = Map<Owed, List<Way>>

// What stays the same throughout a search.
type Search {
  order: [Playing],
  droppable: [Stretch],
  timeline: read Timeline,
  aim: Aim,
  at_risk: Owed,
  starting: List<List<Stretch>>,  // the droppable stretches that start at each place
  last_chance: Map<Need, Int>,    // where each need is last met
}
  claim @starting.size == @order.size and @timeline.rows.size == @order.size
  claim every at, stretches in @starting {
    every stretch: Stretch {
      stretches.has(stretch) == (@droppable.has(stretch) and stretch.start == at)
    }
  }
  claim every at, playing in @order {
    every need: Need {
      if need.is_met_by(playing) { @last_chance.get(need) is some(last) and last >= at }
    }
  }

fn Way.count(self) -> Int {
  if @drops is :after(_, _, count) { count } else { 0 }
}

fn Way.is_before(self, other: Way) -> Bool {
  (@saved.compare(other.saved), @count()) < (0, other.count())
}

fn Way.dropping(self, stretch: Stretch, ticks: Nat) -> Way {
  Way { saved: @saved.add(ticks), drops: Frozen.of(:after(stretch, @drops, @count() + 1)) }
}

// What the ways to one place take in memory. A drop is new if it ends there.
fn load_of(ways: [Way], at: Size) -> Load {
  var load = Load { ways: ways.size }
  for way in ways {
    :after(latest, _, count) = way.drops else continue
    load.all_drops += count
    if latest.end == at { load.new_drops += 1 }
  }

  load
}

fn Aim.is_met_by(self, way: Way) -> Bool { way.saved.compare(@excess) >= 0 }

// Whether the way between two others can be left out. Both have to stay, or the error would add up
// from one repeat to the next. Neither may have more drops, or a later tie could go to more drops.
fn Aim.can_thin_out(self, below: Way, between: Way, above: Way) -> Bool {
  between.count() >= max(below.count(), above.count())
    and above.saved.compare(below.saved.add(@slack)) <= 0
}

// Sorts the ways, and leaves out those that their neighbors can stand in for. After the first that
// saves enough, it only keeps one that has fewer drops and is still within the slack of the aim.
fn thinned(take ways: List<Way>, aim: Aim) -> List<Way> {
  claim every way in result { (old ways).has(way) }
  claim if (old ways).size > 0 { ends_with_most(result) }
  claim every way in old ways { most(result) >= min(way.saved.value(), aim.excess.value()) }

  ways.sort_with((a, b) => a.is_before(b))
  spec sorted = ways
  prove every j in 0..sorted.size {
    every i in 0..j { sorted[i].saved.value() <= sorted[j].saved.value() }
  }

  var kept = List<Way>()
  for at, way in take ways {
    invariant every each in kept { sorted[..at].has(each) }

    // Whatever has been left out, the last way that's kept saves as much, or else enough.
    invariant every each in sorted[..at] {
      most(kept) >= min(each.saved.value(), aim.excess.value())
    }

    if kept.last() is some(last) {
      if last.saved == way.saved { continue }
      if aim.is_met_by(last) {
        if way.saved.compare(aim.excess.add(aim.slack)) >= 0 { break }
        if way.count() >= last.count() { continue }
      }
    }

    while kept.size >= 2 and aim.can_thin_out(kept[kept.size - 2], kept[kept.size - 1], way) {
      _ = kept.pop()
    }

    kept.push(way)
  }

  kept
}

// Leaves out the needs that are met somewhere that no cut can reach.
fn at_risk(order: [Playing], droppable: [Stretch], needs: [Need]) -> Owed {
  claim every need in result { needs.has(need) }
  claim every need in needs { result.has(need) or is_safe(need, order, droppable) }

  var droppable_until = List.filled(order.size, 0)
  for done, stretch in droppable {
    invariant every each in droppable[..done] {
      each.start < droppable_until.size and droppable_until[each.start] >= each.end
    }

    droppable_until[stretch.start] = max(droppable_until[stretch.start], stretch.end)
  }

  var safe = Set<Need>(), reach = 0
  for at, playing in order {
    invariant every stretch in droppable { stretch.start >= at or stretch.end <= reach }
    invariant every need in safe { is_safe(need, order, droppable) }

    reach = max(reach, droppable_until[at])
    if at >= reach {
      safe.add(:section(playing.section))
      safe.add(:anything)
    }
  }

  needs.filter(need => not safe.has(need))
}

fn stretches_of(drops: Frozen<Drops>) -> List<Stretch> {
  claim result == listed(drops)

  var stretches = List<Stretch>(), rest = drops
  while rest is :after(stretch, earlier, _) {
    invariant listed(rest) + stretches.reversed() == listed(drops)

    stretches.push(stretch)
    rest = earlier
  }

  stretches.reversed()
}

fn Search.new(
  order: [Playing],
  droppable: [Stretch],
  timeline: Timeline,
  take owed: Owed,
  excess: Nat,
) -> Search {
  proved require timeline.rows.size == order.size

  var last_chance = Map<Need, Int>(), starting = List.filled(order.size, List<Stretch>())
  for at, playing in order {
    last_chance[:section(playing.section)] = at
    last_chance[:anything] = at
  }

  for stretch in droppable { starting[stretch.start].push(stretch) }

  aim = Aim { excess, slack: timeline.ticks_per_tenth }
  Search { order, droppable, timeline, aim, at_risk: owed, starting, last_chance }
}

// Leaves out the ways that have already played more than the limit. The one that saves most always
// stays, since a refusal names the shortest cut.
fn Search.give_up_late(self, edit ways: List<Way>, at: Size, edit budget: Budget) {
  claim ways.size > 0 and most(ways) == most(old ways) and every way in ways { (old ways).has(way) }

  to_come = @timeline.length_from(at)
  late =
    ways[..ways.size - 1].partition_point(way => way.saved.add(to_come).compare(@aim.excess) < 0)
  if late == 0 { return }
  budget.move_ways(ways.size)
  budget.free(load_of(ways[..late], at))
  ways.remove_range(0, late)
}

fn Search.arrive(
  self,
  edit places: List<Place>,
  at: Size,
  owed: Owed,
  take ways: List<Way>,
  edit budget: Budget,
) {
  proved require @are_real(places) and @are_real_ways(ways, owed, at)
  claim if succeeds { @are_real(places) and @loses_nothing(old places, places, 0) }
  claim if succeeds {
    @best(places, at, owed) >= min(most(old ways), @aim.excess.value())
  }

  edit there = places[at].get_or_insert(owed, [])
  if there.is_empty() {
    budget.hold_list(owed)
    there = ways
  } else {
    budget.sort_ways(there.size + ways.size)
    both = replace(edit there, []) + ways
    budget.free(load_of(both, at))
    there = thinned(both, @aim)
    budget.hold(load_of(there, at))
  }
}

// Carries some ways on by dropping a stretch, unless it has the last chance to play what they owe.
fn Search.drop(
  self,
  edit places: List<Place>,
  stretch: Stretch,
  owed: Owed,
  ways: [Way],
  edit budget: Budget,
) {
  proved require @are_real(places)
    and @are_real_ways(ways, owed, stretch.start)
    and @droppable.has(stretch)
  claim if succeeds { @are_real(places) and @loses_nothing(old places, places, 0) }
  claim if succeeds { @has_dropped(places, owed, most(ways), stretch) }

  if owed.any(need => @last_chance[need] < stretch.end) { return }
  budget.make_ways(ways.size)
  ticks = @timeline.length_of(stretch)
  shorter = ways.map(way => way.dropping(stretch, ticks))
  prove every i in 0..ways.size { @is_real(shorter[i], owed, stretch.end) } by {
    dropping_pays_nothing(self, listed(ways[i].drops), stretch)
  }

  budget.hold(load_of(shorter, stretch.end))
  @arrive(edit places, stretch.end, owed, shorter, edit budget)
}

// Carries ways on by playing the section at `at`, and by dropping each stretch that starts there.
fn Search.go_on(
  self,
  edit places: List<Place>,
  at: Size,
  owed: Owed,
  take ways: List<Way>,
  edit budget: Budget,
) {
  proved require @are_real(places) and @are_real_ways(ways, owed, at)
  claim if succeeds { @are_real(places) and @loses_nothing(old places, places, 0) }
  claim if succeeds { @has_gone_on(places, at, owed, most(old ways)) }

  budget.go_on(owed, @starting[at].size + 1)
  @give_up_late(edit ways, at, edit budget)
  for done, stretch in @starting[at] {
    invariant @are_real(places) and @loses_nothing(old places, places, 0)
    invariant every each in @starting[at][..done] { @has_dropped(places, owed, most(ways), each) }

    @drop(edit places, stretch, owed, ways, edit budget)
  }

  still_owed = owed.filter(need => not need.is_met_by(@order[at]))
  prove every way in ways { @is_real(way, still_owed, at + 1) } by {
    playing_pays(self, listed(way.drops), at)
  }

  @arrive(edit places, at + 1, still_owed, ways, edit budget)
}

// Carries on all the ways to one place, and frees them.
fn Search.leave(self, edit places: List<Place>, at: Size, edit budget: Budget) {
  proved require @are_real(places) and at < @order.size
  claim if succeeds {
    @are_real(places) and @loses_nothing(old places, places, at + 1)
  }

  claim if succeeds {
    every owed, ways in (old places)[at] { @has_gone_on(places, at, owed, most(ways)) }
  }

  var here = replace(edit places[at], Map())
  for owed, edit ways in here {
    invariant @are_real(places) and @loses_nothing(old places, places, at + 1)
    invariant every key, each in (old places)[at] {
      _rest.has(key) or @has_gone_on(places, at, key, most(each))
    }

    @go_on(edit places, at, owed, replace(edit ways, []), edit budget)
  }

  for owed, _ in here { budget.free_list(owed) }
}

// The ways through the whole order that owe nothing.
fn Search.finished_ways(self, edit budget: Budget) -> List<Way> {
  proved require every need in @at_risk { plays(@order, need) }
  claim if succeeds { @are_real_ways(result, [], @order.size) }
  claim if succeeds {
    every stretches: List<Stretch> {
      if is_choice(stretches, @droppable, @order.size) and @owed_at(stretches, @order.size) == [] {
        most(result) >= min(@timeline.saved_by(stretches), @aim.excess.value())
      }
    }
  }

  var places = List.filled(@order.size + 1, Map<Owed, List<Way>>())
  places[0][@at_risk] = [Way { saved: Nat.zero(), drops: Frozen.of(:nothing) }]
  budget.begin_search(@at_risk)
  for at in 0..@order.size {
    invariant @are_real(places)
    invariant every stretches: List<Stretch> { @matches(places, at, stretches) }

    spec earlier = places
    @leave(edit places, at, edit budget)
    prove every stretches: List<Stretch> { @matches(places, at + 1, stretches) } by {
      still_matches(self, earlier, places, at, stretches)
    }
  }

  // Dropping nothing is a choice, so there's always a way, and the panic can't happen.
  prove places[@order.size].has(List<Need>()) by {
    prove @matches(places, @order.size, [])
    prove @owed_at([], @order.size) == []
  }

  places[@order.size].swap_remove(List<Need>()) else panic("the uncut order is always a way")
}

// Whether these are whole droppable stretches that leave in all that's needed. They also have to
// save enough if any such stretches do, and otherwise no others may save more.
pub spec fn is_answer(
  stretches: [Stretch],
  order: [Playing],
  droppable: [Stretch],
  timeline: Timeline,
  needs: [Need],
  excess: Int,
) -> Bool {
  is_cut(stretches, order, droppable, needs) and every other: List<Stretch> {
    if is_cut(other, order, droppable, needs) {
      timeline.saved_by(stretches) >= min(timeline.saved_by(other), excess)
    }
  }
}

// Finds the answer that leaves in all that's `owed`.
fn full_search(
  order: [Playing],
  droppable: [Stretch],
  timeline: Timeline,
  owed: Owed,
  excess: Nat,
  edit budget: Budget,
) -> List<Stretch> {
  proved require timeline.rows.size == order.size
  proved require every need in owed { plays(order, need) }
  claim if succeeds {
    is_answer(result, order, droppable, timeline, owed, excess.value())
  }

  search = Search.new(order, droppable, timeline, owed, excess)
  ways = thinned(search.finished_ways(edit budget), search.aim)
  stretches_of(ways[ways.size - 1].drops)
}

// The droppable stretches that don't have the last playing of any of these sections.
fn keeping_last(order: [Playing], droppable: [Stretch], sections: [Need]) -> List<Stretch> {
  proved require every need in sections { plays(order, need) }
  claim every stretch in result { droppable.has(stretch) }
  claim every need in sections { is_safe(need, order, result) }

  kept = sections.filter_map(need => order.find_last_where(playing => need.is_met_by(playing)))
  droppable.filter(stretch => not kept.any(at => stretch.start <= at < stretch.end))
}

// If many sections are owed, tries keeping the last playing of each, which leaves nothing owed. If
// that cut's printed time is the limit, no other's is longer, though one may have fewer drops.
fn shortcut(
  order: [Playing],
  droppable: [Stretch],
  timeline: Timeline,
  owed: Owed,
  excess: Nat,
  budget: Budget,
) -> List<Stretch>? {
  proved require timeline.rows.size == order.size
  proved require every need in owed { plays(order, need) }
  claim if result is some(quick) {
    is_answer(quick, order, droppable, timeline, owed, excess.value())
  }

  sections = owed.filter(need => need is :section(_))
  if sections.size <= few_at_risk { return none }

  fewer = keeping_last(order, droppable, sections)
  var share = budget.for_shortcut()
  quick = full_search(order, fewer, timeline, [], excess, edit share) catch TooManyChoices(_) {
    return none
  }

  proof choice.is_still_a_choice(quick, fewer, droppable, order.size)
  prove is_safe(sections[0], order, fewer)
  prove every need in owed { plays(less(order, quick), need) } by {
    safe_is_kept(need, order, fewer, quick)
  }

  if timeline.tenths_under(quick, excess) == Nat.zero() { quick } else { none }
}

// Returns the stretches that save the least time that's at least `excess`, to within a tenth of a
// second. If no choice saves that much, returns the one that saves most.
pub fn stretches_to_drop(
  order: [Playing],
  droppable: [Stretch],
  timeline: Timeline,
  needs: [Need],
  excess: Nat,
  edit budget: Budget,
) -> List<Stretch> {
  proved require timeline.rows.size == order.size
  proved require every need in needs { plays(order, need) }
  claim if succeeds {
    is_answer(result, order, droppable, timeline, needs, excess.value())
  }

  owed = at_risk(order, droppable, needs)
  stretches = shortcut(order, droppable, timeline, owed, excess, budget)
    else full_search(order, droppable, timeline, owed, excess, edit budget)
  prove every need in needs { plays(less(order, stretches), need) } by {
    safe_is_kept(need, order, droppable, stretches)
  }

  stretches
}
