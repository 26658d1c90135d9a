// Chooses the passes that a cut drops.
//
// It goes through the order once, and at each place keeps the ways of having got there, by playing
// or dropping the passes so far. Ways that save almost the same time are thinned out, so there are
// only a few for each tenth of a second in the limit, or in the time to be saved if that's less.
import big { Nat }
import ./form { Pass, Performance }
import ./timing { Timeline }

// The passes that have been dropped, latest first. Many ways share their earlier drops.
type Drops = nothing | after(Pass, Frozen<Drops>)

data Way { saved: Nat, count: Int, drops: Frozen<Drops> }

// The essential sections that a way hasn't played yet. Ways only compete if these are the same.
type Owed = List<Text>

// Both are in ticks. Ways that save within `slack` of each other are about as good.
data Aim { excess: Nat, slack: Nat }

fn Way.is_before(self, other: Way) -> Bool {
  (@saved.compare(other.saved), @count) < (0, other.count)
}

fn Way.dropping(self, pass: Pass, ticks: Nat) -> Way {
  Way { saved: @saved.add(ticks), count: @count + 1, drops: Frozen.of(:after(pass, @drops)) }
}

fn Aim.is_met_by(self, way: Way) -> Bool { way.saved.compare(@excess) >= 0 }

// Whether the way between two others can be left out. Both have to stay, or the error would add up
// from one repeat to the next. Neither may have more drops, or a later tie could go to more drops.
fn Aim.can_spare(self, below: Way, between: Way, above: Way) -> Bool {
  between.count >= max(below.count, above.count)
    and above.saved.compare(below.saved.add(@slack)) <= 0
}

// Sorts the ways, and leaves out those that their neighbors can stand in for. After the first that
// saves enough, it only keeps one that has fewer drops and is still within the slack of the aim.
fn thinned(take ways: List<Way>, aim: Aim) -> List<Way> {
  ways.sort_with((a, b) => a.is_before(b))
  var kept = List<Way>()
  for way in take ways {
    if kept.last() is some(last) {
      if last.saved == way.saved { continue }
      if aim.is_met_by(last) {
        if way.saved.compare(aim.excess.add(aim.slack)) >= 0 { break }
        if way.count >= last.count { continue }
      }
    }

    while kept.size >= 2 and aim.can_spare(kept[kept.size - 2], kept[kept.size - 1], way) {
      _ = kept.pop()
    }

    kept.push(way)
  }

  kept
}

// Leaves out the ways that have already played more than the limit, given the ticks that are still
// to come. The one that saves most always stays, since a refusal names the shortest cut.
fn give_up_late(edit ways: List<Way>, to_come: Nat, aim: Aim) {
  late =
    ways[..ways.size - 1].partition_point(way => way.saved.add(to_come).compare(aim.excess) < 0)
  ways.remove_range(0, late)
}

fn arrive(edit place: Map<Owed, List<Way>>, owed: Owed, take ways: List<Way>, aim: Aim) {
  edit there = place.get_or_insert(owed, [])
  there = if there.is_empty() { ways } else { thinned(replace(edit there, []) + ways, aim) }
}

// Leaves out the essential sections that are played somewhere that no cut can reach.
fn at_risk(performance: Performance, essential: [Text]) -> Owed {
  var spare_until = List.filled(performance.order.size, 0)
  for pass in performance.spare_passes {
    spare_until[pass.start] = max(spare_until[pass.start], pass.end)
  }

  var safe = Set<Text>(), reach = 0
  for at, playing in performance.order {
    reach = max(reach, spare_until[at])
    if at >= reach { safe.add(playing.section) }
  }

  essential.filter(name => not safe.has(name))
}

fn passes_of(drops: Frozen<Drops>) -> List<Pass> {
  var passes = List<Pass>(), rest = drops
  while rest is :after(pass, earlier) {
    passes.push(pass)
    rest = earlier
  }

  passes.reversed()
}

// Returns the passes that save the least time that's at least `excess`, to within a tenth of a
// second. If no choice saves that much, returns the one that saves most. Either way, each essential
// section is left in at least once. The performance has to play them all.
pub fn passes_to_drop(
  performance: Performance,
  timeline: Timeline,
  essential: [Text],
  excess: Nat,
) -> List<Pass> {
  aim = Aim { excess, slack: timeline.ticks_per_tenth }
  size = performance.order.size
  var last_chance = Map<Text, Int>(), starting = List.filled(size, List<Pass>())
  for at, playing in performance.order { last_chance[playing.section] = at }
  for pass in performance.spare_passes { starting[pass.start].push(pass) }

  var places = List.filled(size + 1, Map<Owed, List<Way>>())
  uncut = Way { saved: Nat.zero(), count: 0, drops: Frozen.of(:nothing) }
  places[0][at_risk(performance, essential)] = [uncut]

  for at, playing in performance.order {
    var here = replace(edit places[at], Map())
    to_come = timeline.length_from(at)
    for owed, edit ways in here {
      give_up_late(edit ways, to_come, aim)
      for pass in starting[at] {
        if owed.any(name => last_chance[name] < pass.end) { continue }
        ticks = timeline.length_of(pass)
        arrive(edit places[pass.end], owed, ways.map(way => way.dropping(pass, ticks)), aim)
      }

      still_owed = owed.filter(name => name != playing.section)
      arrive(edit places[at + 1], still_owed, replace(edit ways, []), aim)
    }
  }

  finished = places[size].get(List<Text>()) else panic("an essential section is never played")
  best = thinned(finished, aim).last() else panic("the uncut order is always a way")
  passes_of(best.drops)
}
