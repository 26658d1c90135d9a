// Chooses the passes that a cut drops.
//
// It goes through the order once, and at each place keeps the ways of having got there, by playing
// or dropping the passes so far. Ways that save almost the same time are thinned out, so there are
// at most two for each tenth of a second that has to be saved.
import big { Nat }
import ./form { Pass, Performance }
import ./timing { Timeline }

// The passes that have been dropped, latest first. Many ways share their earlier drops.
type Drops = nothing | after(Pass, Frozen<Drops>)

data Way { saved: Nat, count: Int, drops: Frozen<Drops> }

// The essential sections that a way hasn't played yet. Ways only compete if these are the same.
type Owed = List<Text>

// Both are in ticks. Ways that save within `slack` of each other are about as good.
data Aim { excess: Nat, slack: Nat }

fn Way.is_before(self, other: Way) -> Bool {
  (@saved.compare(other.saved), @count) < (0, other.count)
}

fn Way.dropping(self, pass: Pass, ticks: Nat) -> Way {
  Way { saved: @saved.add(ticks), count: @count + 1, drops: Frozen.of(:after(pass, @drops)) }
}

// Sorts the ways, and leaves out those that save more than the first that's enough. It also leaves
// out one whose neighbors are within the slack of each other. Both neighbors have to stay, or the
// error would add up from one repeat to the next.
fn thinned(take ways: List<Way>, aim: Aim) -> List<Way> {
  ways.sort_with((a, b) => a.is_before(b))
  var kept = List<Way>()
  for way in take ways {
    if kept.last() is some(last) {
      if last.saved.compare(aim.excess) >= 0 { break }
      if last.saved == way.saved { continue }
    }

    if kept.get(kept.size - 2) is some(below)
        and way.saved.compare(below.saved.add(aim.slack)) <= 0 {
      _ = kept.pop()
    }

    kept.push(way)
  }

  kept
}

fn arrive(edit place: Map<Owed, List<Way>>, owed: Owed, take ways: List<Way>, aim: Aim) {
  edit there = place.get_or_insert(owed, [])
  there = if there.is_empty() { ways } else { thinned(replace(edit there, []) + ways, aim) }
}

// Leaves out the essential sections that are played somewhere that no cut can reach.
fn at_risk(performance: Performance, essential: [Text]) -> Owed {
  var spare_until = List.filled(performance.order.size, 0)
  for pass in performance.spare_passes {
    spare_until[pass.start] = max(spare_until[pass.start], pass.end)
  }

  var safe = Set<Text>(), reach = 0
  for at, playing in performance.order {
    reach = max(reach, spare_until[at])
    if at >= reach { safe.add(playing.section) }
  }

  essential.filter(name => not safe.has(name))
}

fn passes_of(drops: Frozen<Drops>) -> List<Pass> {
  var passes = List<Pass>(), rest = drops
  while rest is :after(pass, earlier) {
    passes.push(pass)
    rest = earlier
  }

  passes.reversed()
}

// Returns the passes that save the least time that's at least `excess`, to within a tenth of a
// second. If no choice saves that much, returns the one that saves most. Either way, each essential
// section is left in at least once. The performance has to play them all.
pub fn passes_to_drop(
  performance: Performance,
  timeline: Timeline,
  essential: [Text],
  excess: Nat,
) -> List<Pass> {
  aim = Aim { excess, slack: timeline.ticks_per_tenth }
  size = performance.order.size
  var last_chance = Map<Text, Int>(), starting = List.filled(size, List<Pass>())
  for at, playing in performance.order { last_chance[playing.section] = at }
  for pass in performance.spare_passes { starting[pass.start].push(pass) }

  var places = List.filled(size + 1, Map<Owed, List<Way>>())
  uncut = Way { saved: Nat.zero(), count: 0, drops: Frozen.of(:nothing) }
  places[0][at_risk(performance, essential)] = [uncut]

  for at, playing in performance.order {
    var here = replace(edit places[at], Map())
    for owed, edit ways in here {
      for pass in starting[at] {
        if owed.any(name => last_chance[name] < pass.end) { continue }
        ticks = timeline.length_of(pass)
        arrive(edit places[pass.end], owed, ways.map(way => way.dropping(pass, ticks)), aim)
      }

      still_owed = owed.filter(name => name != playing.section)
      arrive(edit places[at + 1], still_owed, replace(edit ways, []), aim)
    }
  }

  finished = places[size].get(List<Text>()) else panic("an essential section is never played")
  best = thinned(finished, aim).last() else panic("the uncut order is always a way")
  passes_of(best.drops)
}
