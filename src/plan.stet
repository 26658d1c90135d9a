// The plan of a cut is a list of fates, one for each playing of the uncut order.
import ./form { Pass, Performance, Playing, Stretch }

// What the arranger asks of a cut, as stretches of the uncut order.
pub data Wishes { keep: List<Stretch> = [], drop: List<Stretch> = [], offer: List<Stretch> = [] }
  where every kept in keep {
    every dropped in drop { not kept.overlaps(dropped) }
  }

// A playing stays, goes because the arranger asked, or goes with an earlier pass or an offer.
pub type Fate = played | asked | pass(Pass) | offered(Stretch)

// The stretch that goes all or nothing, if the fate is one that a cut chooses.
pub fn Fate.stretch(self) -> Stretch? {
  match self {
    :played | :asked => none
    :pass(pass) => pass.stretch()
    :offered(offer) => offer
  }
}

pub spec fn covers(stretches: [Stretch], at: Int) -> Bool {
  any stretch in stretches { stretch.start <= at < stretch.end }
}

// The order less the arranger's own drops.
pub spec fn undropped(order: [Playing], drop: [Stretch]) -> [Playing] {
  last = order.last() else return []
  undropped(order[..order.size - 1], drop) + if covers(drop, order.size - 1) { [] } else { [last] }
}

// Whether `at` is in the stretch, and all of it that the arranger didn't drop goes together.
pub spec fn goes_whole(fates: [Fate], at: Int, stretch: Stretch) -> Bool {
  stretch.start <= at < stretch.end <= fates.size and every other in stretch.start..stretch.end {
    fates[other] is :asked or fates[other] == fates[at]
  }
}

// Whether the plan plays all that's kept and nothing that's dropped, and takes nothing else but
// spare passes and offers, each all or nothing. A playing has just one fate, so two that still
// share it can't both go.
pub spec fn is_valid(fates: [Fate], performance: Performance, wishes: Wishes) -> Bool {
  fates.size == performance.order.size and every at, fate in fates {
    (fate is :played or not covers(wishes.keep, at))
      and (fate is :asked) == covers(wishes.drop, at)
      and match fate {
        :played | :asked => true
        :pass(pass) => performance.spares(pass) and goes_whole(fates, at, pass.stretch())
        :offered(offer) => wishes.offer.has(offer) and goes_whole(fates, at, offer)
      }
  }
}

// The playings that stay, in their order and their keys.
pub spec fn heard(order: [Playing], fates: [Fate]) -> [Playing] {
  fate = fates.last() else return []
  at = fates.size - 1
  heard(order, fates[..at])
    + if fate is :played and order.get(at) is some(playing) { [playing] } else { [] }
}

pub fn carry_out(order: [Playing], fates: [Fate]) -> List<Playing> {
  claim result == heard(order, fates)

  var kept = List<Playing>()
  for at, fate in fates {
    if fate is :played { kept.push(order[at]) }
  }

  kept
}

// The playings in `start..end`, which all go for the same reason.
pub data Run { start: Size, end: Size, fate: Fate } where start < end

spec fn Run.is_in(self, fates: [Fate]) -> Bool {
  @fate is not :played and every at in @start..@end { fates.get(at) == @fate }
}

spec fn lists(runs: [Run], at: Int) -> Bool {
  any run in runs { run.start <= at < run.end }
}

pub fn dropped_runs(fates: [Fate]) -> List<Run> {
  // They're in playing order, and list just the playings that go, each once and with its own fate.
  claim every i in 1..result.size { result[i - 1].end <= result[i].start }
  claim every run in result { run.is_in(fates) }
  claim every at, fate in fates { fate is :played or lists(result, at) }

  var runs = List<Run>(), start: Size = 0
  for at, fate in fates {
    invariant start <= at and every earlier in start..at { fates.get(at) == fates[earlier] }
    invariant every earlier in 0..start { fates[earlier] is :played or lists(runs, earlier) }

    if fates.get(at + 1) == fate { continue }
    if fate is not :played { runs.push(Run { start, end: at + 1, fate }) }
    start = at + 1
  }

  runs
}
