import random
import ./budget { budget_of }
import ./player { Reading }
import ./report
import ./samples
import ./unfolding { order_of, performance_of }

fn drop_count(fates: [Fate]) -> Int {
  Set.of(fates.filter(fate => fate is :pass(_) | :offered(_))).size
}

// A lasts 8 seconds, and B, C and D last 4, 2 and 1.
fn cut_to(seconds: Int, line: Str, essential: Str = "", wishes: Wishes = Wishes {}) -> Text {
  sections = Map.of([("A", 8), ("B", 4), ("C", 2), ("D", 1)], ((name, bars)) => {
    ("{name}", Section { bars, beats: 2, tempo: 120, is_essential: essential.contains(name) })
  })

  cut = suggest(Uncut(performance_of(line), sections), seconds * 10, wishes)
  cut.order.map(playing => "{playing}").join(" ")
}

test "the cut keeps as much as fits, and a piece that's exactly at the limit fits" {
  line = "|: A :| |: B :| |: C :|"
  expect cut_to(28, line) == "A A B B C C"
  expect cut_to(27, line) == "A A B B C"
  expect cut_to(22, line) == "A A B C"
  expect cut_to(14, line) == "A B C"
  expect cut_to(13, line) fails Refusal.too_long(_, _)
}

test "of two cuts that save the same time, the one with fewer drops is chosen" {
  expect cut_to(10, "|: C :|x3 |: B :|") == "C C C B"
}

// Dropping Mid and Long saves 18 seconds, and so does dropping three Riffs.
test "a tie goes to fewer drops, even if other repeats are almost as long as one of them" {
  tune =
    piece.read("Slow 2 4 119\nFast 2 4 121\nMid 2 4 120\nLong 7 4 120\nRiff 3 4 120\nTag 1 4 110")
  performance = performance_of("|: Slow :| |: Fast :| |: Mid :| |: Long :| |: Riff :|x4 Tag")
  cut = suggest(Uncut(performance, tune.sections), 602)
  expect drop_count(cut.fates) == 2 and cut.after.clock(cut.after.length()) == "1:00.2"
}

test "the last ending, the keys and the jump stay" {
  expect cut_to(13, "|: B+2 [1 C] [2 D] :| (D.C.) D") == "B+2 D B+2 D D"
}

test "an essential section is left in at least once, in any key" {
  expect cut_to(11, "|: B [1 C] [2 D] :|x3 C", essential: "C") == "B D B C"
  expect cut_to(12, "|: B [1 C] [2 D] :|x3") == "B C B"
  expect cut_to(12, "|: B [1 C] [2 D] :|x3", essential: "D") == "B D B"
  expect cut_to(12, "|: B [1 C] [2 D] :|x3", essential: "CD") fails Refusal.too_long(_, _)
  expect cut_to(17, "|: A [1 D] :| |: B [1 D+2] :|", essential: "D") == "A B D+2 B"
  expect cut_to(99, "A", essential: "D") fails Refusal.never_played("D")
}

fn stretch(start: Size, end: Size) -> Stretch { Stretch { start, end } }

test "what's offered stays if it's also kept, or if it's the last of an essential section" {
  offer: List<Stretch> = [stretch(0, 1), stretch(1, 2)]
  expect cut_to(12, "A B C", wishes: Wishes { offer }) == "A C"
  expect cut_to(12, "A B C", wishes: Wishes { offer, keep: [stretch(1, 2)] }) == "B C"
  expect cut_to(12, "A B C", essential: "B", wishes: Wishes { offer }) == "B C"
}

test "two offers that share a playing only both go if I dropped it" {
  offer: List<Stretch> = [stretch(0, 2), stretch(1, 3)]
  expect cut_to(1, "A B C D", wishes: Wishes { offer }) fails Refusal.too_long(_, true)
  expect cut_to(1, "A B C D", wishes: Wishes { offer, drop: [stretch(1, 2)] }) == "D"
}

test "a pass that my drops split in three still counts as one drop" {
  wishes = Wishes { drop: [stretch(1, 2), stretch(3, 4)] }
  expect cut_to(26, "|: D A D A C :| |: C :|x3", wishes: wishes) == "D A D A C C C C"
}

test "an earlier pass stays if I dropped all the rest" {
  expect cut_to(7, "|: A :|", wishes: Wishes { drop: [stretch(1, 2)] }) fails Refusal.too_long(
    _, true,
  )
}

test "if my drops leave two passes and an offer with the same bars, the inner pass is named" {
  sections = piece.read("A 1 2 120\nB 1 2 120").sections
  wishes = Wishes { drop: [stretch(1, 4)], offer: [stretch(0, 4)] }
  cut = suggest(Uncut(performance_of("|: |: A :| B :|"), sections), 20, wishes)
  expect cut.fates[0] == :pass(form.Pass { start: 0, end: 1, number: 1, times: 2 })
}

test "the search leaves the shortest section, if all are droppable and none fits" {
  tune = piece.read("A 2 4 120\nB 1 4 120")
  order = order_of("A B A")
  timeline = timing.lay_out(order, tune.sections)
  droppable = List.filled_by(3, at => Stretch { start: at, end: at + 1 })
  var budget = Budget(order.size, tune.sections)
  expect search.stretches_to_drop(
    order,
    droppable,
    timeline,
    [:anything],
    timeline.length(),
    edit budget,
  ) == [droppable[0], droppable[2]]
}

// In the model, a second has this many ticks, so that a beat at each tempo is a whole number.
const model_second = 7 * 11 * 13 * 60
const model_tenth = model_second / 10
const model_tempos = [60, 77, 91, 143, 3300]  // The last has beats short enough to be thinned.

fn model_length(order: [Playing], sections: Map<Text, Section>) -> Int {
  order.sum(playing => {
    section = sections[playing.section]
    section.bars * section.beats * 60 * model_second / section.tempo
  })
}

data ModelCut { fates: List<Fate>, order: List<Playing>, length: Int }

fn is_in(stretches: [Stretch], at: Int) -> Bool {
  stretches.any(each => each.start <= at < each.end)
}

// A pass or an offer, with the playings that the arranger's drops leave it to take.
data ModelDrop { fate: Fate, takes: List<Int> }

fn model_drop(fate: Fate, start: Size, end: Size, wishes: Wishes) -> ModelDrop {
  takes = List.filled_by(end - start, at => start + at).filter(at => not is_in(wishes.drop, at))
  ModelDrop { fate, takes }
}

fn model_drops(reading: Reading, wishes: Wishes) -> List<ModelDrop> {
  passes = reading.spare_passes.map(pass => model_drop(:pass(pass), pass.start, pass.end, wishes))
  offers = wishes.offer.map(offer => model_drop(:offered(offer), offer.start, offer.end, wishes))
  drops = passes + offers.filter(offer => not passes.any(pass => pass.takes == offer.takes))
  drops.filter(drop => not drop.takes.any(at => is_in(wishes.keep, at)))
}

// Every choice of the player's spare passes and the offers that don't overlap, if it leaves some
// music and the essential sections.
fn model_cuts(
  reading: Reading,
  sections: Map<Text, Section>,
  wishes: Wishes = Wishes {},
) -> List<ModelCut> {
  choices = model_drops(reading, wishes)
  asked = List.filled_by(reading.order.size, at => if is_in(wishes.drop, at) {
    Fate.asked
  } else {
    Fate.played
  })

  var cuts = List<ModelCut>()
  for choice in 0..2.pow(choices.size) {
    var drops_at = List.filled(reading.order.size, 0), fates = asked
    for index, drop in choices {
      if choice / 2.pow(index) % 2 == 0 { continue }
      for at in drop.takes {
        drops_at[at] += 1
        fates[at] = drop.fate
      }
    }

    if drops_at.any(drops => drops > 1) { continue }
    var order = List<Playing>()
    for at, playing in reading.order {
      if fates[at] is :played { order.push(playing) }
    }

    if order.is_empty() { continue }
    names = Set.of(order.map(playing => playing.section))
    if sections.all((name, section) => names.has(name) or not section.is_essential) {
      cuts.push(ModelCut { fates, length: model_length(order, sections), order })
    }
  }

  cuts
}

// A refusal may only speak for what the model tried.
fn model_refusal(shortest: ModelCut, sections: Map<Text, Section>, wishes: Wishes) -> Text {
  bars = shortest.order.sum(playing => Int(sections[playing.section].bars))
  tenths = shortest.length.ceil_div(model_tenth)
  count = wishes.keep.size + wishes.drop.size + wishes.offer.size
  tried = if count == 0 {
    "dropping only the earlier passes of repeats"
  } else {
    "with these choices"
  }

  "no cut fits: {tried}, "
    + "the shortest that keeps every essential section is {bars.with_noun("bar", "bars")}, "
    + "{tenths / 600}:{(tenths / 10 % 60).zero_pad(2)}.{tenths % 10}"
}

// How many essential sections have all that's left of them in earlier passes and offers.
fn count_at_risk(performance: Performance, sections: Map<Text, Section>, wishes: Wishes) -> Int {
  may_go = performance.spare_passes.map(pass => pass.stretch()) + wishes.offer + wishes.drop
  var safe = Set<Text>()
  for at, playing in performance.order {
    if not is_in(may_go, at) { safe.add(playing.section) }
  }

  sections.count((name, section) => section.is_essential and not safe.has(name))
}

// It's none if there are no offers to leave out, or no cut fits without them.
fn cut_without_offers(
  performance: Performance,
  sections: Map<Text, Section>,
  limit: Tenths,
  wishes: Wishes,
) -> Cut? {
  if wishes.offer.is_empty() { return none }
  suggest(Uncut(performance, sections), limit, Wishes { ..wishes, offer: [] }) catch Refusal(_) {
    return none
  }
}

fn expect_best_of(
  cuts: [ModelCut],
  performance: Performance,
  sections: Map<Text, Section>,
  limit: Tenths,
  wishes: Wishes = Wishes {},
) {
  best = cuts.map(each => each.length).filter(length => length <= limit * model_tenth).max()
  cut = suggest(
    Uncut(performance, sections),
    limit,
    wishes,
  ) catch Refusal.too_long(shortest, is_steered) {
    expect best is none
    least = cuts.map(each => each.length).min()
    expect model_length(shortest.rows.map(row => row.playing), sections) == least
    said = report.refusal(:too_long(shortest, is_steered))
    expect cuts.any(each => each.length == least and model_refusal(each, sections, wishes) == said)
    return
  }

  length = model_length(cut.order, sections)
  expect cuts.has(ModelCut { fates: cut.fates, order: cut.order, length })
  longest = best else panic("no cut fits")
  var rivals = cuts.filter(each => each.length == length)

  // The cut without the offers stands, unless they make the printed time longer.
  plain = cut_without_offers(performance, sections, limit, wishes)
  printed = length.ceil_div(model_tenth)
  if plain is some(same) and model_length(same.order, sections).ceil_div(model_tenth) >= printed {
    expect cut.fates == same.fates
    expect longest.ceil_div(model_tenth) - 1 <= printed
    rivals.retain(each => not each.fates.any(fate => fate is :offered(_)))
  } else {
    expect longest - model_tenth <= length <= longest
  }

  if printed < limit or count_at_risk(performance, sections, wishes) <= 10 {
    expect rivals.map(each => drop_count(each.fates)).min() == drop_count(cut.fates)
  }
}

// A random piece that's small enough to try every choice in.
data Trial { reading: Reading, performance: Performance, sections: Map<Text, Section> }

fn Trial.new(edit rng: random.Rng, min_passes: Int, max_passes: Int) -> Trial {
  var words = List<Text>(), reading = Reading {}
  while words.is_empty() or not (min_passes <= reading.spare_passes.size <= max_passes) {
    words = samples.form_words(edit rng, 2)
    reading = player.sight_read(words) else panic("the form is valid")
  }

  var performance = performance_of(words.join(" "))
  expect performance.order == reading.order

  // Rare sections are the ones that a cut might lose.
  var sections = Map<Text, Section>()
  for edit playing in reading.order {
    playing.section += "{rng.below(3)}"
    sections[playing.section] = Section {
      bars: 1 + rng.below(3),
      beats: 1 + rng.below(3),
      tempo: model_tempos[rng.below(model_tempos.size)],
      is_essential: rng.below(3) == 0,
    }
  }

  performance.order = reading.order
  Trial { reading, performance, sections }
}

fn Trial.expect_best_cuts(self, edit rng: random.Rng, wishes: Wishes) {
  cuts = model_cuts(@reading, @sections, wishes)
  shortest = cuts.map(each => each.length).min() else {
    expect not wishes.drop.is_empty()
    expect suggest(Uncut(@performance, @sections), 1, wishes) fails DropsTooMuch(_)
    return
  }

  for length in [shortest, cuts[rng.below(cuts.size)].length] {
    for nudge in -1..=1 {
      expect_best_of(cuts, @performance, @sections, max(1, length / model_tenth + nudge), wishes)
    }
  }
}

test "the cut is as good as the best of every choice, and is refused only if none fits" (
  seed: u64,
) {
  var rng = random.new(seed)
  trial = Trial.new(edit rng, 1, 9)
  trial.expect_best_cuts(edit rng, Wishes {})
}

test "a cut with keeps, drops and offers is as good as the best of every choice" (
  seed: u64,
  has_essentials: Bool,
) {
  var rng = random.new(seed)
  var trial = Trial.new(edit rng, 0, 5)
  for _, edit section in trial.sections {
    if not has_essentials { section.is_essential = false }
  }

  for _ in 0..5 {
    wishes = samples.wishes(edit rng, trial.reading.order.size)
    trial.expect_best_cuts(edit rng, wishes)
  }
}

// Cuts a row of very short repeats to every limit. Their lengths are in sixtieths of a second, so
// many cuts tie, and many more are thinned out.
fn expect_best_of_close_cuts(seed: u64, repeats: Int, wishes: Wishes) {
  var rng = random.new(seed), words = List<Text>(), sections = Map<Text, Section>()
  for number in 0..repeats {
    sections["S{number}"] = Section { bars: 1 + rng.below(15), beats: 1, tempo: 3600 }
    words += ["|:", "S{number}", ":|"]
  }

  cuts = model_cuts(player.sight_read(words) else panic("the form is valid"), sections, wishes)
  performance = performance_of(words.join(" "))
  for limit in 1..=cuts[0].length / model_tenth + 1 {
    expect_best_of(cuts, performance, sections, limit, wishes)
  }
}

test "among cuts that are very close in length, a tie still goes to fewer drops" (seed: u64) {
  expect_best_of_close_cuts(seed, 7, Wishes {})
}

test "among cuts that are very close in length, an offer has to gain a printed tenth" (seed: u64) {
  offer: List<Stretch> = [stretch(1, 2), stretch(3, 5), stretch(6, 8)]
  expect_best_of_close_cuts(seed, 4, Wishes { offer })
}

test "a medley of about ten offered essential sections gets the best of every choice" (seed: u64) {
  var rng = random.new(seed), sections = Map<Text, Section>()
  count = 10 + rng.below(3)
  for number in 0..count {
    sections["S{number}"] = Section {
      bars: 1 + rng.below(3),
      beats: 1,
      tempo: model_tempos[rng.below(model_tempos.size)],
      is_essential: true,
    }
  }

  // Each of the three rounds is offered in two parts.
  var offer = List<Stretch>()
  for start in 0..3 * count by count {
    middle = start + 1 + rng.below(count - 1)
    offer += [stretch(start, middle), stretch(middle, start + count)]
  }

  words: List<Text> = ["|:"] + sections.keys() + [":|x3"]
  reading = player.sight_read(words) else panic("the form is valid")
  trial = Trial { reading, performance: performance_of(words.join(" ")), sections }
  trial.expect_best_cuts(edit rng, Wishes { offer })
}

// The plan of the cut, or none if no cut fits.
fn Trial.plan(self, limit: Tenths, budget: Budget) -> List<Fate>? {
  uncut = Uncut { ..Uncut(@performance, @sections), budget }
  cut = suggest(uncut, limit) catch Refusal(_) { return none }
  cut.fates
}

test "a search that's short of time or memory gives the same answer, or else none" (seed: u64) {
  var rng = random.new(seed)
  trial = Trial.new(edit rng, 1, 9)
  for _ in 0..5 {
    limit = 1 + rng.below(model_length(trial.reading.order, trial.sections) / model_tenth + 1)
    small = budget_of(time: rng.below(50_000), bytes: rng.below(5000))
    answer = trial.plan(limit, small) catch TooManyChoices(_) { continue }
    expect answer == trial.plan(limit, budget_of())
  }
}

fn drops_within(budget: Budget, limit: Tenths, line: Str, wishes: Wishes = Wishes {}) -> Int {
  sections = piece.read("A 1 4 120").sections
  performance = performance_of(line)
  drop_count(suggest(Uncut { ..Uncut(performance, sections), budget }, limit, wishes).fates)
}

test "a search stops when it's out of time or memory, but a piece that fits needs neither" {
  line = "|: A :|x200"
  expect drops_within(budget_of(time: 10_000_000, bytes: 1_000_000), 2000, line) == 100
  expect drops_within(budget_of(time: 1_000_000), 2000, line) fails TooManyChoices(_)
  expect drops_within(budget_of(bytes: 100_000), 2000, line) fails TooManyChoices(_)
  expect drops_within(budget_of(time: 0, bytes: 0), 4000, line) == 0
}

test "memory that a search has freed is no longer counted" {
  expect drops_within(budget_of(bytes: 20_000), 39_980, "|: A :|x2000") == 1
}

test "the searches with and without my offers share their time" {
  (line, wishes) = ("|: A :|x200", Wishes { offer: [stretch(199, 200)] })
  expect drops_within(budget_of(time: 6_000_000), 2001, line) == 100
  expect drops_within(budget_of(time: 6_000_000), 2001, line, wishes) fails TooManyChoices(_)
}
