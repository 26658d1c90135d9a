// Suggests what to drop for a time limit.
part proofs/cut

import big { Nat }
import ./budget { Budget, TooManyChoices }
import ./choice { Need, is_choice, less, plays }
import ./form { Performance, Playing, Stretch }
import ./piece { Section }
import ./plan { Fate, Wishes, heard, undropped }
import ./remainder { Remainder }
import ./search
import ./timing { Tenths, Timeline }

// A piece that's ready to be cut: it has been timed, and `budget` is what that left for the search.
pub type Uncut {
  pub readonly performance: read Performance,
  pub readonly sections: read Map<Text, Section>,
  pub readonly timeline: Frozen<Timeline>,
  budget: Budget,
}
  claim @timeline.is_for(@performance.order, @sections)
  claim @timeline.ticks_per_tenth == timing.ticks_per_tenth_for(@sections)
  claim timing.can_lay_out(@performance.order, @sections)

pub fn Uncut.new(performance: Performance, sections: Map<Text, Section>) -> Uncut {
  claim if succeeds {
    result.performance == performance and result.sections == sections
  }

  // A piece that can be played at all is only refused if timing it would outgrow the budget.
  claim if timing.can_lay_out(performance.order, sections) { succeeds or fails TooManyChoices }
  claim terminates

  budget = Budget(performance.order.size, sections)
  timeline = Frozen.of(timing.lay_out(performance.order, sections))
  Uncut { performance, sections, timeline, budget }
}

// There's a fate for each row of `before`, and `order` is what's left.
pub data Cut { before: Frozen<Timeline>, fates: List<Fate>, order: List<Playing>, after: Timeline }

pub type Refusal = never_played(essential: Text) | too_long(shortest: Timeline, is_steered: Bool)

// What the arranger's own drops would leave out, though no cut may.
pub type DropsTooMuch = essential(name: Text) | whole_piece

spec fn has_essentials(order: [Playing], sections: Map<Text, Section>) -> Bool {
  every name, section in sections { not section.is_essential or plays(order, :section(name)) }
}

// Whether an arranger could make this cut: its plan is valid, and leaves at least one section and
// all the essential ones.
spec fn may_cut(
  fates: [Fate],
  performance: Performance,
  sections: Map<Text, Section>,
  wishes: Wishes,
) -> Bool {
  left = heard(performance.order, fates)
  plan.is_valid(fates, performance, wishes) and left.size > 0 and has_essentials(left, sections)
}

spec fn none_is_shorter(
  length: Int,
  performance: Performance,
  sections: Map<Text, Section>,
  wishes: Wishes,
  ticks_per_tenth: Int,
) -> Bool {
  every fates: List<Fate> {
    if may_cut(fates, performance, sections, wishes) {
      timing.ticks_to_play(heard(performance.order, fates), sections, ticks_per_tenth) >= length
    }
  }
}

fn essential_names(sections: Map<Text, Section>) -> List<Text> {
  claim every name in result { sections.get(name) is some(section) and section.is_essential }
  claim every name, section in sections { not section.is_essential or result.has(name) }

  sections.filter_map((name, section) => if section.is_essential { name } else { none })
}

fn is_played(name: Text, order: [Playing]) -> Bool { order.any(playing => playing.section == name) }

// What a cut has to leave in. Fails if any of it is missing once the arranger's drops have gone.
fn needs_of(uncut: [Playing], rest: [Playing], sections: Map<Text, Section>) -> List<Need> {
  claim if succeeds {
    are_needs(result, sections) and every need in result { plays(rest, need) }
  }

  essential = essential_names(sections)
  missing = essential.filter(name => not is_played(name, rest))
  if missing.first_where(name => is_played(name, uncut)) is some(name) {
    fail DropsTooMuch.essential(name)
  }

  if rest.is_empty() { fail DropsTooMuch.whole_piece }
  if missing.first() is some(name) { fail Refusal.never_played(name) }
  essential.map(name => Need.section(name)) + [Need.anything]
}

// The passes alone give the same cut as if there were no offers, which may keep the arranger's own
// line. So that cut stands, unless the offers make the printed time longer.
fn choose(
  rest: Remainder,
  remaining: Timeline,
  needs: [Need],
  excess: Nat,
  edit budget: Budget,
) -> List<Stretch> {
  proved require remaining.rows.size == rest.order.size
  proved require every need in needs { plays(rest.order, need) }
  claim if succeeds {
    search.is_answer(result, rest.order, rest.droppable.keys(), remaining, needs, excess.value())
  }

  droppable = rest.droppable.keys()
  passes = droppable.filter(stretch => rest.droppable[stretch] is :pass(_))
  plain = search.stretches_to_drop(rest.order, passes, remaining, needs, excess, edit budget)
  proof choice.is_still_a_choice(plain, passes, droppable, rest.order.size)
  plain_under = remaining.tenths_under(plain, excess)
  if passes == droppable or plain_under == Nat.zero() { return plain }

  offered = search.stretches_to_drop(rest.order, droppable, remaining, needs, excess, edit budget)
  is_plain_as_long = plain_under is some(under)
    and remaining.tenths_under(offered, excess) is some(offered_under)
    and under.compare(offered_under) <= 0
  if is_plain_as_long { plain } else { offered }
}

pub fn suggest(uncut: Uncut, limit: Tenths, wishes: Wishes = Wishes {}) -> Cut {
  spec performance = uncut.performance
  spec sections = uncut.sections

  // ---- What a cut promises ----

  // What's left meets the limit, by its sections' own bars, beats and tempos.
  claim if succeeds {
    ticks_per_tenth = result.after.ticks_per_tenth.value()
    timing.is_exact(ticks_per_tenth, sections)
      and every playing in result.order { sections.has(playing.section) }
      and timing.ticks_to_play(result.order, sections, ticks_per_tenth) <= limit * ticks_per_tenth
  }

  // Every essential section is still played.
  claim if succeeds {
    every name, section in sections {
      if section.is_essential {
        any playing in result.order { playing.section == name }
      }
    }
  }

  // It's the uncut order less what the plan takes, which is only what a cut may.
  claim if succeeds {
    may_cut(result.fates, performance, sections, wishes)
      and result.order == heard(performance.order, result.fates)
  }

  // Nothing that was kept is lost, and nothing that was dropped is heard.
  claim if succeeds {
    every at, fate in result.fates {
      every stretch in if fate is :played { wishes.drop } else { wishes.keep } {
        at < stretch.start or stretch.end <= at
      }
    }
  }

  // The bars and times that go with it are those of the two orders.
  claim if succeeds {
    result.before.is_for(performance.order, sections)
      and result.after.is_for(result.order, sections)
  }

  // A piece that fits, at once or when the arranger's drops have gone, loses nothing more.
  claim if succeeds {
    ticks_per_tenth = result.before.ticks_per_tenth.value()
    timing.ticks_to_play(undropped(performance.order, wishes.drop), sections, ticks_per_tenth)
        > limit * ticks_per_tenth
      or every fate in result.fates { fate is :played | :asked }
  }

  // ---- What a refusal means ----

  // If it says that no cut fits, then none does, and none is shorter than the one that it names.
  claim if fails Refusal.too_long(shortest, _) {
    ticks_per_tenth = shortest.ticks_per_tenth.value()
    timing.is_exact(ticks_per_tenth, sections)
      and shortest.length().value() > limit * ticks_per_tenth
      and none_is_shorter(shortest.length().value(), performance, sections, wishes, ticks_per_tenth)
  }

  // The one that it names is a cut that the arranger could make.
  claim if fails Refusal.too_long(shortest, _) {
    any fates: List<Fate> {
      may_cut(fates, performance, sections, wishes)
        and shortest.is_for(heard(performance.order, fates), sections)
    }
  }

  // A section is only said to be missing if it's essential and the form never plays it.
  claim if fails Refusal.never_played(name) {
    sections.get(name) is some(section)
      and section.is_essential
      and not plays(performance.order, :section(name))
  }

  // The drops are only blamed for what they really take.
  claim if fails DropsTooMuch.essential(name) {
    sections.get(name) is some(section)
      and section.is_essential
      and plays(performance.order, :section(name))
      and not plays(undropped(performance.order, wishes.drop), :section(name))
  }

  claim if fails DropsTooMuch.whole_piece { undropped(performance.order, wishes.drop) == [] }

  // ---- How it ends ----

  // It gives a cut or one of those refusals, unless the search outgrows its budget.
  claim succeeds or fails Refusal or fails DropsTooMuch or fails TooManyChoices
  claim terminates

  before = uncut.timeline
  rest = Remainder(uncut.performance, wishes)
  needs = needs_of(uncut.performance.order, rest.order, uncut.sections)

  spec ticks = before.ticks_per_tenth.value()
  proof drops_only_take_away(performance.order, wishes.drop, sections)
  remaining = timing.lay_out(rest.order, uncut.sections)
  var chosen = List<Stretch>()
  if remaining.excess_over(limit) is some(excess) {
    var budget = uncut.budget
    chosen = choose(rest, remaining, needs, excess, edit budget)
  }

  fates = rest.plan_for(chosen)
  order = plan.carry_out(uncut.performance.order, fates)
  proof remainder.plan_is_valid(rest, performance, wishes, fates, chosen)
  proof meets_the_needs(order, needs, sections)
  prove may_cut(fates, performance, sections, wishes)

  proof only_takes_away(rest.order, chosen, sections)
  after = timing.lay_out(order, uncut.sections)
  prove after.ticks_per_tenth == before.ticks_per_tenth == remaining.ticks_per_tenth
  proof saves_its_stretches(
    remaining,
    rest.order,
    rest.droppable.keys(),
    sections,
    chosen,
    rest.order.size,
  )
  prove if after.length().value() > limit * ticks {
    none_is_shorter(after.length().value(), performance, sections, wishes, ticks)
  } by {
    saving_most_is_shortest(rest, remaining, performance, sections, wishes, needs, chosen)
  }

  if after.excess_over(limit) is not none { fail Refusal.too_long(after, wishes != Wishes {}) }
  Cut { before, fates, order, after }
}
