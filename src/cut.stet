// Suggests which repeats to drop for a time limit.
part proofs/cut

import ./choice { is_choice, less, plays }
import ./form { Pass, Performance, Playing }
import ./piece { Section }
import ./search
import ./timing { Tenths, Timeline }

// The passes in `dropped` are positions in `before`, and `order` is what's left.
pub data Cut { before: Timeline, dropped: List<Pass>, order: List<Playing>, after: Timeline }

pub type Refusal = never_played(essential: Text) | too_long(shortest: Timeline)

spec fn has_essentials(order: [Playing], sections: Map<Text, Section>) -> Bool {
  every name, section in sections { not section.is_essential or plays(order, name) }
}

// Whether an arranger could drop these passes: they're spare, and the essential sections are left.
spec fn may_drop(passes: [Pass], performance: Performance, sections: Map<Text, Section>) -> Bool {
  is_choice(passes, performance.spare_passes, performance.order.size)
    and has_essentials(less(performance.order, passes), sections)
}

fn essential_names(sections: Map<Text, Section>) -> List<Text> {
  claim every name in result { sections.get(name) is some(section) and section.is_essential }
  claim every name, section in sections { not section.is_essential or result.has(name) }

  sections.filter_map((name, section) => if section.is_essential { name } else { none })
}

fn first_missing(names: [Text], order: [Playing]) -> Text? {
  names.first_where(name => not order.any(playing => playing.section == name))
}

fn without(performance: Performance, passes: [Pass]) -> List<Playing> {
  proved require is_choice(passes, performance.spare_passes, performance.order.size)
  claim result == less(performance.order, passes)

  order = performance.order
  proof choice.ends_by(passes, performance.spare_passes, order.size)
  var kept = List<Playing>(), at = 0
  for done, pass in passes {
    // All that comes before `at` has been cut.
    invariant 0 <= at <= order.size and kept == less(order[..at], passes[..done])
    invariant at == if done == 0 { 0 } else { passes[done - 1].end }

    kept.extend(order[at..pass.start])
    at = pass.end
  }

  kept.extend(order[at..])
  kept
}

pub fn suggest(performance: Performance, sections: Map<Text, Section>, limit: Tenths) -> Cut {
  // What's left meets the limit, by its sections' own bars, beats and tempos.
  claim if succeeds {
    ticks_per_tenth = result.after.ticks_per_tenth.value()
    timing.is_exact(ticks_per_tenth, sections)
      and every playing in result.order { sections.has(playing.section) }
      and timing.ticks_to_play(result.order, sections, ticks_per_tenth) <= limit * ticks_per_tenth
  }

  // Every essential section is still played.
  claim if succeeds {
    every name, section in sections {
      if section.is_essential {
        any playing in result.order { playing.section == name }
      }
    }
  }

  // It's the uncut order less the listed passes, which are spare ones and don't overlap.
  claim if succeeds {
    may_drop(result.dropped, performance, sections)
      and result.order == less(performance.order, result.dropped)
  }

  // The bars and times that go with it are those of the two orders.
  claim if succeeds {
    result.before.is_for(performance.order, sections)
      and result.after.is_for(result.order, sections)
  }

  // A piece that fits is left whole.
  claim if succeeds
      and result.before.length().value() <= limit * result.before.ticks_per_tenth.value() {
    result.dropped.is_empty()
  }

  // If it says that no cut fits, then none does, and the one that it names is the shortest.
  claim if fails Refusal.too_long(shortest) {
    ticks_per_tenth = shortest.ticks_per_tenth.value()
    timing.is_exact(ticks_per_tenth, sections)
      and shortest.length().value() > limit * ticks_per_tenth
      and every passes: List<Pass> {
        if may_drop(passes, performance, sections) {
          timing.ticks_to_play(less(performance.order, passes), sections, ticks_per_tenth)
            >= shortest.length().value()
        }
      }
  }

  claim if fails Refusal.too_long(shortest) {
    any passes: List<Pass> {
      may_drop(passes, performance, sections)
        and shortest.is_for(less(performance.order, passes), sections)
    }
  }

  claim if fails Refusal.never_played(name) {
    sections.get(name) is some(section)
      and section.is_essential
      and not plays(performance.order, name)
  }

  // There's no other way to go without an answer, if the piece can be played at all.
  claim if timing.can_lay_out(performance.order, sections) { succeeds or fails Refusal }
  claim terminates

  before = timing.lay_out(performance.order, sections)
  essential = essential_names(sections)
  if first_missing(essential, performance.order) is some(name) { fail Refusal.never_played(name) }

  var dropped = List<Pass>()
  if before.excess_over(limit) is some(excess) {
    dropped = search.passes_to_drop(performance, before, essential, excess)
  }

  order = without(performance, dropped)
  proof only_takes_away(performance.order, dropped, sections)
  after = timing.lay_out(order, sections)
  proof saves_its_passes(before, performance, sections, dropped, performance.order.size)
  prove after.ticks_per_tenth == before.ticks_per_tenth
  prove every passes: List<Pass> {
    if may_drop(passes, performance, sections) {
      choice.is_cut(passes, performance, essential)
        and timing.ticks_to_play(
          less(performance.order, passes),
          sections,
          before.ticks_per_tenth.value(),
        ) == before.length().value() - before.saved_by(passes)
    }
  } by {
    saves_its_passes(before, performance, sections, passes, performance.order.size)
  }

  if after.excess_over(limit) is not none { fail Refusal.too_long(after) }
  Cut { before, dropped, order, after }
}
