// Suggests what to drop for a time limit.
part proofs/cut

import ./choice { Need, is_choice, less, plays }
import ./form { Performance, Playing, Stretch }
import ./piece { Section }
import ./plan { Fate, Wishes, heard }
import ./remainder { Remainder }
import ./search
import ./timing { Tenths, Timeline }

// There's a fate for each row of `before`, and `order` is what's left.
pub data Cut { before: Timeline, fates: List<Fate>, order: List<Playing>, after: Timeline }

pub type Refusal = never_played(essential: Text) | too_long(shortest: Timeline, is_steered: Bool)

// What the arranger's own drops would leave out, though no cut may.
pub type DropsTooMuch = essential(name: Text) | whole_piece

spec fn has_essentials(order: [Playing], sections: Map<Text, Section>) -> Bool {
  every name, section in sections { not section.is_essential or plays(order, :section(name)) }
}

// Whether an arranger could make this cut: it's allowed, and leaves at least one section and all
// the essential ones.
spec fn may_cut(
  fates: [Fate],
  performance: Performance,
  sections: Map<Text, Section>,
  wishes: Wishes,
) -> Bool {
  left = heard(performance.order, fates)
  plan.is_allowed(fates, performance, wishes) and left.size > 0 and has_essentials(left, sections)
}

fn essential_names(sections: Map<Text, Section>) -> List<Text> {
  claim every name in result { sections.get(name) is some(section) and section.is_essential }
  claim every name, section in sections { not section.is_essential or result.has(name) }

  sections.filter_map((name, section) => if section.is_essential { name } else { none })
}

fn is_played(name: Text, order: [Playing]) -> Bool { order.any(playing => playing.section == name) }

pub fn suggest(
  performance: Performance,
  sections: Map<Text, Section>,
  limit: Tenths,
  wishes: Wishes = Wishes {},
) -> Cut {
  // What's left meets the limit, by its sections' own bars, beats and tempos.
  claim if succeeds {
    ticks_per_tenth = result.after.ticks_per_tenth.value()
    timing.is_exact(ticks_per_tenth, sections)
      and every playing in result.order { sections.has(playing.section) }
      and timing.ticks_to_play(result.order, sections, ticks_per_tenth) <= limit * ticks_per_tenth
  }

  // Every essential section is still played.
  claim if succeeds {
    every name, section in sections {
      if section.is_essential {
        any playing in result.order { playing.section == name }
      }
    }
  }

  // It's the uncut order less what the plan takes, which is only what it's allowed to.
  claim if succeeds {
    may_cut(result.fates, performance, sections, wishes)
      and result.order == heard(performance.order, result.fates)
  }

  // The bars and times that go with it are those of the two orders.
  claim if succeeds {
    result.before.is_for(performance.order, sections)
      and result.after.is_for(result.order, sections)
  }

  // A piece that fits loses only the arranger's drops.
  claim if succeeds
      and result.before.length().value() <= limit * result.before.ticks_per_tenth.value() {
    every fate in result.fates { fate is :played | :asked }
  }

  // If it says that no cut fits, then none does, and the one that it names is the shortest.
  claim if fails Refusal.too_long(shortest, _) {
    ticks_per_tenth = shortest.ticks_per_tenth.value()
    timing.is_exact(ticks_per_tenth, sections)
      and shortest.length().value() > limit * ticks_per_tenth
      and every fates: List<Fate> {
        if may_cut(fates, performance, sections, wishes) {
          timing.ticks_to_play(heard(performance.order, fates), sections, ticks_per_tenth)
            >= shortest.length().value()
        }
      }
  }

  claim if fails Refusal.too_long(shortest, _) {
    any fates: List<Fate> {
      may_cut(fates, performance, sections, wishes)
        and shortest.is_for(heard(performance.order, fates), sections)
    }
  }

  claim if fails Refusal.never_played(name) {
    sections.get(name) is some(section)
      and section.is_essential
      and not plays(performance.order, :section(name))
  }

  // There's no other way to go without an answer, if the piece can be played at all.
  claim if timing.can_lay_out(performance.order, sections) {
    succeeds or fails Refusal or fails DropsTooMuch
  }

  claim terminates

  before = timing.lay_out(performance.order, sections)
  rest = Remainder(performance, wishes)
  essential = essential_names(sections)
  missing = essential.filter(name => not is_played(name, rest.order))
  if missing.first_where(name => is_played(name, performance.order)) is some(name) {
    fail DropsTooMuch.essential(name)
  }

  if rest.order.is_empty() { fail DropsTooMuch.whole_piece }
  if missing.first() is some(name) { fail Refusal.never_played(name) }

  remaining = timing.lay_out(rest.order, sections)
  var chosen = List<Stretch>()
  if remaining.excess_over(limit) is some(excess) {
    needs = essential.map(name => Need.section(name)) + [Need.anything]
    chosen = search.stretches_to_drop(rest.order, rest.spare.keys(), remaining, needs, excess)
  }

  fates = rest.plan_for(chosen)
  order = plan.carry_out(performance.order, fates)
  proof only_takes_away(rest.order, chosen, sections)
  after = timing.lay_out(order, sections)
  prove after.ticks_per_tenth == before.ticks_per_tenth
  if after.excess_over(limit) is not none { fail Refusal.too_long(after, wishes != Wishes {}) }
  Cut { before, fates, order, after }
}
