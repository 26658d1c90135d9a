// Suggests which repeats to drop for a time limit.
import ./form { Pass, Performance, Playing }
import ./piece { Section }
import ./search
import ./timing { Tenths, Timeline }

// The passes in `dropped` are positions in `before`, and `order` is what's left.
pub data Cut { before: Timeline, dropped: List<Pass>, order: List<Playing>, after: Timeline }

pub type Refusal = never_played(essential: Text) | too_long(shortest: Timeline)

fn essential_names(sections: Map<Text, Section>) -> List<Text> {
  sections.filter_map((name, section) => if section.is_essential { name } else { none })
}

fn first_missing(names: [Text], order: [Playing]) -> Text? {
  names.first_where(name => not order.any(playing => playing.section == name))
}

// The passes are in playing order, and don't overlap.
fn without(order: [Playing], passes: [Pass]) -> List<Playing> {
  var kept = List<Playing>(), at = 0
  for pass in passes {
    kept.extend(order[at..pass.start])
    at = pass.end
  }

  kept.extend(order[at..])
  kept
}

pub fn suggest(performance: Performance, sections: Map<Text, Section>, limit: Tenths) -> Cut {
  // What's left meets the limit, by its sections' own bars, beats and tempos.
  claim if succeeds {
    ticks_per_tenth = result.after.ticks_per_tenth.value()
    timing.is_exact(ticks_per_tenth, sections)
      and every playing in result.order { sections.has(playing.section) }
      and timing.ticks_to_play(result.order, sections, ticks_per_tenth) <= limit * ticks_per_tenth
  }

  // Every essential section is still played.
  claim if succeeds {
    every name, section in sections {
      if section.is_essential {
        any playing in result.order { playing.section == name }
      }
    }
  }

  before = timing.lay_out(performance.order, sections)
  essential = essential_names(sections)
  if first_missing(essential, performance.order) is some(name) { fail Refusal.never_played(name) }

  var dropped = List<Pass>()
  if before.excess_over(limit) is some(excess) {
    dropped = search.passes_to_drop(performance, before, essential, excess)
  }

  // The search isn't trusted: what it leaves is timed and checked afresh.
  order = without(performance.order, dropped)
  after = timing.lay_out(order, sections)
  if first_missing(essential, order) is some(name) { panic("the cut loses {name}") }
  if after.excess_over(limit) is not none { fail Refusal.too_long(after) }
  Cut { before, dropped, order, after }
}
