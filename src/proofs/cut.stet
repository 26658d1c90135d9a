part of cut

// The time that the search counts as saved is the time that the order loses.
proof fn saves_its_stretches(
  timeline: Timeline,
  order: [Playing],
  droppable: [Stretch],
  sections: Map<Text, Section>,
  stretches: [Stretch],
  end: Int,
) {
  require timeline.is_for(order, sections), 0 <= end <= order.size
  require is_choice(stretches, droppable, end)

  spec ticks = timeline.ticks_per_tenth.value()
  claim timing.ticks_to_play(less(order[..end], stretches), sections, ticks)
    == timing.ticks_to_play(order[..end], sections, ticks) - timeline.saved_by(stretches)

  if stretches.last() is some(last) {
    saves_its_stretches(
      timeline,
      order,
      droppable,
      sections,
      stretches[..stretches.size - 1],
      last.start,
    )

    earlier = stretches[..stretches.size - 1]
    prove less(order[..end], stretches) == less(order[..last.start], earlier) + order[last.end..end]
    prove timeline.span(last)
      == timing.ticks_to_play(order[..last.end], sections, ticks)
        - timing.ticks_to_play(order[..last.start], sections, ticks)
  }
}

proof fn only_takes_away(order: [Playing], stretches: [Stretch], sections: Map<Text, Section>) {
  claim every playing in less(order, stretches) { order.has(playing) }
  claim timing.bars_to_play(less(order, stretches), sections)
    <= timing.bars_to_play(order, sections)

  if stretches.last() is some(last) and last.end <= order.size {
    only_takes_away(order[..last.start], stretches[..stretches.size - 1], sections)
  }
}

proof fn drops_only_take_away(order: [Playing], drop: [Stretch], sections: Map<Text, Section>) {
  spec rest = undropped(order, drop)
  claim every playing in rest { order.has(playing) }
  claim timing.bars_to_play(rest, sections) <= timing.bars_to_play(order, sections)

  if order.size > 0 {
    drops_only_take_away(order[..order.size - 1], drop, sections)
  }
}

spec fn are_needs(needs: [Need], sections: Map<Text, Section>) -> Bool {
  needs.has(:anything)
    and (every name, section in sections { not section.is_essential or needs.has(:section(name)) })
    and every need in needs {
      if need is :section(name) { sections.get(name) is some(section) and section.is_essential }
    }
}

proof fn meets_the_needs(order: [Playing], needs: [Need], sections: Map<Text, Section>) {
  require are_needs(needs, sections)
  claim (every need in needs { plays(order, need) })
    == (order.size > 0 and has_essentials(order, sections))
}

// Any cut that an arranger could make is one that the search considers.
proof fn cut_is_a_choice(
  rest: Remainder,
  remaining: Timeline,
  performance: Performance,
  sections: Map<Text, Section>,
  wishes: Wishes,
  needs: [Need],
  fates: [Fate],
) {
  require rest.is_for(performance, wishes), remaining.is_for(rest.order, sections)
  require are_needs(needs, sections), may_cut(fates, performance, sections, wishes)

  spec ticks = remaining.ticks_per_tenth.value()
  spec chosen = rest.choice_in(fates, fates.size)
  claim chosen.size <= fates.size
    and choice.is_cut(chosen, rest.order, rest.droppable.keys(), needs)
  claim timing.ticks_to_play(heard(performance.order, fates), sections, ticks)
    == timing.ticks_to_play(rest.order, sections, ticks) - remaining.saved_by(chosen)

  remainder.choice_is_found(rest, performance, wishes, fates)
  saves_its_stretches(
    remaining,
    rest.order,
    rest.droppable.keys(),
    sections,
    chosen,
    rest.order.size,
  )
}

// A choice that saves most in the remainder is as short as any cut of the uncut order.
proof fn saving_most_is_shortest(
  rest: Remainder,
  remaining: Timeline,
  performance: Performance,
  sections: Map<Text, Section>,
  wishes: Wishes,
  needs: [Need],
  chosen: [Stretch],
) {
  require rest.is_for(performance, wishes), remaining.is_for(rest.order, sections)
  require are_needs(needs, sections)
  require every other: List<Stretch> {
    if choice.is_cut(other, rest.order, rest.droppable.keys(), needs) {
      remaining.saved_by(other) <= remaining.saved_by(chosen)
    }
  }

  spec ticks = remaining.ticks_per_tenth.value()
  spec length = timing.ticks_to_play(rest.order, sections, ticks) - remaining.saved_by(chosen)
  claim none_is_shorter(length, performance, sections, wishes, ticks)

  prove every fates: List<Fate> {
    if may_cut(fates, performance, sections, wishes) {
      timing.ticks_to_play(heard(performance.order, fates), sections, ticks) >= length
    }
  } by {
    cut_is_a_choice(rest, remaining, performance, sections, wishes, needs, fates)
  }
}
