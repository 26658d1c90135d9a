part of cut

// The time that the search counts as saved is the time that the order loses.
proof fn saves_its_stretches(
  timeline: Timeline,
  order: [Playing],
  spare: [Stretch],
  sections: Map<Text, Section>,
  stretches: [Stretch],
  end: Int,
) {
  require timeline.is_for(order, sections), 0 <= end <= order.size
  require is_choice(stretches, spare, end)

  spec ticks = timeline.ticks_per_tenth.value()
  claim timing.ticks_to_play(less(order[..end], stretches), sections, ticks)
    == timing.ticks_to_play(order[..end], sections, ticks) - timeline.saved_by(stretches)

  if stretches.last() is some(last) {
    saves_its_stretches(
      timeline,
      order,
      spare,
      sections,
      stretches[..stretches.size - 1],
      last.start,
    )
  }
}

proof fn only_takes_away(order: [Playing], stretches: [Stretch], sections: Map<Text, Section>) {
  claim every playing in less(order, stretches) { order.has(playing) }
  claim timing.bars_to_play(less(order, stretches), sections)
    <= timing.bars_to_play(order, sections)

  if stretches.last() is some(last) and last.end <= order.size {
    only_takes_away(order[..last.start], stretches[..stretches.size - 1], sections)
  }
}
