part of cut

// The time that the search counts as saved is the time that the order loses.
proof fn saves_its_passes(
  timeline: Timeline,
  performance: Performance,
  sections: Map<Text, Section>,
  passes: [Pass],
  end: Int,
) {
  require timeline.is_for(performance.order, sections), 0 <= end <= performance.order.size
  require is_choice(passes, performance.spare_passes, end)

  spec ticks = timeline.ticks_per_tenth.value()
  claim timing.ticks_to_play(less(performance.order[..end], passes), sections, ticks)
    == timing.ticks_to_play(performance.order[..end], sections, ticks) - timeline.saved_by(passes)

  if passes.last() is some(last) {
    saves_its_passes(timeline, performance, sections, passes[..passes.size - 1], last.start)
  }
}

proof fn only_takes_away(order: [Playing], passes: [Pass], sections: Map<Text, Section>) {
  claim every playing in less(order, passes) { order.has(playing) }
  claim timing.bars_to_play(less(order, passes), sections) <= timing.bars_to_play(order, sections)

  if passes.last() is some(last) and last.end <= order.size {
    only_takes_away(order[..last.start], passes[..passes.size - 1], sections)
  }
}
