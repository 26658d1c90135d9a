part of cut

// The time that the search counts as saved is the time that the order loses.
proof fn saves_its_passes(
  timeline: Timeline,
  performance: Performance,
  sections: Map<Text, Section>,
  passes: [Pass],
  end: Int,
) {
  require timeline.is_for(performance.order, sections), 0 <= end <= performance.order.size
  require is_choice(passes, performance.spare_passes, end)

  spec ticks = timeline.ticks_per_tenth.value()
  claim timing.ticks_to_play(less(performance.order[..end], passes), sections, ticks)
    == timing.ticks_to_play(performance.order[..end], sections, ticks) - timeline.saved_by(passes)

  if passes.last() is some(last) {
    saves_its_passes(timeline, performance, sections, passes[..passes.size - 1], last.start)
  }
}
