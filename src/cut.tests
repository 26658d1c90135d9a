import random
import scan
import ./notation
import ./samples

fn performance_of(line: Str) -> Performance { form.unfold(notation.read_form(scan.new(line))) }

// A lasts 8 seconds, and B, C and D last 4, 2 and 1.
fn cut_to(seconds: Int, line: Str, essential: Str = "") -> Text {
  sections = Map.of([("A", 8), ("B", 4), ("C", 2), ("D", 1)], ((name, bars)) => {
    ("{name}", Section { bars, beats: 2, tempo: 120, is_essential: essential.contains(name) })
  })

  suggest(performance_of(line), sections, seconds * 10).order.map(playing => "{playing}").join(" ")
}

test "the cut keeps as much as fits, and a piece that's exactly at the limit fits" {
  line = "|: A :| |: B :| |: C :|"
  expect cut_to(28, line) == "A A B B C C"
  expect cut_to(27, line) == "A A B B C"
  expect cut_to(22, line) == "A A B C"
  expect cut_to(14, line) == "A B C"
  expect cut_to(13, line) fails Refusal.too_long(_)
}

test "of two cuts that save the same time, the one with fewer drops is chosen" {
  expect cut_to(10, "|: C :|x3 |: B :|") == "C C C B"
}

test "the last ending, the keys and the jump stay" {
  expect cut_to(13, "|: B+2 [1 C] [2 D] :| (D.C.) D") == "B+2 D B+2 D D"
}

test "an essential section is left in at least once, in any key" {
  expect cut_to(11, "|: B [1 C] [2 D] :|x3 C", essential: "C") == "B D B C"
  expect cut_to(12, "|: B [1 C] [2 D] :|x3") == "B C B"
  expect cut_to(12, "|: B [1 C] [2 D] :|x3", essential: "D") == "B D B"
  expect cut_to(12, "|: B [1 C] [2 D] :|x3", essential: "CD") fails Refusal.too_long(_)
  expect cut_to(17, "|: A [1 D] :| |: B [1 D+2] :|", essential: "D") == "A B D+2 B"
  expect cut_to(99, "A", essential: "D") fails Refusal.never_played("D")
}

// In the model, a second has this many ticks, so that a beat at each tempo is a whole number.
const model_second = 7 * 11 * 13 * 60
const model_tempos = [60, 77, 91, 143, 3300]  // The last has beats short enough to be thinned.

fn model_length(order: [Playing], sections: Map<Text, Section>) -> Int {
  order.sum(playing => {
    section = sections[playing.section]
    section.bars * section.beats * 60 * model_second / section.tempo
  })
}

// Every order that some choice of spare passes leaves, if it has all the essential sections.
fn model_cuts(performance: Performance, sections: Map<Text, Section>) -> List<List<Playing>> {
  passes = performance.spare_passes
  var orders = List<List<Playing>>()
  for choice in 0..2.pow(passes.size) {
    var is_kept = List.filled(performance.order.size, true), order = List<Playing>()
    for index, pass in passes {
      if choice / 2.pow(index) % 2 == 1 {
        for at in pass.start..pass.end { is_kept[at] = false }
      }
    }

    for at, playing in performance.order {
      if is_kept[at] { order.push(playing) }
    }

    heard = Set.of(order.map(playing => playing.section))
    if sections.all((name, section) => heard.has(name) or not section.is_essential) {
      orders.push(order)
    }
  }

  orders
}

test "the cut is as good as the best of every choice, and is refused only if none fits" (
  seed: u64,
) {
  var rng = random.new(seed), performance = Performance {}
  while not (1 <= performance.spare_passes.size <= 9) {
    performance = performance_of(samples.form_words(edit rng, 2).join(" "))
  }

  // Rare sections are the ones that a cut might lose.
  var sections = Map<Text, Section>()
  for edit playing in performance.order {
    playing.section += "{rng.below(3)}"
    sections[playing.section] = Section {
      bars: 1 + rng.below(3),
      beats: 1 + rng.below(3),
      tempo: model_tempos[rng.below(model_tempos.size)],
      is_essential: rng.below(3) == 0,
    }
  }

  tenth = model_second / 10
  orders = model_cuts(performance, sections)
  lengths = orders.map(order => model_length(order, sections))
  limit = max(1, lengths[rng.below(lengths.size)] / tenth + rng.below(3) - 1)
  best = lengths.filter(length => length <= limit * tenth).max()

  cut = suggest(performance, sections, limit) catch Refusal.too_long(shortest) {
    expect best is none
    expect model_length(shortest.rows.map(row => row.playing), sections) == lengths.min()
    return
  }

  expect orders.has(cut.order)
  expect best is some(length) and length - tenth <= model_length(cut.order, sections) <= length
}
