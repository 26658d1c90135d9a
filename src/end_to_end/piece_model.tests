// A model: a random piece, as its file and as the model player reads it. It works out the bars,
// times and rows that the commands should print, with sums of its own.
import random
import ../form
import ../piece
import ../plan
import ../player
import ../samples
import ../syntax

pub data PieceModel { text: Text, sections: Map<Text, piece.Section>, reading: player.Reading }

const tempos = [77, 91, 120, 143]

// A beat at each of those tempos is a whole number of these ticks.
pub const ticks_per_tenth = 7 * 11 * 13

pub fn PieceModel.new(edit rng: random.Rng) -> PieceModel {
  words = samples.form_words(edit rng, 2)
  reading = player.sight_read(words) else panic("the form is valid")
  var text = "form: {words.join(" ")}", sections = Map<Text, piece.Section>()
  for name in samples.names {
    (bars, beats, tempo) = (1 + rng.below(8), 1 + rng.below(5), tempos[rng.below(4)])
    is_essential = rng.below(2) == 0 and reading.order.any(playing => playing.section == name)
    sections[name] = piece.Section { bars, beats, tempo, is_essential }
    text += "\n{name} {bars} {beats} {tempo}" + if is_essential { " essential" } else { "" }
  }

  PieceModel { text, sections, reading }
}

fn PieceModel.bars(self, played: [form.Playing]) -> Int {
  played.sum(playing => Int(@sections[playing.section].bars))
}

pub fn PieceModel.ticks(self, played: [form.Playing]) -> Int {
  played.sum(playing => {
    section = @sections[playing.section]
    section.bars * section.beats * 600 * ticks_per_tenth / section.tempo
  })
}

pub fn shown(ticks: Int) -> Text {
  tenths = ticks.ceil_div(ticks_per_tenth)
  "{tenths / 600}:{tenths / 100 % 6}{tenths / 10 % 10}.{tenths % 10}"
}

pub fn PieceModel.total(self, played: [form.Playing]) -> Text {
  "{@bars(played).with_noun("bar", "bars")}, {shown(@ticks(played))}"
}

// The bars of a stretch of the order, and the time when it starts.
pub fn PieceModel.place(self, start: Int, end: Int) -> Text {
  played = @reading.order
  "{@bars(played[..start]) + 1}-{@bars(played[..end])} {shown(@ticks(played[..start]))}"
}

fn PieceModel.row_for(self, pass: form.Pass) -> Text {
  dropped = @reading.order[pass.start..pass.end]
  names = dropped.map(playing => "{playing}").join(" ")
  "{@place(pass.start, pass.end)} {shown(@ticks(dropped))} {pass.number} of {pass.times} {names}"
}

// Does what an arranger would: strikes out the passes in the table, and adds up what's left.
pub fn PieceModel.expect_sound_cut(self, lines: [Text], limit: Int) {
  played = @reading.order
  excess = shown(@ticks(played) - limit)
  expect lines[..3] == [
    "{@total(played)}: that's {excess} over {shown(limit)}.",
    "",
    "Drop bars At Saves Pass Sections",
  ]

  var left = List<form.Playing>(), at = 0, row = 3
  while lines[row] != "" {
    pass = @reading.spare_passes.first_where(spare => @row_for(spare) == lines[row])
      else panic("no spare pass has the row {lines[row]}")
    expect at <= pass.start
    left.extend(played[at..pass.start])
    at = pass.end
    row += 1
  }

  left.extend(played[at..])
  expect @ticks(left) <= limit

  var lost = List<Text>(), closing: List<Text> = ["That leaves {@total(left)}."]
  for playing in played {
    if not left.any(kept => kept.section == playing.section) { lost.push_unique(playing.section) }
  }

  expect not lost.any(name => @sections[name].is_essential)
  if not lost.is_empty() { closing.push("No longer heard: {lost.join(", ")}") }
  expect lines[row + 1..lines.size - 1] == closing
  expect piece.read(lines[lines.size - 1]).form is some(line)
    and form.unfold(syntax.form_of(line)).order == left
}

// Writes an option once for each stretch, by the model's own bars.
pub fn PieceModel.option(self, name: Str, stretches: [form.Stretch]) -> Text {
  played = @reading.order
  stretches
    .map(each => " --{name} {@bars(played[..each.start]) + 1}-{@bars(played[..each.end])}")
    .join("")
}

// The table's row for each unbroken run that goes for one reason.
pub fn PieceModel.rows_for(self, fates: [plan.Fate]) -> List<Text> {
  var rows = List<Text>()
  for start, fate in fates {
    if start > 0 and fates[start - 1] == fate { continue }
    mark = match fate {
      :played => continue
      :asked => "asked"
      :pass(pass) => "{pass.number} of {pass.times}"
      :offered(_) => "offered"
    }

    var end: Int = start
    while fates.get(end) == fate { end += 1 }
    dropped = @reading.order[start..end]
    names = dropped.map(playing => "{playing}").join(" ")
    rows.push("{@place(start, end)} {shown(@ticks(dropped))} {mark} {names}")
  }

  rows
}
