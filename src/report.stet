// Words what the commands print.
import unicode
import ./cut { Cut }
import ./form { Stretch }
import ./plan { Fate, Run }
import ./shorten { NewLine }
import ./timing { Tenths, Timeline }

// `warning` is for standard error.
pub data Output { text: Text, warning: Text? = none }

const fold_warning =
  "the new line is folded afresh, so your repeats, jumps and signs may have changed"

fn total(timeline: Timeline) -> Text {
  "{timeline.bars().with_noun("bar", "bars")}, {timeline.clock(timeline.length())}"
}

// The heading and the total are comments, so that the table can be edited and read as an order.
pub fn road_map(timeline: Timeline) -> Text {
  var rows: List<List<Text>> = [["# Section", "Bars", "Start", "End"]]
  for row in timeline.rows {
    bars = "{row.first_bar}-{row.last_bar}"
    rows.push(["{row.playing}", bars, timeline.clock(row.start), timeline.clock(row.end)])
  }

  columns = unicode.format_table(rows, [:left, :right, :right, :right])
  "{columns}# {total(timeline)}\n"
}

fn mark(fate: Fate) -> Text {
  match fate {
    :played => panic("what's played has no row")
    :asked => "asked"
    :pass(pass) => "{pass.number} of {pass.times}"
    :offered(_) => "offered"
  }
}

fn dropped_row(run: Run, timeline: Timeline) -> List<Text> {
  rows = timeline.rows[run.start..run.end]
  [
    "{rows[0].first_bar}-{rows[rows.size - 1].last_bar}",
    timeline.clock(rows[0].start),
    timeline.clock(timeline.length_of(Stretch { start: run.start, end: run.end })),
    mark(run.fate),
    rows.map(row => "{row.playing}").join(" "),
  ]
}

fn names_in(timeline: Timeline) -> Set<Text> {
  Set.of(timeline.rows.map(row => row.playing.section))
}

// `new_line` is only asked for if something is cut.
pub fn suggestion(found: Cut, limit: Tenths, new_line: fn() -> NewLine) -> Output {
  before = found.before
  limit_text = before.clock(before.ticks_in(limit))
  runs = plan.dropped_runs(found.fates)
  if runs.is_empty() {
    return Output { text: "{total(before)}: that fits {limit_text}, so nothing needs cutting.\n" }
  }

  var rows: List<List<Text>> = [["Drop bars", "At", "Saves", "Pass", "Sections"]]
  for run in runs { rows.push(dropped_row(run, before)) }

  verdict = if before.excess_over(limit) is some(excess) {
    "that's {before.clock(excess)} over"
  } else {
    "that fits"
  }

  var text = "{total(before)}: {verdict} {limit_text}.\n\n"
  text.add(unicode.format_table(rows, [:right, :right, :right, :left, :left]))
  text.add("\nThat leaves {total(found.after)}.\n")

  lost = names_in(before).difference(names_in(found.after))
  if not lost.is_empty() { text.add("No longer heard: {lost.keys().join(", ")}\n") }

  line = new_line()
  text.add("form: {line.text}\n")
  Output { text, warning: if line.is_folded { fold_warning } else { none } }
}

pub fn refusal(reason: cut.Refusal) -> Text {
  match reason {
    :never_played(name) => "{name} is marked essential, but the form never plays it"
    :too_long(shortest, is_steered) => {
      tried = if is_steered {
        "with these choices"
      } else {
        "dropping only the earlier passes of repeats"
      }

      "no cut fits: {tried}, the shortest that keeps every essential section is {total(shortest)}"
    }
  }
}

pub const too_many_choices: Text = "too many choices to search: try --keep on one playing of each "
  + "essential section, offering less, or settling some of the cut with --keep or --drop"

pub fn too_much(dropped: cut.DropsTooMuch) -> Text {
  match dropped {
    :essential(name) => "--drop takes every playing of {name}, which is marked essential"
    :whole_piece => "--drop takes the whole piece"
  }
}
