// Takes random pieces through the commands, and checks what they print against piece_model.tests.
import random
import server/scenarios { CommandResult, run_command }
import ../cut
import ../fold
import ../form
import ../main { fold_warning, prints, with_tool }
import ../order
import ../piece
import ../plan
import ../report
import ../samples
import ../syntax
import ../timing
import ../unfolding { order_of, performance_of }
import ./piece_model { PieceModel, shown, ticks_per_tenth }

const stray_words: List<Text> = [
  "|:", ":|", ":|x1", "[1", "[2,3", "]", "(segno)", "(to coda)", "(coda)", "(fine)", "(D.C.)",
  "(D.S.)", "(D.S. al coda)", "(D.C. al fine)", "(key -1)", "(", "A-", "B-9223372036854775808", "é",
]

// Leaves out the padding between columns.
fn lines_of(output: Str) -> List<Text> { output.lines().map(line => line.words().list().join(" ")) }

// Only the arranger's own line has this mark, since a folded one never ends with a key change.
const signature = "(key +7)"

test "a damaged form is refused, or else can be played, folded and cut" (seed: u64) {
  var rng = random.new(seed)
  sections = Map.of(samples.names, name => (name, piece.Section { bars: 1, beats: 4, tempo: 240 }))
  for _ in 0..10 {
    var words = samples.form_words(edit rng, 1)
    for _ in 0..=rng.below(3) {
      words.insert(rng.below(words.size + 1), stray_words[rng.below(stray_words.size)])
      if rng.below(2) == 0 { _ = words.remove(rng.below(words.size)) }
    }

    performance = performance_of(words.join(" ")) catch _ { continue }
    timeline = timing.lay_out(performance.order, sections) catch timing.UnknownSection(_) {
      continue
    }

    expect order.read(report.road_map(timeline)) == performance.order
    line = fold.line_for(performance.order)
    expect order_of(line) == performance.order

    // Each section lasts a second, so this limit takes one drop if there's a pass to spare.
    limit = max(performance.order.size * 10 - 1, 1)
    if performance.spare_passes.is_empty() {
      expect cut.suggest(cut.Uncut(performance, sections), limit) fails cut.Refusal.too_long(_, _)
    } else {
      expect plan.dropped_runs(cut.suggest(cut.Uncut(performance, sections), limit).fates).size == 1
    }
  }
}

test "play prints the player's order, bars and times" (seed: u64) with scenarios {
  var rng = random.new(seed)
  model = PieceModel.new(edit rng)
  played = model.reading.order
  var expected: List<Text> = ["# Section Bars Start End"]
  for at, playing in played {
    name = playing.section + if playing.key > 0 { "+" } else { "" }
    key = if playing.key == 0 { "" } else { "{playing.key}" }
    expected.push("{name}{key} {model.place(at, at + 1)} {shown(model.ticks(played[..at + 1]))}")
  }

  expected.push("# {model.total(played)}")
  with_tool(() => {
    expect lines_of(run_command("play -", input: model.text).stdout) == expected
  })
}

test "striking out the bars that cut lists leaves its total and its line" (seed: u64)
    with scenarios {
  var rng = random.new(seed)
  var model = PieceModel.new(edit rng)
  while model.reading.spare_passes.size < 3 { model = PieceModel.new(edit rng) }
  length = model.ticks(model.reading.order)

  with_tool(() => {
    // The time in a refusal has to be the lowest limit that gets an answer.
    refusal = run_command("cut - --limit 0:00.1", input: model.text).stderr
    shortest = timing.read_time(refusal.words().last() else "") else panic("no time in {refusal}")
    too_short = shown((shortest - 1) * ticks_per_tenth)
    expect run_command("cut - --limit {too_short}", input: model.text)
      == CommandResult { exit_code: 1, stderr: refusal }

    whole = length.ceil_div(ticks_per_tenth)
    for tenths in [shortest, (shortest + whole) / 2, max(shortest, whole - 1), whole] {
      limit = tenths * ticks_per_tenth
      answer = run_command("cut - --limit {shown(limit)}", input: model.text)
      if length <= limit {
        total = model.total(model.reading.order)
        expect answer == prints("{total}: that fits {shown(limit)}, so nothing needs cutting.")
      } else {
        expect answer.exit_code == 0
        model.expect_sound_cut(lines_of(answer.stdout), limit)
      }
    }
  })
}

test "cut reads bars as the playings that have them, and prints their cut" (seed: u64)
    with scenarios {
  var rng = random.new(seed)
  model = PieceModel.new(edit rng)
  played = model.reading.order
  performance = form.Performance { order: played, spare_passes: model.reading.spare_passes }
  wishes = samples.wishes(edit rng, played.size)
  options = model.option("keep", wishes.keep)
    + model.option("drop", wishes.drop)
    + model.option("offer", wishes.offer)
  tenths = max(model.ticks(played) / ticks_per_tenth * (5 + rng.below(5)) / 10, 1)

  with_tool(() => {
    answer =
      run_command("cut - --limit {shown(tenths * ticks_per_tenth)}{options}", input: model.text)
    found = cut.suggest(cut.Uncut(performance, model.sections), tenths, wishes) catch failure {
      expect answer.stdout == ""
      expect answer.exit_code == if failure is cut.Refusal(_) { 1 } else { 2 }
      return
    }

    lines = lines_of(answer.stdout)
    rows = model.rows_for(found.fates) + ["", "That leaves {model.total(found.order)}."]
    expect lines[3..3 + rows.size] == rows
    expect piece.read(lines[lines.size - 1]).form is some(line)
      and form.unfold(syntax.form_of(line)).order == found.order
  })
}

test "I'm warned just when the line after a cut isn't mine" (seed: u64, is_steered: Bool)
    with scenarios {
  var rng = random.new(seed)
  model = PieceModel.new(edit rng)
  text = model.text.lines()[0] + " {signature}\n" + model.text.lines()[1..].join("\n")
  wishes = samples.wishes(edit rng, model.reading.order.size)
  options = model.option("drop", wishes.drop) + model.option("offer", wishes.offer)

  with_tool(() => {
    for tenths in [6, 8, 9, 11] {
      limit = shown(model.ticks(model.reading.order) * tenths / 10)
      answer =
        run_command("cut - --limit {limit}{if is_steered { options } else { "" }}", input: text)
      if answer.exit_code != 0 { continue }
      is_folded = answer.stdout.contains("form: ") and not answer.stdout.contains(signature)
      expect answer.stderr == if is_folded { fold_warning } else { "" }
    }
  })
}
