// These tests run the real main on a simulated machine.
import random
import server/scenarios { CommandResult, run_command, start_command }
import ./samples

const tune = """
  Intro  4 4 120 essential
  Verse  8 4 120
  Turn   2 4 120
  Lift   2 3 90
  form: Intro |: Verse [1 Turn] [2 Lift] :| Verse+2
  """

fn with_tool(scene: fn()) {
  scenarios.run(main, autostart: false, files: [("tune", tune)], scene)
}

fn prints(lines: Str) -> CommandResult { CommandResult { stdout: "{lines}\n" } }

fn refuses(message: Str) -> CommandResult {
  CommandResult { exit_code: 2, stderr: "roadmap: {message}\n" }
}

test "play prints the order with running bar numbers and times" with scenarios {
  with_tool(() => {
    expect run_command("play tune") == prints("""
      # Section   Bars   Start     End
      Intro        1-4  0:00.0  0:08.0
      Verse       5-12  0:08.0  0:24.0
      Turn       13-14  0:24.0  0:28.0
      Verse      15-22  0:28.0  0:44.0
      Lift       23-24  0:44.0  0:48.0
      Verse+2    25-32  0:48.0  1:04.0
      # 32 bars, 1:04.0
      """)
    expect run_command("play -", input: tune) == run_command("play tune")
    expect run_command("play tune --form '|: Turn :|'").stdout.ends_with("# 4 bars, 0:08.0\n")
  })
}

test "fold reads what play prints, edited or not" with scenarios {
  with_tool(() => {
    road_map = run_command("play tune").stdout
    expect run_command("fold -", input: road_map)
      == prints("Intro |: Verse [1 Turn] [2 Lift] :| Verse+2")
    expect run_command("fold -", input: road_map.replace("Lift", "Turn") + "Verse+2")
      == prints("Intro |: Verse Turn :| |: Verse+2 :|")
    expect run_command("fold -", input: "# Nothing") == refuses("the order has no sections")
    expect run_command("fold -", input: "A\nB 2")
      == refuses("-:2:3: expected a section's name, bars such as 5-12 or a time")
  })
}

test "cut shows which bars to drop, and the form that's left" with scenarios {
  with_tool(() => {
    expect run_command("cut tune --limit 1:03.9") == prints("""
      32 bars, 1:04.0: that's 0:00.1 over 1:03.9.

      Drop bars      At   Saves  Pass    Sections
           5-14  0:08.0  0:20.0  1 of 2  Verse Turn

      That leaves 22 bars, 0:44.0.
      No longer heard: Turn
      form: Intro Verse Lift Verse+2
      """)
    expect run_command("cut tune --limit 1:04")
      == prints("32 bars, 1:04.0: that fits 1:04.0, so nothing needs cutting.")
  })
}

test "cut exits with 1 if no cut will do" with scenarios {
  with_tool(() => {
    expect run_command("cut tune --limit 0:43.9") == CommandResult {
      exit_code: 1,
      stderr: "roadmap: no cut fits: the shortest that keeps every essential section is 22 bars, 0:44.0\n",
    }

    expect run_command("cut tune --limit 8:00 --form Verse") == CommandResult {
      exit_code: 1,
      stderr: "roadmap: Intro is marked essential, but the form never plays it\n",
    }

    expect run_command("cut tune --limit 8")
      == refuses("--limit must be a time above zero, such as 8:00 or 7:45.5")
  })
}

test "input that can't be used is refused with the reason" with scenarios {
  with_tool(() => {
    expect run_command("play x") == refuses("\"x\": no such file or folder")
    expect run_command("play -", input: [0xff]) == refuses("- isn't UTF-8 text")
    expect run_command("play -", input: "A 1 1 1")
      == refuses("the piece has no line that begins with form:")
    expect run_command("play -", input: "\nA 1")
      == refuses("-:2:4: expected the beats in a bar, as a whole number from 1 up")
    expect run_command("play tune --form 'Intro :|'")
      == refuses("--form:1:7: this :| closes nothing")
    expect run_command("play tune --form 'Intro (D.S.)'")
      == refuses("a D.S. needs a (segno) before it")
    expect run_command("play tune --form Jam") == refuses("the piece lists no section called Jam")
  })
}

test "a reader that goes away ends the tool with 141" with scenarios {
  with_tool(() => {
    process = start_command("play tune")
    process.close_output()
    expect process.wait_for_exit(1m) == 141
  })
}

const stray_words: List<Text> = [
  "|:", ":|", ":|x1", "[1", "[2,3", "]", "(segno)", "(to coda)", "(coda)", "(fine)", "(D.C.)",
  "(D.S.)", "(D.S. al coda)", "(D.C. al fine)", "(key -1)", "(", "A-", "B-9223372036854775808", "é",
]

test "a damaged form is refused, or else can be played, folded and cut" (seed: u64) {
  var rng = random.new(seed)
  sections = Map.of(samples.names, name => (name, piece.Section { bars: 1, beats: 4, tempo: 240 }))
  for _ in 0..10 {
    var words = samples.form_words(edit rng, 1)
    for _ in 0..=rng.below(3) {
      words.insert(rng.below(words.size + 1), stray_words[rng.below(stray_words.size)])
      if rng.below(2) == 0 { _ = words.remove(rng.below(words.size)) }
    }

    performance = form.unfold(notation.read_form(scan.new(words.join(" ")))) catch _ { continue }
    timeline = timing.lay_out(performance.order, sections) catch timing.UnknownSection(_) {
      continue
    }

    expect order.read(report.road_map(timeline)) == performance.order
    line = fold.line_for(performance.order)
    expect form.unfold(notation.read_form(scan.new(line))).order == performance.order

    // Each section lasts a second, so this limit takes one drop if there's a pass to spare.
    limit = max(performance.order.size * 10 - 1, 1)
    if performance.spare_passes.is_empty() {
      expect cut.suggest(performance, sections, limit) fails cut.Refusal.too_long(_)
    } else {
      expect cut.suggest(performance, sections, limit).dropped.size == 1
    }
  }
}
