// These tests run the real main on a simulated machine.
import server/scenarios { CommandResult, run_command, start_command }
import ./end_to_end/pieces { abcd, tune }

pub fn with_tool(scene: fn()) {
  scenarios.run(main, autostart: false, files: [("tune", tune)], scene)
}

pub fn prints(lines: Str) -> CommandResult { CommandResult { stdout: "{lines}\n" } }

pub const fold_warning: Text =
  "roadmap: the new line is folded afresh, so your repeats, jumps and signs may have changed\n"

pub fn prints_folded(lines: Str) -> CommandResult {
  CommandResult { ..prints(lines), stderr: fold_warning }
}

pub fn refuses(message: Str) -> CommandResult {
  CommandResult { exit_code: 2, stderr: "roadmap: {message}\n" }
}

test "play prints the order with running bar numbers and times" with scenarios {
  with_tool(() => {
    expect run_command("play tune") == prints("""
      # Section   Bars   Start     End
      Intro        1-4  0:00.0  0:08.0
      Verse       5-12  0:08.0  0:24.0
      Turn       13-14  0:24.0  0:28.0
      Verse      15-22  0:28.0  0:44.0
      Lift       23-24  0:44.0  0:48.0
      Verse+2    25-32  0:48.0  1:04.0
      # 32 bars, 1:04.0
      """)
    expect run_command("play -", input: tune) == run_command("play tune")
    expect run_command("play tune --form '|: Turn :|'").stdout.ends_with("# 4 bars, 0:08.0\n")
  })
}

test "play takes comments, a form before its sections, and marks in either case" with scenarios {
  input = """
    # Pan Night
    form: |: A [1 B] [2 B+2 (Fine)] :| A-1 (d.c. al fine)

    A 8 4 144
    B 3 3 97 essential
    """
  with_tool(() => {
    expect run_command("play -", input: input) == prints("""
      # Section   Bars   Start     End
      A            1-8  0:00.0  0:13.4
      B           9-11  0:13.4  0:19.0
      A          12-19  0:19.0  0:32.3
      B+2        20-22  0:32.3  0:37.9
      A-1        23-30  0:37.9  0:51.2
      A          31-38  0:51.2  1:04.5
      B+2        39-41  1:04.5  1:10.1
      # 41 bars, 1:10.1
      """)
  })
}

test "fold reads what play prints, edited or not" with scenarios {
  with_tool(() => {
    road_map = run_command("play tune").stdout
    expect run_command("fold -", input: road_map)
      == prints("Intro |: Verse [1 Turn] [2 Lift] :| Verse+2")
    expect run_command("fold -", input: road_map.replace("Lift", "Turn") + "Verse+2")
      == prints("Intro |: Verse Turn :| |: Verse+2 :|")
    again = "Verse+2    25-32  0:48.0  1:04.0\n"
    expect run_command("fold -", input: road_map.replace(again, again.repeat(2)))
      == prints("Intro |: Verse [1 Turn] [2 Lift] :| |: Verse+2 :|")
    expect run_command("fold -", input: "# Nothing") == refuses("the order has no sections")
    expect run_command("fold -", input: "A\nB 2")
      == refuses("-:2:3: expected a section's name, bars such as 5-12 or a time")
  })
}

test "fold reads an order from a file, and names that file in a mistake" with scenarios {
  with_tool(() => {
    scenarios.write_file(
      "order.txt",
      """
        Intro Verse Chorus Minor Jam Break Bridge
        Verse Chorus
        Jam+2 Chorus+2 Tail+2
        """,
    )
    expect run_command("fold order.txt") == prints(
      "Intro (segno) Verse Chorus (to coda) Minor Jam Break Bridge (D.S. al coda) (key +2) Jam Chorus Tail"
    )

    scenarios.write_file("order.txt", "Intro\nVerse 12-bar Tail\n")
    expect run_command("fold order.txt")
      == refuses("order.txt:2:7: expected a section's name, bars such as 5-12 or a time")
  })
}

test "fold refuses a name or a label that only begins like bars or a time" with scenarios {
  wanted = "expected a section's name, bars such as 5-12 or a time"
  with_tool(() => {
    expect run_command("fold -", input: "Intro 12-bar 16-bar") == refuses("-:1:7: {wanted}")
    expect run_command("fold -", input: "Verse 1:\nVerse 2:") == refuses("-:1:7: {wanted}")
  })
}

test "fold takes any name for a section" with scenarios {
  with_tool(() => {
    expect run_command("fold -", input: "Intro Jam x4 Chor") == prints("Intro Jam x4 Chor")
  })
}

test "input that can't be used is refused with the reason" with scenarios {
  with_tool(() => {
    expect run_command("play x") == refuses("\"x\": no such file or folder")
    expect run_command("play -", input: [0xff]) == refuses("- isn't UTF-8 text")
    expect run_command("play -", input: "A 1 1 1")
      == refuses("the piece has no line that begins with form:")
    expect run_command("play -", input: "\nA 1")
      == refuses("-:2:4: expected the beats in a bar, as a whole number from 1 up")
    expect run_command("play tune --form 'Intro :|'")
      == refuses("--form:1:7: this :| closes nothing")
    expect run_command("play tune --form 'Intro (D.S.)'")
      == refuses("a D.S. needs a (segno) before it")
    expect run_command("play tune --form Jam") == refuses("the piece lists no section called Jam")
    expect run_command("cut - --limit 8:00", input: "A 9223372036854775807 1 1\nform: |: A :|")
      == refuses("there are too many bars to number")
  })
}

// Both commands have to refuse the line, as the piece's form and as --form.
fn expect_mistake(line: Str, column: Int, message: Str) {
  for command in ["play -", "cut - --limit 8:00"] {
    expect run_command(command, input: abcd(line, essential: "B"))
      == refuses("-:5:{"form: ".size + column}: {message}")
    expect run_command("{command} --form '{line}'", input: abcd("A B", essential: "B"))
      == refuses("--form:1:{column}: {message}")
  }
}

test "a key change at the end of a repeat is refused, with what to write instead" with scenarios {
  message = "this mark won't change the key of the repeat's next pass: "
    + "write the passes out, as in A A+2, or put the mark after the :|"
  with_tool(() => expect_mistake("|: A (key +2) :| B", 6, message))
}

test "a key mark may restore a repeat's key, or close an ending" with scenarios {
  line = "(key +2) |: A (key +5) B (key +2) :| |: A [1 B] [2 C (key +4)] :| A"
  with_tool(() => {
    expect run_command("play -", input: abcd(line)) == prints("""
      # Section   Bars   Start     End
      A+2          1-1  0:00.0  0:02.0
      B+5          2-3  0:02.0  0:06.0
      A+2          4-4  0:06.0  0:08.0
      B+5          5-6  0:08.0  0:12.0
      A+2          7-7  0:12.0  0:14.0
      B+2          8-9  0:14.0  0:18.0
      A+2        10-10  0:18.0  0:20.0
      C+2        11-14  0:20.0  0:28.0
      A+4        15-15  0:28.0  0:30.0
      # 15 bars, 0:30.0
      """)
  })
}

test "a key change just before a jump is refused, with what to write instead" with scenarios {
  message = "this mark won't change the key after the jump goes back: "
    + "write the way back out in full, or put the mark after the jump"
  with_tool(() => {
    expect_mistake("A (fine) B (key +2) (D.C. al fine)", 12, message)
    expect_mistake("A (segno) B (to coda) C (key +2) (D.S. al coda) A", 25, message)
  })
}

test "a key mark before a jump may name the key that it goes back to" with scenarios {
  line = "(key +2) A (segno) B (to coda) (key +5) C (key +2) (D.S. al coda) (key +4) D"
  with_tool(() => {
    expect run_command("play -", input: abcd(line)) == prints("""
      # Section   Bars   Start     End
      A+2          1-1  0:00.0  0:02.0
      B+2          2-3  0:02.0  0:06.0
      C+5          4-7  0:06.0  0:14.0
      B+2          8-9  0:14.0  0:18.0
      D+4        10-17  0:18.0  0:34.0
      # 17 bars, 0:34.0
      """)
  })
}

test "an ending for the same passes as an earlier one beside it is refused" with scenarios {
  message = "this ending names the same passes as an earlier one: renumber it, or join the two"
  with_tool(() => {
    expect_mistake("|: A [1 B] [1 C] :|", 12, message)
    expect_mistake("|: A [1,3 B] [2 C] [3,1 C] :|", 20, message)
  })
}

test "endings may share some passes, or all of them across a section" with scenarios {
  with_tool(() => {
    expect run_command("play -", input: abcd("|: [1 C] A [1,2 B] [1 C] :|")) == prints("""
      # Section   Bars   Start     End
      C            1-4  0:00.0  0:08.0
      A            5-5  0:08.0  0:10.0
      B            6-7  0:10.0  0:14.0
      C           8-11  0:14.0  0:22.0
      A          12-12  0:22.0  0:24.0
      B          13-14  0:24.0  0:28.0
      # 14 bars, 0:28.0
      """)
  })
}

test "a name with a combining mark is refused, wherever it's written" with scenarios {
  with_tool(() => {
    expect run_command("fold -", input: "Caf\u{e9}") == prints("Caf\u{e9}")

    // A decomposed é, and a syllable each of Devanagari and Thai.
    for name in ["e\u{301}", "\u{915}\u{93f}", "\u{e14}\u{e35}"] {
      wanted = "expected a section's name, which begins with a letter"
      expect run_command("fold -", input: name) == refuses("-:1:2: {wanted}")
      expect run_command("play tune --form {name}") == refuses("--form:1:2: {wanted}")
      expect run_command("play -", input: "{name} 1 4 120")
        == refuses("-:1:2: expected the bars, as a whole number from 1 up")
    }
  })
}

test "a reader that goes away ends the tool with 141" with scenarios {
  with_tool(() => {
    process = start_command("play tune")
    process.close_output()
    expect process.wait_for_exit(1m) == 141
  })
}
