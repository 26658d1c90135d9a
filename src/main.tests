// These tests run the real main on a simulated machine.
import server/scenarios { CommandResult, run_command, start_command }
import ./end_to_end/pieces { abcd, cut_abcd, cut_panorama, tune }

pub fn with_tool(scene: fn()) {
  scenarios.run(main, autostart: false, files: [("tune", tune)], scene)
}

pub fn prints(lines: Str) -> CommandResult { CommandResult { stdout: "{lines}\n" } }

pub const fold_warning: Text =
  "roadmap: the new line is folded afresh, so your repeats, jumps and signs may have changed\n"

fn prints_folded(lines: Str) -> CommandResult {
  CommandResult { ..prints(lines), stderr: fold_warning }
}

fn refuses(message: Str) -> CommandResult {
  CommandResult { exit_code: 2, stderr: "roadmap: {message}\n" }
}

test "play prints the order with running bar numbers and times" with scenarios {
  with_tool(() => {
    expect run_command("play tune") == prints("""
      # Section   Bars   Start     End
      Intro        1-4  0:00.0  0:08.0
      Verse       5-12  0:08.0  0:24.0
      Turn       13-14  0:24.0  0:28.0
      Verse      15-22  0:28.0  0:44.0
      Lift       23-24  0:44.0  0:48.0
      Verse+2    25-32  0:48.0  1:04.0
      # 32 bars, 1:04.0
      """)
    expect run_command("play -", input: tune) == run_command("play tune")
    expect run_command("play tune --form '|: Turn :|'").stdout.ends_with("# 4 bars, 0:08.0\n")
  })
}

test "play takes comments, a form before its sections, and marks in either case" with scenarios {
  input = """
    # Pan Night
    form: |: A [1 B] [2 B+2 (Fine)] :| A-1 (d.c. al fine)

    A 8 4 144
    B 3 3 97 essential
    """
  with_tool(() => {
    expect run_command("play -", input: input) == prints("""
      # Section   Bars   Start     End
      A            1-8  0:00.0  0:13.4
      B           9-11  0:13.4  0:19.0
      A          12-19  0:19.0  0:32.3
      B+2        20-22  0:32.3  0:37.9
      A-1        23-30  0:37.9  0:51.2
      A          31-38  0:51.2  1:04.5
      B+2        39-41  1:04.5  1:10.1
      # 41 bars, 1:10.1
      """)
  })
}

test "fold reads what play prints, edited or not" with scenarios {
  with_tool(() => {
    road_map = run_command("play tune").stdout
    expect run_command("fold -", input: road_map)
      == prints("Intro |: Verse [1 Turn] [2 Lift] :| Verse+2")
    expect run_command("fold -", input: road_map.replace("Lift", "Turn") + "Verse+2")
      == prints("Intro |: Verse Turn :| |: Verse+2 :|")
    again = "Verse+2    25-32  0:48.0  1:04.0\n"
    expect run_command("fold -", input: road_map.replace(again, again.repeat(2)))
      == prints("Intro |: Verse [1 Turn] [2 Lift] :| |: Verse+2 :|")
    expect run_command("fold -", input: "# Nothing") == refuses("the order has no sections")
    expect run_command("fold -", input: "A\nB 2")
      == refuses("-:2:3: expected a section's name, bars such as 5-12 or a time")
  })
}

test "fold reads an order from a file, and names that file in a mistake" with scenarios {
  with_tool(() => {
    scenarios.write_file(
      "order.txt",
      """
        Intro Verse Chorus Minor Jam Break Bridge
        Verse Chorus
        Jam+2 Chorus+2 Tail+2
        """,
    )
    expect run_command("fold order.txt") == prints(
      "Intro (segno) Verse Chorus (to coda) Minor Jam Break Bridge (D.S. al coda) (key +2) Jam Chorus Tail"
    )

    scenarios.write_file("order.txt", "Intro\nVerse 12-bar Tail\n")
    expect run_command("fold order.txt")
      == refuses("order.txt:2:7: expected a section's name, bars such as 5-12 or a time")
  })
}

test "fold refuses a name or a label that only begins like bars or a time" with scenarios {
  wanted = "expected a section's name, bars such as 5-12 or a time"
  with_tool(() => {
    expect run_command("fold -", input: "Intro 12-bar 16-bar") == refuses("-:1:7: {wanted}")
    expect run_command("fold -", input: "Verse 1:\nVerse 2:") == refuses("-:1:7: {wanted}")
  })
}

test "fold takes any name for a section" with scenarios {
  with_tool(() => {
    expect run_command("fold -", input: "Intro Jam x4 Chor") == prints("Intro Jam x4 Chor")
  })
}

test "cut shows which bars to drop, and the form that's left" with scenarios {
  with_tool(() => {
    expect run_command("cut tune --limit 1:03.9") == prints("""
      32 bars, 1:04.0: that's 0:00.1 over 1:03.9.

      Drop bars      At   Saves  Pass    Sections
           5-14  0:08.0  0:20.0  1 of 2  Verse Turn

      That leaves 22 bars, 0:44.0.
      No longer heard: Turn
      form: Intro Verse Lift Verse+2
      """)
    expect run_command("cut tune --limit 1:04")
      == prints("32 bars, 1:04.0: that fits 1:04.0, so nothing needs cutting.")
  })
}

test "a piece fits just when its printed time does" with scenarios {
  input = "A 8 4 144\nform: |: A :|\n"
  with_tool(() => {
    expect run_command("cut - --limit 0:26.7", input: input)
      == prints("16 bars, 0:26.7: that fits 0:26.7, so nothing needs cutting.")
    expect run_command("cut - --limit 0:26.6", input: input) == prints("""
      16 bars, 0:26.7: that's 0:00.1 over 0:26.6.

      Drop bars      At   Saves  Pass    Sections
            1-8  0:00.0  0:13.4  1 of 2  A

      That leaves 8 bars, 0:13.4.
      form: A
      """)
  })
}

test "cut lists each drop where it is in the uncut piece" with scenarios {
  with_tool(() => {
    line = "|: |: Turn :| [1 Intro] :| (D.C.) (key +2) |: Verse [1,3 Lift] [4 Turn] :|"
    expect run_command("cut tune --limit 0:56 --form '{line}'") == prints("""
      52 bars, 1:44.0: that's 0:48.0 over 0:56.0.

      Drop bars      At   Saves  Pass    Sections
            1-2  0:00.0  0:04.0  1 of 2  Turn
           9-10  0:16.0  0:04.0  1 of 2  Turn
          15-24  0:28.0  0:20.0  1 of 4  Verse+2 Lift+2
          33-42  1:04.0  0:20.0  3 of 4  Verse+2 Lift+2

      That leaves 28 bars, 0:56.0.
      No longer heard: Lift
      form: |: Turn [1 Intro] :| (D.C.) (key +2) |: Verse [2 Turn] :|
      """)
  })
}

test "cut exits with 1 if no cut will do" with scenarios {
  with_tool(() => {
    expect run_command("cut tune --limit 0:43.9") == CommandResult {
      exit_code: 1,
      stderr: "roadmap: no cut fits: dropping only the earlier passes of repeats, "
        + "the shortest that keeps every essential section is 22 bars, 0:44.0\n",
    }

    expect run_command("cut tune --limit 8:00 --form Verse") == CommandResult {
      exit_code: 1,
      stderr: "roadmap: Intro is marked essential, but the form never plays it\n",
    }

    no_solo = "A 1 4 120\nSolo 2 4 120 essential\nform: |: A :|\n"
    expect run_command("cut - --limit 8:00", input: no_solo) == CommandResult {
      exit_code: 1,
      stderr: "roadmap: Solo is marked essential, but the form never plays it\n",
    }

    expect run_command("cut tune --limit 8")
      == refuses("--limit must be a time above zero, such as 8:00 or 7:45.5")
  })
}

test "a refused cut says that it only tried dropping earlier passes" with scenarios {
  with_tool(() => {
    expect cut_abcd("|: A [1 B] :|", "--limit 0:06", essential: "B") == CommandResult {
      exit_code: 1,
      stderr: "roadmap: no cut fits: dropping only the earlier passes of repeats, "
        + "the shortest that keeps every essential section is 4 bars, 0:08.0\n",
    }
  })
}

fn no_choice_fits(total: Str) -> CommandResult {
  CommandResult {
    exit_code: 1,
    stderr: "roadmap: no cut fits: with these choices, "
      + "the shortest that keeps every essential section is {total}\n",
  }
}

test "cut takes no pass that has a kept bar" with scenarios {
  with_tool(() => {
    expect cut_panorama("--limit 8:00 --keep Jam") == prints("""
      262 bars, 8:43.3: that's 0:43.3 over 8:00.0.

      Drop bars      At   Saves  Pass    Sections
        137-160  4:34.3  0:49.7  1 of 2  Minor

      That leaves 238 bars, 7:53.6.
      form: Intro |: Verse [1 Turn] [2 Lift] :| (segno) |: Chorus :| Chorus+2 (to coda) Minor |: Jam :|x4 Break (D.S. al coda) Tail
      """)
    expect run_command("cut tune --limit 1:00 --keep 14-14") == no_choice_fits("32 bars, 1:04.0")
    expect cut_panorama("--limit 9:00 --keep Jam")
      == prints("262 bars, 8:43.3: that fits 9:00.0, so nothing needs cutting.")
  })
}

test "my drops go even if the piece fits, and an unbroken run of them is one row" with scenarios {
  with_tool(() => {
    expect cut_panorama("--limit 9:00 --drop Break,209-216") == prints_folded("""
      262 bars, 8:43.3: that fits 9:00.0.

      Drop bars      At   Saves  Pass   Sections
        209-218  6:59.4  0:18.1  asked  Jam Break

      That leaves 252 bars, 8:25.2.
      No longer heard: Break
      form: Intro |: Verse [1 Turn] [2 Lift] :| (segno) |: Chorus :| Chorus+2 (to coda) |: Minor :| |: Jam :|x3 (D.S. al coda) Tail
      """)
  })
}

test "a pass that my drops split has a row for each run" with scenarios {
  with_tool(() => {
    expect cut_abcd("|: A B C :| D", "--limit 0:30 --drop 2-3") == prints_folded("""
      22 bars, 0:44.0: that's 0:14.0 over 0:30.0.

      Drop bars      At   Saves  Pass    Sections
            1-1  0:00.0  0:02.0  1 of 2  A
            2-3  0:02.0  0:04.0  asked   B
            4-7  0:06.0  0:08.0  1 of 2  C

      That leaves 15 bars, 0:30.0.
      form: A B C D
      """)
  })
}

test "cut may take an offer, such as the way back from a jump" with scenarios {
  with_tool(() => {
    expect cut_panorama("--limit 7:40 --keep Jam,20-21 --offer 219-250 --keep Minor")
      == prints_folded("""
        262 bars, 8:43.3: that's 1:03.3 over 7:40.0.

        Drop bars      At   Saves  Pass     Sections
          219-250  7:17.5  1:04.0  offered  Chorus Chorus+2

        That leaves 230 bars, 7:39.3.
        form: Intro |: Verse [1 Turn] [2 Lift] :| |: Chorus :| Chorus+2 |: Minor :| |: Jam :|x4 Break Tail
        """)
  })
}

test "the sample is cut to 5:00 by offering its D.S., as README.md shows" with scenarios {
  with_tool(() => {
    expect cut_panorama("--limit 5:00").stderr.ends_with("5:23.9\n")
    expect cut_panorama("--limit 5:00 --offer 219-250").stdout
      .contains("That leaves 146 bars, 4:51.9.\n")
  })
}

test "an offer of just an earlier pass's bars is shown as that pass" with scenarios {
  line = "|: A :| C B B+2 D"
  with_tool(() => {
    expect cut_abcd(line, "--limit 0:30 --offer B+2,C,1-1", essential: "C") == prints_folded("""
      18 bars, 0:36.0: that's 0:06.0 over 0:30.0.

      Drop bars      At   Saves  Pass     Sections
            1-1  0:00.0  0:02.0  1 of 2   A
           9-10  0:16.0  0:04.0  offered  B+2

      That leaves 15 bars, 0:30.0.
      form: A C B D
      """)
  })
}

test "a cut leaves a section even if I offer them all" with scenarios {
  with_tool(() => {
    expect cut_abcd("B C", "--limit 0:03 --offer B,C") == no_choice_fits("2 bars, 0:04.0")
  })
}

test "a drop that can't be made is a mistake, even if the piece fits" with scenarios {
  with_tool(() => {
    for limit in ["8:00", "9:00"] {
      expect cut_panorama("--limit {limit} --drop 219-240")
        == refuses(`--drop "219-240": that splits Chorus+2, which has bars 235-250`)
      expect cut_panorama("--limit {limit} --drop 209-218 --keep Jam")
        == refuses(`--keep "Jam" and --drop "209-218" share a bar`)
      expect cut_panorama("--limit {limit} --drop Minor")
        == refuses("--drop takes every playing of Minor, which is marked essential")
    }

    expect cut_abcd("A B C D", "--limit 8:00 --keep 3-3 --drop B")
      == refuses(`--keep "3-3" and --drop "B" share a bar`)

    // This form never plays the essential Intro, but that isn't the fault of a drop.
    no_intro = "cut tune --limit 9:00 --form 'Verse Turn'"
    expect run_command("{no_intro} --drop Verse,Turn") == refuses("--drop takes the whole piece")
    expect run_command("{no_intro} --drop Verse") == run_command(no_intro)
  })
}

test "a list is read for the form in use, even if that fits" with scenarios {
  with_tool(() => {
    expect run_command("cut tune --limit 9:00 --form Intro --keep Verse")
      == refuses(`--keep "Verse": the form never plays Verse`)
    expect run_command("cut tune --limit 9:00 --keep ''")
      == refuses(`--keep "": expected bars such as 5-12, or a name such as Jam or Chorus+2`)
  })
}

test "cut gives back my own line, with its repeats shortened" with scenarios {
  with_tool(() => {
    expect cut_panorama("--limit 6:00") == prints("""
      262 bars, 8:43.3: that's 2:43.3 over 6:00.0.

      Drop bars      At   Saves  Pass    Sections
          17-52  0:34.3  1:12.0  1 of 2  Verse Turn
        137-160  4:34.3  0:49.7  1 of 2  Minor
        185-192  6:13.6  0:15.3  1 of 4  Jam
        193-200  6:28.9  0:15.3  2 of 4  Jam
        201-208  6:44.1  0:15.3  3 of 4  Jam

      That leaves 178 bars, 5:55.9.
      No longer heard: Turn
      form: Intro Verse Lift (segno) |: Chorus :| Chorus+2 (to coda) Minor Jam Break (D.S. al coda) Tail
      """)
  })
}

test "the line from one cut can be cut again" with scenarios {
  with_tool(() => {
    (_, some(line)) = cut_panorama("--limit 6:00").stdout.cut_text("form: ") else panic("no line")
    expect cut_panorama("--limit 5:30 --form '{line.trim()}'").stdout.ends_with(
      "form: Intro Verse Lift (segno) Chorus Chorus+2 (to coda) Minor Jam Break (D.S. al coda) Tail\n"
    )
  })
}

test "my line is the one from --form, with its key marks and its (coda)" with scenarios {
  line = "Intro |: Verse [1 Turn] [2 Lift] :| (segno) |: Chorus :| (to coda) (key +2) "
    + "|: Minor :| |: Jam :|x4 Break (D.S. al coda) (coda) (key 0) Tail"
  with_tool(() => {
    expect cut_panorama("--limit 6:30 --form '{line}'") == prints("""
      230 bars, 7:39.3: that's 1:09.3 over 6:30.0.

      Drop bars      At   Saves  Pass    Sections
          17-52  0:34.3  1:12.0  1 of 2  Verse Turn

      That leaves 194 bars, 6:27.3.
      No longer heard: Turn
      form: Intro Verse Lift (segno) |: Chorus :| (to coda) (key +2) |: Minor :| |: Jam :|x4 Break (D.S. al coda) (coda) (key 0) Tail
      """)
  })
}

test "my endings are renumbered for the passes that remain" with scenarios {
  with_tool(() => {
    expect cut_abcd("|: A [1,3 B] [2 C] [4 D] :|", "--limit 0:30") == prints("""
      20 bars, 0:40.0: that's 0:10.0 over 0:30.0.

      Drop bars      At   Saves  Pass    Sections
            4-8  0:06.0  0:10.0  2 of 4  A C

      That leaves 15 bars, 0:30.0.
      No longer heard: C
      form: |: A [1,2 B] [3 D] :|
      """)
    expect cut_abcd("D (fine) |: A [1 B] [2 C] :|x4 (D.C. al fine)", "--limit 0:46") == prints("""
      26 bars, 0:52.0: that's 0:06.0 over 0:46.0.

      Drop bars      At   Saves  Pass    Sections
           9-11  0:16.0  0:06.0  1 of 4  A B

      That leaves 23 bars, 0:46.0.
      No longer heard: B
      form: D (fine) |: A [1 C] :|x3 (D.C. al fine)
      """)
  })
}

test "what the cut didn't shorten stays as I wrote it" with scenarios {
  with_tool(() => {
    expect cut_abcd("B B B+0 |: A :|x4 |: C :|x2", "--limit 0:32") == prints("""
      18 bars, 0:36.0: that's 0:04.0 over 0:32.0.

      Drop bars      At   Saves  Pass    Sections
            8-8  0:14.0  0:02.0  2 of 4  A
            9-9  0:16.0  0:02.0  3 of 4  A

      That leaves 16 bars, 0:32.0.
      form: B B B+0 |: A :| |: C :|x2
      """)
    expect cut_abcd("|: |: A :| D :|x3", "--limit 0:40") == prints("""
      30 bars, 1:00.0: that's 0:20.0 over 0:40.0.

      Drop bars      At   Saves  Pass    Sections
          11-20  0:20.0  0:20.0  2 of 3  A A D

      That leaves 20 bars, 0:40.0.
      form: |: |: A :| D :|
      """)
  })
}

test "I get my own line after --keep, or an offer that wasn't taken" with scenarios {
  with_tool(() => {
    expect cut_abcd("|: A :|x3 |: B :| D D D", "--limit 0:58 --keep A --offer D") == prints("""
      31 bars, 1:02.0: that's 0:04.0 over 0:58.0.

      Drop bars      At   Saves  Pass    Sections
            4-5  0:06.0  0:04.0  1 of 2  B

      That leaves 29 bars, 0:58.0.
      form: |: A :|x3 B D D D
      """)
  })
}

test "a key mark that nothing needs goes with its ending, and I keep my jump" with scenarios {
  line = "D (fine) |: A [1 (key +2) B] :|x3 |: (key 0) C :| (D.C. al fine)"
  with_tool(() => {
    expect cut_abcd(line, "--limit 0:52") == prints("""
      29 bars, 0:58.0: that's 0:06.0 over 0:52.0.

      Drop bars      At   Saves  Pass    Sections
           9-11  0:16.0  0:06.0  1 of 3  A B+2

      That leaves 26 bars, 0:52.0.
      No longer heard: B
      form: D (fine) |: A :| |: (key 0) C :| (D.C. al fine)
      """)
  })
}

test "an offer that gains nothing doesn't cost me my D.S." with scenarios {
  with_tool(() => {
    expect cut_panorama("--limit 5:30 --offer Jam") == prints("""
      262 bars, 8:43.3: that's 3:13.3 over 5:30.0.

      Drop bars      At   Saves  Pass    Sections
          17-52  0:34.3  1:12.0  1 of 2  Verse Turn
         89-104  2:58.3  0:32.0  1 of 2  Chorus
        137-160  4:34.3  0:49.7  1 of 2  Minor
        185-192  6:13.6  0:15.3  1 of 4  Jam
        193-200  6:28.9  0:15.3  2 of 4  Jam
        201-208  6:44.1  0:15.3  3 of 4  Jam

      That leaves 162 bars, 5:23.9.
      No longer heard: Turn
      form: Intro Verse Lift (segno) Chorus Chorus+2 (to coda) Minor Jam Break (D.S. al coda) Tail
      """)
  })
}

test "an offer isn't taken just to make fewer drops" with scenarios {
  with_tool(() => {
    expect cut_abcd("|: A :|x3 B", "--limit 0:06 --offer B") == prints("""
      5 bars, 0:10.0: that's 0:04.0 over 0:06.0.

      Drop bars      At   Saves  Pass    Sections
            1-1  0:00.0  0:02.0  1 of 3  A
            2-2  0:02.0  0:02.0  2 of 3  A

      That leaves 3 bars, 0:06.0.
      form: A B
      """)
  })
}

test "I'm told when my line has been replaced by a folded one" with scenarios {
  line = "D (fine) |: A [1,2 B] [2 C] [3 D] :| (D.C. al fine)"
  with_tool(() => {
    expect cut_abcd(line, "--limit 1:04") == prints_folded("""
      35 bars, 1:10.0: that's 0:06.0 over 1:04.0.

      Drop bars      At   Saves  Pass    Sections
           9-11  0:16.0  0:06.0  1 of 3  A B

      That leaves 32 bars, 1:04.0.
      form: D |: A [1 B C] :| |: D :|
      """)
    expect cut_abcd("D |: C :| B", "--limit 0:32 --offer B") == prints_folded("""
      18 bars, 0:36.0: that's 0:04.0 over 0:32.0.

      Drop bars      At   Saves  Pass     Sections
          17-18  0:32.0  0:04.0  offered  B

      That leaves 16 bars, 0:32.0.
      No longer heard: B
      form: D |: C :|
      """)
  })
}

test "a cut with an asked row gets a folded line" with scenarios {
  with_tool(() => {
    expect cut_abcd("B B B |: A :|x3 C", "--limit 1:00 --drop C") == prints_folded("""
      13 bars, 0:26.0: that fits 1:00.0.

      Drop bars      At   Saves  Pass   Sections
          10-13  0:18.0  0:08.0  asked  C

      That leaves 9 bars, 0:18.0.
      No longer heard: C
      form: |: B :|x3 |: A :|x3
      """)
  })
}

test "a cut that takes an offer gets a folded line, unless the offer is a pass" with scenarios {
  with_tool(() => {
    line = "B B |: A :|x3"
    expect cut_abcd(line, "--limit 0:12 --keep 5-6 --offer 7-7").stdout
      .ends_with("form: |: B :| |: A :|\n")
    expect cut_abcd(line, "--limit 0:12 --offer 5-5,6-6").stdout.ends_with("form: B B |: A :|\n")
  })
}

test "cut takes 10,000 sections, and refuses more even if they fit" with scenarios {
  repeated = "A 1 4 120\nform: |: A :|"
  too_long = refuses("that's more than 10,000 sections to cut")
  with_tool(() => {
    expect run_command("cut - --limit 333:20", input: "{repeated}x10000\n")
      == prints("10,000 bars, 333:20.0: that fits 333:20.0, so nothing needs cutting.")
    expect run_command("cut - --limit 999:00", input: "{repeated}x10001\n") == too_long
    expect run_command("cut - --limit 8:00", input: "{repeated}x10001\n") == too_long
    expect run_command("cut - --limit 8:00", input: "{repeated}x1000000\n") == too_long
    expect run_command("cut tune --limit 8:00 --form '|: Intro :|x10000 (D.C.)'") == too_long
  })
}

test "input that can't be used is refused with the reason" with scenarios {
  with_tool(() => {
    expect run_command("play x") == refuses("\"x\": no such file or folder")
    expect run_command("play -", input: [0xff]) == refuses("- isn't UTF-8 text")
    expect run_command("play -", input: "A 1 1 1")
      == refuses("the piece has no line that begins with form:")
    expect run_command("play -", input: "\nA 1")
      == refuses("-:2:4: expected the beats in a bar, as a whole number from 1 up")
    expect run_command("play tune --form 'Intro :|'")
      == refuses("--form:1:7: this :| closes nothing")
    expect run_command("play tune --form 'Intro (D.S.)'")
      == refuses("a D.S. needs a (segno) before it")
    expect run_command("play tune --form Jam") == refuses("the piece lists no section called Jam")
    expect run_command("cut - --limit 8:00", input: "A 9223372036854775807 1 1\nform: |: A :|")
      == refuses("there are too many bars to number")
  })
}

// Both commands have to refuse the line, as the piece's form and as --form.
fn expect_mistake(line: Str, column: Int, message: Str) {
  for command in ["play -", "cut - --limit 8:00"] {
    expect run_command(command, input: abcd(line, essential: "B"))
      == refuses("-:5:{"form: ".size + column}: {message}")
    expect run_command("{command} --form '{line}'", input: abcd("A B", essential: "B"))
      == refuses("--form:1:{column}: {message}")
  }
}

test "a key change at the end of a repeat is refused, with what to write instead" with scenarios {
  message = "this mark won't change the key of the repeat's next pass: "
    + "write the passes out, as in A A+2, or put the mark after the :|"
  with_tool(() => expect_mistake("|: A (key +2) :| B", 6, message))
}

test "a key mark may restore a repeat's key, or close an ending" with scenarios {
  line = "(key +2) |: A (key +5) B (key +2) :| |: A [1 B] [2 C (key +4)] :| A"
  with_tool(() => {
    expect run_command("play -", input: abcd(line)) == prints("""
      # Section   Bars   Start     End
      A+2          1-1  0:00.0  0:02.0
      B+5          2-3  0:02.0  0:06.0
      A+2          4-4  0:06.0  0:08.0
      B+5          5-6  0:08.0  0:12.0
      A+2          7-7  0:12.0  0:14.0
      B+2          8-9  0:14.0  0:18.0
      A+2        10-10  0:18.0  0:20.0
      C+2        11-14  0:20.0  0:28.0
      A+4        15-15  0:28.0  0:30.0
      # 15 bars, 0:30.0
      """)
  })
}

test "a key change just before a jump is refused, with what to write instead" with scenarios {
  message = "this mark won't change the key after the jump goes back: "
    + "write the way back out in full, or put the mark after the jump"
  with_tool(() => {
    expect_mistake("A (fine) B (key +2) (D.C. al fine)", 12, message)
    expect_mistake("A (segno) B (to coda) C (key +2) (D.S. al coda) A", 25, message)
  })
}

test "a key mark before a jump may name the key that it goes back to" with scenarios {
  line = "(key +2) A (segno) B (to coda) (key +5) C (key +2) (D.S. al coda) (key +4) D"
  with_tool(() => {
    expect run_command("play -", input: abcd(line)) == prints("""
      # Section   Bars   Start     End
      A+2          1-1  0:00.0  0:02.0
      B+2          2-3  0:02.0  0:06.0
      C+5          4-7  0:06.0  0:14.0
      B+2          8-9  0:14.0  0:18.0
      D+4        10-17  0:18.0  0:34.0
      # 17 bars, 0:34.0
      """)
  })
}

test "an ending for the same passes as an earlier one beside it is refused" with scenarios {
  message = "this ending names the same passes as an earlier one: renumber it, or join the two"
  with_tool(() => {
    expect_mistake("|: A [1 B] [1 C] :|", 12, message)
    expect_mistake("|: A [1,3 B] [2 C] [3,1 C] :|", 20, message)
  })
}

test "endings may share some passes, or all of them across a section" with scenarios {
  with_tool(() => {
    expect run_command("play -", input: abcd("|: [1 C] A [1,2 B] [1 C] :|")) == prints("""
      # Section   Bars   Start     End
      C            1-4  0:00.0  0:08.0
      A            5-5  0:08.0  0:10.0
      B            6-7  0:10.0  0:14.0
      C           8-11  0:14.0  0:22.0
      A          12-12  0:22.0  0:24.0
      B          13-14  0:24.0  0:28.0
      # 14 bars, 0:28.0
      """)
  })
}

test "a name with a combining mark is refused, wherever it's written" with scenarios {
  with_tool(() => {
    expect run_command("fold -", input: "Caf\u{e9}") == prints("Caf\u{e9}")

    // A decomposed é, and a syllable each of Devanagari and Thai.
    for name in ["e\u{301}", "\u{915}\u{93f}", "\u{e14}\u{e35}"] {
      wanted = "expected a section's name, which begins with a letter"
      expect run_command("fold -", input: name) == refuses("-:1:2: {wanted}")
      expect run_command("play tune --form {name}") == refuses("--form:1:2: {wanted}")
      expect run_command("play -", input: "{name} 1 4 120")
        == refuses("-:1:2: expected the bars, as a whole number from 1 up")
    }
  })
}

test "a reader that goes away ends the tool with 141" with scenarios {
  with_tool(() => {
    process = start_command("play tune")
    process.close_output()
    expect process.wait_for_exit(1m) == 141
  })
}
