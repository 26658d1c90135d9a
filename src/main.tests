// These tests run the real main on a simulated machine.
import random
import server/scenarios { CommandResult, run_command, start_command }
import ./end_to_end/pieces { abcd, cut_abcd, cut_panorama, tune }
import ./plan
import ./player
import ./samples
import ./unfolding { order_of, performance_of }

fn with_tool(scene: fn()) {
  scenarios.run(main, autostart: false, files: [("tune", tune)], scene)
}

fn prints(lines: Str) -> CommandResult { CommandResult { stdout: "{lines}\n" } }

const fold_warning: Text =
  "roadmap: the new line is folded afresh, so your repeats, jumps and signs may have changed\n"

fn prints_folded(lines: Str) -> CommandResult {
  CommandResult { ..prints(lines), stderr: fold_warning }
}

fn refuses(message: Str) -> CommandResult {
  CommandResult { exit_code: 2, stderr: "roadmap: {message}\n" }
}

test "play prints the order with running bar numbers and times" with scenarios {
  with_tool(() => {
    expect run_command("play tune") == prints("""
      # Section   Bars   Start     End
      Intro        1-4  0:00.0  0:08.0
      Verse       5-12  0:08.0  0:24.0
      Turn       13-14  0:24.0  0:28.0
      Verse      15-22  0:28.0  0:44.0
      Lift       23-24  0:44.0  0:48.0
      Verse+2    25-32  0:48.0  1:04.0
      # 32 bars, 1:04.0
      """)
    expect run_command("play -", input: tune) == run_command("play tune")
    expect run_command("play tune --form '|: Turn :|'").stdout.ends_with("# 4 bars, 0:08.0\n")
  })
}

test "play takes comments, a form before its sections, and marks in either case" with scenarios {
  input = """
    # Pan Night
    form: |: A [1 B] [2 B+2 (Fine)] :| A-1 (d.c. al fine)

    A 8 4 144
    B 3 3 97 essential
    """
  with_tool(() => {
    expect run_command("play -", input: input) == prints("""
      # Section   Bars   Start     End
      A            1-8  0:00.0  0:13.4
      B           9-11  0:13.4  0:19.0
      A          12-19  0:19.0  0:32.3
      B+2        20-22  0:32.3  0:37.9
      A-1        23-30  0:37.9  0:51.2
      A          31-38  0:51.2  1:04.5
      B+2        39-41  1:04.5  1:10.1
      # 41 bars, 1:10.1
      """)
  })
}

test "fold reads what play prints, edited or not" with scenarios {
  with_tool(() => {
    road_map = run_command("play tune").stdout
    expect run_command("fold -", input: road_map)
      == prints("Intro |: Verse [1 Turn] [2 Lift] :| Verse+2")
    expect run_command("fold -", input: road_map.replace("Lift", "Turn") + "Verse+2")
      == prints("Intro |: Verse Turn :| |: Verse+2 :|")
    again = "Verse+2    25-32  0:48.0  1:04.0\n"
    expect run_command("fold -", input: road_map.replace(again, again.repeat(2)))
      == prints("Intro |: Verse [1 Turn] [2 Lift] :| |: Verse+2 :|")
    expect run_command("fold -", input: "# Nothing") == refuses("the order has no sections")
    expect run_command("fold -", input: "A\nB 2")
      == refuses("-:2:3: expected a section's name, bars such as 5-12 or a time")
  })
}

test "fold reads an order from a file, and names that file in a mistake" with scenarios {
  with_tool(() => {
    scenarios.write_file(
      "order.txt",
      """
        Intro Verse Chorus Minor Jam Break Bridge
        Verse Chorus
        Jam+2 Chorus+2 Tail+2
        """,
    )
    expect run_command("fold order.txt") == prints(
      "Intro (segno) Verse Chorus (to coda) Minor Jam Break Bridge (D.S. al coda) (key +2) Jam Chorus Tail"
    )

    scenarios.write_file("order.txt", "Intro\nVerse 12-bar Tail\n")
    expect run_command("fold order.txt")
      == refuses("order.txt:2:7: expected a section's name, bars such as 5-12 or a time")
  })
}

test "fold refuses a name or a label that only begins like bars or a time" with scenarios {
  wanted = "expected a section's name, bars such as 5-12 or a time"
  with_tool(() => {
    expect run_command("fold -", input: "Intro 12-bar 16-bar") == refuses("-:1:7: {wanted}")
    expect run_command("fold -", input: "Verse 1:\nVerse 2:") == refuses("-:1:7: {wanted}")
  })
}

test "fold takes any name for a section" with scenarios {
  with_tool(() => {
    expect run_command("fold -", input: "Intro Jam x4 Chor") == prints("Intro Jam x4 Chor")
  })
}

test "cut shows which bars to drop, and the form that's left" with scenarios {
  with_tool(() => {
    expect run_command("cut tune --limit 1:03.9") == prints("""
      32 bars, 1:04.0: that's 0:00.1 over 1:03.9.

      Drop bars      At   Saves  Pass    Sections
           5-14  0:08.0  0:20.0  1 of 2  Verse Turn

      That leaves 22 bars, 0:44.0.
      No longer heard: Turn
      form: Intro Verse Lift Verse+2
      """)
    expect run_command("cut tune --limit 1:04")
      == prints("32 bars, 1:04.0: that fits 1:04.0, so nothing needs cutting.")
  })
}

test "a piece fits just when its printed time does" with scenarios {
  input = "A 8 4 144\nform: |: A :|\n"
  with_tool(() => {
    expect run_command("cut - --limit 0:26.7", input: input)
      == prints("16 bars, 0:26.7: that fits 0:26.7, so nothing needs cutting.")
    expect run_command("cut - --limit 0:26.6", input: input) == prints("""
      16 bars, 0:26.7: that's 0:00.1 over 0:26.6.

      Drop bars      At   Saves  Pass    Sections
            1-8  0:00.0  0:13.4  1 of 2  A

      That leaves 8 bars, 0:13.4.
      form: A
      """)
  })
}

test "cut lists each drop where it is in the uncut piece" with scenarios {
  with_tool(() => {
    line = "|: |: Turn :| [1 Intro] :| (D.C.) (key +2) |: Verse [1,3 Lift] [4 Turn] :|"
    expect run_command("cut tune --limit 0:56 --form '{line}'") == prints("""
      52 bars, 1:44.0: that's 0:48.0 over 0:56.0.

      Drop bars      At   Saves  Pass    Sections
            1-2  0:00.0  0:04.0  1 of 2  Turn
           9-10  0:16.0  0:04.0  1 of 2  Turn
          15-24  0:28.0  0:20.0  1 of 4  Verse+2 Lift+2
          33-42  1:04.0  0:20.0  3 of 4  Verse+2 Lift+2

      That leaves 28 bars, 0:56.0.
      No longer heard: Lift
      form: |: Turn [1 Intro] :| (D.C.) (key +2) |: Verse [2 Turn] :|
      """)
  })
}

test "cut exits with 1 if no cut will do" with scenarios {
  with_tool(() => {
    expect run_command("cut tune --limit 0:43.9") == CommandResult {
      exit_code: 1,
      stderr: "roadmap: no cut fits: dropping only the earlier passes of repeats, "
        + "the shortest that keeps every essential section is 22 bars, 0:44.0\n",
    }

    expect run_command("cut tune --limit 8:00 --form Verse") == CommandResult {
      exit_code: 1,
      stderr: "roadmap: Intro is marked essential, but the form never plays it\n",
    }

    no_solo = "A 1 4 120\nSolo 2 4 120 essential\nform: |: A :|\n"
    expect run_command("cut - --limit 8:00", input: no_solo) == CommandResult {
      exit_code: 1,
      stderr: "roadmap: Solo is marked essential, but the form never plays it\n",
    }

    expect run_command("cut tune --limit 8")
      == refuses("--limit must be a time above zero, such as 8:00 or 7:45.5")
  })
}

test "a refused cut says that it only tried dropping earlier passes" with scenarios {
  with_tool(() => {
    expect cut_abcd("|: A [1 B] :|", "--limit 0:06", essential: "B") == CommandResult {
      exit_code: 1,
      stderr: "roadmap: no cut fits: dropping only the earlier passes of repeats, "
        + "the shortest that keeps every essential section is 4 bars, 0:08.0\n",
    }
  })
}

fn no_choice_fits(total: Str) -> CommandResult {
  CommandResult {
    exit_code: 1,
    stderr: "roadmap: no cut fits: with these choices, "
      + "the shortest that keeps every essential section is {total}\n",
  }
}

test "cut takes no pass that has a kept bar" with scenarios {
  with_tool(() => {
    expect cut_panorama("--limit 8:00 --keep Jam") == prints("""
      262 bars, 8:43.3: that's 0:43.3 over 8:00.0.

      Drop bars      At   Saves  Pass    Sections
        137-160  4:34.3  0:49.7  1 of 2  Minor

      That leaves 238 bars, 7:53.6.
      form: Intro |: Verse [1 Turn] [2 Lift] :| (segno) |: Chorus :| Chorus+2 (to coda) Minor |: Jam :|x4 Break (D.S. al coda) Tail
      """)
    expect run_command("cut tune --limit 1:00 --keep 14-14") == no_choice_fits("32 bars, 1:04.0")
    expect cut_panorama("--limit 9:00 --keep Jam")
      == prints("262 bars, 8:43.3: that fits 9:00.0, so nothing needs cutting.")
  })
}

test "my drops go even if the piece fits, and an unbroken run of them is one row" with scenarios {
  with_tool(() => {
    expect cut_panorama("--limit 9:00 --drop Break,209-216") == prints_folded("""
      262 bars, 8:43.3: that fits 9:00.0.

      Drop bars      At   Saves  Pass   Sections
        209-218  6:59.4  0:18.1  asked  Jam Break

      That leaves 252 bars, 8:25.2.
      No longer heard: Break
      form: Intro |: Verse [1 Turn] [2 Lift] :| (segno) |: Chorus :| Chorus+2 (to coda) |: Minor :| |: Jam :|x3 (D.S. al coda) Tail
      """)
  })
}

test "a pass that my drops split has a row for each run" with scenarios {
  with_tool(() => {
    expect cut_abcd("|: A B C :| D", "--limit 0:30 --drop 2-3") == prints_folded("""
      22 bars, 0:44.0: that's 0:14.0 over 0:30.0.

      Drop bars      At   Saves  Pass    Sections
            1-1  0:00.0  0:02.0  1 of 2  A
            2-3  0:02.0  0:04.0  asked   B
            4-7  0:06.0  0:08.0  1 of 2  C

      That leaves 15 bars, 0:30.0.
      form: A B C D
      """)
  })
}

test "cut may take an offer, such as the way back from a jump" with scenarios {
  with_tool(() => {
    expect cut_panorama("--limit 7:40 --keep Jam,20-21 --offer 219-250 --keep Minor")
      == prints_folded("""
        262 bars, 8:43.3: that's 1:03.3 over 7:40.0.

        Drop bars      At   Saves  Pass     Sections
          219-250  7:17.5  1:04.0  offered  Chorus Chorus+2

        That leaves 230 bars, 7:39.3.
        form: Intro |: Verse [1 Turn] [2 Lift] :| |: Chorus :| Chorus+2 |: Minor :| |: Jam :|x4 Break Tail
        """)
  })
}

test "the sample is cut to 5:00 by offering its D.S., as README.md shows" with scenarios {
  with_tool(() => {
    expect cut_panorama("--limit 5:00").stderr.ends_with("5:23.9\n")
    expect cut_panorama("--limit 5:00 --offer 219-250").stdout
      .contains("That leaves 146 bars, 4:51.9.\n")
  })
}

test "an offer of just an earlier pass's bars is shown as that pass" with scenarios {
  line = "|: A :| C B B+2 D"
  with_tool(() => {
    expect cut_abcd(line, "--limit 0:30 --offer B+2,C,1-1", essential: "C") == prints_folded("""
      18 bars, 0:36.0: that's 0:06.0 over 0:30.0.

      Drop bars      At   Saves  Pass     Sections
            1-1  0:00.0  0:02.0  1 of 2   A
           9-10  0:16.0  0:04.0  offered  B+2

      That leaves 15 bars, 0:30.0.
      form: A C B D
      """)
  })
}

test "a cut leaves a section even if I offer them all" with scenarios {
  with_tool(() => {
    expect cut_abcd("B C", "--limit 0:03 --offer B,C") == no_choice_fits("2 bars, 0:04.0")
  })
}

test "a drop that can't be made is a mistake, even if the piece fits" with scenarios {
  with_tool(() => {
    for limit in ["8:00", "9:00"] {
      expect cut_panorama("--limit {limit} --drop 219-240")
        == refuses(`--drop "219-240": that splits Chorus+2, which has bars 235-250`)
      expect cut_panorama("--limit {limit} --drop 209-218 --keep Jam")
        == refuses(`--keep "Jam" and --drop "209-218" share a bar`)
      expect cut_panorama("--limit {limit} --drop Minor")
        == refuses("--drop takes every playing of Minor, which is marked essential")
    }

    expect cut_abcd("A B C D", "--limit 8:00 --keep 3-3 --drop B")
      == refuses(`--keep "3-3" and --drop "B" share a bar`)

    // This form never plays the essential Intro, but that isn't the fault of a drop.
    no_intro = "cut tune --limit 9:00 --form 'Verse Turn'"
    expect run_command("{no_intro} --drop Verse,Turn") == refuses("--drop takes the whole piece")
    expect run_command("{no_intro} --drop Verse") == run_command(no_intro)
  })
}

test "a list is read for the form in use, even if that fits" with scenarios {
  with_tool(() => {
    expect run_command("cut tune --limit 9:00 --form Intro --keep Verse")
      == refuses(`--keep "Verse": the form never plays Verse`)
    expect run_command("cut tune --limit 9:00 --keep ''")
      == refuses(`--keep "": expected bars such as 5-12, or a name such as Jam or Chorus+2`)
  })
}

test "cut gives back my own line, with its repeats shortened" with scenarios {
  with_tool(() => {
    expect cut_panorama("--limit 6:00") == prints("""
      262 bars, 8:43.3: that's 2:43.3 over 6:00.0.

      Drop bars      At   Saves  Pass    Sections
          17-52  0:34.3  1:12.0  1 of 2  Verse Turn
        137-160  4:34.3  0:49.7  1 of 2  Minor
        185-192  6:13.6  0:15.3  1 of 4  Jam
        193-200  6:28.9  0:15.3  2 of 4  Jam
        201-208  6:44.1  0:15.3  3 of 4  Jam

      That leaves 178 bars, 5:55.9.
      No longer heard: Turn
      form: Intro Verse Lift (segno) |: Chorus :| Chorus+2 (to coda) Minor Jam Break (D.S. al coda) Tail
      """)
  })
}

test "the line from one cut can be cut again" with scenarios {
  with_tool(() => {
    (_, some(line)) = cut_panorama("--limit 6:00").stdout.cut_text("form: ") else panic("no line")
    expect cut_panorama("--limit 5:30 --form '{line.trim()}'").stdout.ends_with(
      "form: Intro Verse Lift (segno) Chorus Chorus+2 (to coda) Minor Jam Break (D.S. al coda) Tail\n"
    )
  })
}

test "my line is the one from --form, with its key marks and its (coda)" with scenarios {
  line = "Intro |: Verse [1 Turn] [2 Lift] :| (segno) |: Chorus :| (to coda) (key +2) "
    + "|: Minor :| |: Jam :|x4 Break (D.S. al coda) (coda) (key 0) Tail"
  with_tool(() => {
    expect cut_panorama("--limit 6:30 --form '{line}'") == prints("""
      230 bars, 7:39.3: that's 1:09.3 over 6:30.0.

      Drop bars      At   Saves  Pass    Sections
          17-52  0:34.3  1:12.0  1 of 2  Verse Turn

      That leaves 194 bars, 6:27.3.
      No longer heard: Turn
      form: Intro Verse Lift (segno) |: Chorus :| (to coda) (key +2) |: Minor :| |: Jam :|x4 Break (D.S. al coda) (coda) (key 0) Tail
      """)
  })
}

test "my endings are renumbered for the passes that remain" with scenarios {
  with_tool(() => {
    expect cut_abcd("|: A [1,3 B] [2 C] [4 D] :|", "--limit 0:30") == prints("""
      20 bars, 0:40.0: that's 0:10.0 over 0:30.0.

      Drop bars      At   Saves  Pass    Sections
            4-8  0:06.0  0:10.0  2 of 4  A C

      That leaves 15 bars, 0:30.0.
      No longer heard: C
      form: |: A [1,2 B] [3 D] :|
      """)
    expect cut_abcd("D (fine) |: A [1 B] [2 C] :|x4 (D.C. al fine)", "--limit 0:46") == prints("""
      26 bars, 0:52.0: that's 0:06.0 over 0:46.0.

      Drop bars      At   Saves  Pass    Sections
           9-11  0:16.0  0:06.0  1 of 4  A B

      That leaves 23 bars, 0:46.0.
      No longer heard: B
      form: D (fine) |: A [1 C] :|x3 (D.C. al fine)
      """)
  })
}

test "what the cut didn't shorten stays as I wrote it" with scenarios {
  with_tool(() => {
    expect cut_abcd("B B B+0 |: A :|x4 |: C :|x2", "--limit 0:32") == prints("""
      18 bars, 0:36.0: that's 0:04.0 over 0:32.0.

      Drop bars      At   Saves  Pass    Sections
            8-8  0:14.0  0:02.0  2 of 4  A
            9-9  0:16.0  0:02.0  3 of 4  A

      That leaves 16 bars, 0:32.0.
      form: B B B+0 |: A :| |: C :|x2
      """)
    expect cut_abcd("|: |: A :| D :|x3", "--limit 0:40") == prints("""
      30 bars, 1:00.0: that's 0:20.0 over 0:40.0.

      Drop bars      At   Saves  Pass    Sections
          11-20  0:20.0  0:20.0  2 of 3  A A D

      That leaves 20 bars, 0:40.0.
      form: |: |: A :| D :|
      """)
  })
}

test "I get my own line after --keep, or an offer that wasn't taken" with scenarios {
  with_tool(() => {
    expect cut_abcd("|: A :|x3 |: B :| D D D", "--limit 0:58 --keep A --offer D") == prints("""
      31 bars, 1:02.0: that's 0:04.0 over 0:58.0.

      Drop bars      At   Saves  Pass    Sections
            4-5  0:06.0  0:04.0  1 of 2  B

      That leaves 29 bars, 0:58.0.
      form: |: A :|x3 B D D D
      """)
  })
}

test "a key mark that nothing needs goes with its ending, and I keep my jump" with scenarios {
  line = "D (fine) |: A [1 (key +2) B] :|x3 |: (key 0) C :| (D.C. al fine)"
  with_tool(() => {
    expect cut_abcd(line, "--limit 0:52") == prints("""
      29 bars, 0:58.0: that's 0:06.0 over 0:52.0.

      Drop bars      At   Saves  Pass    Sections
           9-11  0:16.0  0:06.0  1 of 3  A B+2

      That leaves 26 bars, 0:52.0.
      No longer heard: B
      form: D (fine) |: A :| |: (key 0) C :| (D.C. al fine)
      """)
  })
}

test "an offer that gains nothing doesn't cost me my D.S." with scenarios {
  with_tool(() => {
    expect cut_panorama("--limit 5:30 --offer Jam") == prints("""
      262 bars, 8:43.3: that's 3:13.3 over 5:30.0.

      Drop bars      At   Saves  Pass    Sections
          17-52  0:34.3  1:12.0  1 of 2  Verse Turn
         89-104  2:58.3  0:32.0  1 of 2  Chorus
        137-160  4:34.3  0:49.7  1 of 2  Minor
        185-192  6:13.6  0:15.3  1 of 4  Jam
        193-200  6:28.9  0:15.3  2 of 4  Jam
        201-208  6:44.1  0:15.3  3 of 4  Jam

      That leaves 162 bars, 5:23.9.
      No longer heard: Turn
      form: Intro Verse Lift (segno) Chorus Chorus+2 (to coda) Minor Jam Break (D.S. al coda) Tail
      """)
  })
}

test "an offer isn't taken just to make fewer drops" with scenarios {
  with_tool(() => {
    expect cut_abcd("|: A :|x3 B", "--limit 0:06 --offer B") == prints("""
      5 bars, 0:10.0: that's 0:04.0 over 0:06.0.

      Drop bars      At   Saves  Pass    Sections
            1-1  0:00.0  0:02.0  1 of 3  A
            2-2  0:02.0  0:02.0  2 of 3  A

      That leaves 3 bars, 0:06.0.
      form: A B
      """)
  })
}

test "I'm told when my line has been replaced by a folded one" with scenarios {
  line = "D (fine) |: A [1,2 B] [2 C] [3 D] :| (D.C. al fine)"
  with_tool(() => {
    expect cut_abcd(line, "--limit 1:04") == prints_folded("""
      35 bars, 1:10.0: that's 0:06.0 over 1:04.0.

      Drop bars      At   Saves  Pass    Sections
           9-11  0:16.0  0:06.0  1 of 3  A B

      That leaves 32 bars, 1:04.0.
      form: D |: A [1 B C] :| |: D :|
      """)
    expect cut_abcd("D |: C :| B", "--limit 0:32 --offer B") == prints_folded("""
      18 bars, 0:36.0: that's 0:04.0 over 0:32.0.

      Drop bars      At   Saves  Pass     Sections
          17-18  0:32.0  0:04.0  offered  B

      That leaves 16 bars, 0:32.0.
      No longer heard: B
      form: D |: C :|
      """)
  })
}

test "a cut with an asked row gets a folded line" with scenarios {
  with_tool(() => {
    expect cut_abcd("B B B |: A :|x3 C", "--limit 1:00 --drop C") == prints_folded("""
      13 bars, 0:26.0: that fits 1:00.0.

      Drop bars      At   Saves  Pass   Sections
          10-13  0:18.0  0:08.0  asked  C

      That leaves 9 bars, 0:18.0.
      No longer heard: C
      form: |: B :|x3 |: A :|x3
      """)
  })
}

test "a cut that takes an offer gets a folded line, unless the offer is a pass" with scenarios {
  with_tool(() => {
    line = "B B |: A :|x3"
    expect cut_abcd(line, "--limit 0:12 --keep 5-6 --offer 7-7").stdout
      .ends_with("form: |: B :| |: A :|\n")
    expect cut_abcd(line, "--limit 0:12 --offer 5-5,6-6").stdout.ends_with("form: B B |: A :|\n")
  })
}

test "cut takes 10,000 sections, and refuses more even if they fit" with scenarios {
  repeated = "A 1 4 120\nform: |: A :|"
  too_long = refuses("that's more than 10,000 sections to cut")
  with_tool(() => {
    expect run_command("cut - --limit 333:20", input: "{repeated}x10000\n")
      == prints("10,000 bars, 333:20.0: that fits 333:20.0, so nothing needs cutting.")
    expect run_command("cut - --limit 999:00", input: "{repeated}x10001\n") == too_long
    expect run_command("cut - --limit 8:00", input: "{repeated}x10001\n") == too_long
    expect run_command("cut - --limit 8:00", input: "{repeated}x1000000\n") == too_long
    expect run_command("cut tune --limit 8:00 --form '|: Intro :|x10000 (D.C.)'") == too_long
  })
}

test "input that can't be used is refused with the reason" with scenarios {
  with_tool(() => {
    expect run_command("play x") == refuses("\"x\": no such file or folder")
    expect run_command("play -", input: [0xff]) == refuses("- isn't UTF-8 text")
    expect run_command("play -", input: "A 1 1 1")
      == refuses("the piece has no line that begins with form:")
    expect run_command("play -", input: "\nA 1")
      == refuses("-:2:4: expected the beats in a bar, as a whole number from 1 up")
    expect run_command("play tune --form 'Intro :|'")
      == refuses("--form:1:7: this :| closes nothing")
    expect run_command("play tune --form 'Intro (D.S.)'")
      == refuses("a D.S. needs a (segno) before it")
    expect run_command("play tune --form Jam") == refuses("the piece lists no section called Jam")
    expect run_command("cut - --limit 8:00", input: "A 9223372036854775807 1 1\nform: |: A :|")
      == refuses("there are too many bars to number")
  })
}

// Both commands have to refuse the line, as the piece's form and as --form.
fn expect_mistake(line: Str, column: Int, message: Str) {
  for command in ["play -", "cut - --limit 8:00"] {
    expect run_command(command, input: abcd(line, essential: "B"))
      == refuses("-:5:{"form: ".size + column}: {message}")
    expect run_command("{command} --form '{line}'", input: abcd("A B", essential: "B"))
      == refuses("--form:1:{column}: {message}")
  }
}

test "a key change at the end of a repeat is refused, with what to write instead" with scenarios {
  message = "this mark won't change the key of the repeat's next pass: "
    + "write the passes out, as in A A+2, or put the mark after the :|"
  with_tool(() => expect_mistake("|: A (key +2) :| B", 6, message))
}

test "a key mark may restore a repeat's key, or close an ending" with scenarios {
  line = "(key +2) |: A (key +5) B (key +2) :| |: A [1 B] [2 C (key +4)] :| A"
  with_tool(() => {
    expect run_command("play -", input: abcd(line)) == prints("""
      # Section   Bars   Start     End
      A+2          1-1  0:00.0  0:02.0
      B+5          2-3  0:02.0  0:06.0
      A+2          4-4  0:06.0  0:08.0
      B+5          5-6  0:08.0  0:12.0
      A+2          7-7  0:12.0  0:14.0
      B+2          8-9  0:14.0  0:18.0
      A+2        10-10  0:18.0  0:20.0
      C+2        11-14  0:20.0  0:28.0
      A+4        15-15  0:28.0  0:30.0
      # 15 bars, 0:30.0
      """)
  })
}

test "a key change just before a jump is refused, with what to write instead" with scenarios {
  message = "this mark won't change the key after the jump goes back: "
    + "write the way back out in full, or put the mark after the jump"
  with_tool(() => {
    expect_mistake("A (fine) B (key +2) (D.C. al fine)", 12, message)
    expect_mistake("A (segno) B (to coda) C (key +2) (D.S. al coda) A", 25, message)
  })
}

test "a key mark before a jump may name the key that it goes back to" with scenarios {
  line = "(key +2) A (segno) B (to coda) (key +5) C (key +2) (D.S. al coda) (key +4) D"
  with_tool(() => {
    expect run_command("play -", input: abcd(line)) == prints("""
      # Section   Bars   Start     End
      A+2          1-1  0:00.0  0:02.0
      B+2          2-3  0:02.0  0:06.0
      C+5          4-7  0:06.0  0:14.0
      B+2          8-9  0:14.0  0:18.0
      D+4        10-17  0:18.0  0:34.0
      # 17 bars, 0:34.0
      """)
  })
}

test "an ending for the same passes as an earlier one beside it is refused" with scenarios {
  message = "this ending names the same passes as an earlier one: renumber it, or join the two"
  with_tool(() => {
    expect_mistake("|: A [1 B] [1 C] :|", 12, message)
    expect_mistake("|: A [1,3 B] [2 C] [3,1 C] :|", 20, message)
  })
}

test "endings may share some passes, or all of them across a section" with scenarios {
  with_tool(() => {
    expect run_command("play -", input: abcd("|: [1 C] A [1,2 B] [1 C] :|")) == prints("""
      # Section   Bars   Start     End
      C            1-4  0:00.0  0:08.0
      A            5-5  0:08.0  0:10.0
      B            6-7  0:10.0  0:14.0
      C           8-11  0:14.0  0:22.0
      A          12-12  0:22.0  0:24.0
      B          13-14  0:24.0  0:28.0
      # 14 bars, 0:28.0
      """)
  })
}

test "a name with a combining mark is refused, wherever it's written" with scenarios {
  with_tool(() => {
    expect run_command("fold -", input: "Caf\u{e9}") == prints("Caf\u{e9}")

    // A decomposed é, and a syllable each of Devanagari and Thai.
    for name in ["e\u{301}", "\u{915}\u{93f}", "\u{e14}\u{e35}"] {
      wanted = "expected a section's name, which begins with a letter"
      expect run_command("fold -", input: name) == refuses("-:1:2: {wanted}")
      expect run_command("play tune --form {name}") == refuses("--form:1:2: {wanted}")
      expect run_command("play -", input: "{name} 1 4 120")
        == refuses("-:1:2: expected the bars, as a whole number from 1 up")
    }
  })
}

test "a reader that goes away ends the tool with 141" with scenarios {
  with_tool(() => {
    process = start_command("play tune")
    process.close_output()
    expect process.wait_for_exit(1m) == 141
  })
}

const stray_words: List<Text> = [
  "|:", ":|", ":|x1", "[1", "[2,3", "]", "(segno)", "(to coda)", "(coda)", "(fine)", "(D.C.)",
  "(D.S.)", "(D.S. al coda)", "(D.C. al fine)", "(key -1)", "(", "A-", "B-9223372036854775808", "é",
]

test "a damaged form is refused, or else can be played, folded and cut" (seed: u64) {
  var rng = random.new(seed)
  sections = Map.of(samples.names, name => (name, piece.Section { bars: 1, beats: 4, tempo: 240 }))
  for _ in 0..10 {
    var words = samples.form_words(edit rng, 1)
    for _ in 0..=rng.below(3) {
      words.insert(rng.below(words.size + 1), stray_words[rng.below(stray_words.size)])
      if rng.below(2) == 0 { _ = words.remove(rng.below(words.size)) }
    }

    performance = performance_of(words.join(" ")) catch _ { continue }
    timeline = timing.lay_out(performance.order, sections) catch timing.UnknownSection(_) {
      continue
    }

    expect order.read(report.road_map(timeline)) == performance.order
    line = fold.line_for(performance.order)
    expect order_of(line) == performance.order

    // Each section lasts a second, so this limit takes one drop if there's a pass to spare.
    limit = max(performance.order.size * 10 - 1, 1)
    if performance.spare_passes.is_empty() {
      expect cut.suggest(cut.Uncut(performance, sections), limit) fails cut.Refusal.too_long(_, _)
    } else {
      expect plan.dropped_runs(cut.suggest(cut.Uncut(performance, sections), limit).fates).size == 1
    }
  }
}

// A random piece, as its file and as the model player reads it. Its sums are the tests' own.
data Sample { text: Text, sections: Map<Text, piece.Section>, reading: player.Reading }

const sample_tempos = [77, 91, 120, 143]

// A beat at each of those tempos is a whole number of these ticks.
const sample_tenth = 7 * 11 * 13

fn Sample.new(edit rng: random.Rng) -> Sample {
  words = samples.form_words(edit rng, 2)
  reading = player.sight_read(words) else panic("the form is valid")
  var text = "form: {words.join(" ")}", sections = Map<Text, piece.Section>()
  for name in samples.names {
    (bars, beats, tempo) = (1 + rng.below(8), 1 + rng.below(5), sample_tempos[rng.below(4)])
    is_essential = rng.below(2) == 0 and reading.order.any(playing => playing.section == name)
    sections[name] = piece.Section { bars, beats, tempo, is_essential }
    text += "\n{name} {bars} {beats} {tempo}" + if is_essential { " essential" } else { "" }
  }

  Sample { text, sections, reading }
}

fn Sample.bars(self, played: [form.Playing]) -> Int {
  played.sum(playing => Int(@sections[playing.section].bars))
}

fn Sample.ticks(self, played: [form.Playing]) -> Int {
  played.sum(playing => {
    section = @sections[playing.section]
    section.bars * section.beats * 600 * sample_tenth / section.tempo
  })
}

fn shown(ticks: Int) -> Text {
  tenths = ticks.ceil_div(sample_tenth)
  "{tenths / 600}:{tenths / 100 % 6}{tenths / 10 % 10}.{tenths % 10}"
}

fn Sample.total(self, played: [form.Playing]) -> Text {
  "{@bars(played).with_noun("bar", "bars")}, {shown(@ticks(played))}"
}

// The bars of a stretch of the order, and the time when it starts.
fn Sample.place(self, start: Int, end: Int) -> Text {
  played = @reading.order
  "{@bars(played[..start]) + 1}-{@bars(played[..end])} {shown(@ticks(played[..start]))}"
}

// Leaves out the padding between columns.
fn lines_of(output: Str) -> List<Text> { output.lines().map(line => line.words().list().join(" ")) }

test "play prints the player's order, bars and times" (seed: u64) with scenarios {
  var rng = random.new(seed)
  sample = Sample.new(edit rng)
  played = sample.reading.order
  var expected: List<Text> = ["# Section Bars Start End"]
  for at, playing in played {
    name = playing.section + if playing.key > 0 { "+" } else { "" }
    key = if playing.key == 0 { "" } else { "{playing.key}" }
    expected.push("{name}{key} {sample.place(at, at + 1)} {shown(sample.ticks(played[..at + 1]))}")
  }

  expected.push("# {sample.total(played)}")
  with_tool(() => {
    expect lines_of(run_command("play -", input: sample.text).stdout) == expected
  })
}

fn Sample.row_for(self, pass: form.Pass) -> Text {
  dropped = @reading.order[pass.start..pass.end]
  names = dropped.map(playing => "{playing}").join(" ")
  "{@place(pass.start, pass.end)} {shown(@ticks(dropped))} {pass.number} of {pass.times} {names}"
}

// Does what an arranger would: strikes out the passes in the table, and adds up what's left.
fn Sample.expect_sound_cut(self, lines: [Text], limit: Int) {
  played = @reading.order
  excess = shown(@ticks(played) - limit)
  expect lines[..3] == [
    "{@total(played)}: that's {excess} over {shown(limit)}.",
    "",
    "Drop bars At Saves Pass Sections",
  ]

  var left = List<form.Playing>(), at = 0, row = 3
  while lines[row] != "" {
    pass = @reading.spare_passes.first_where(spare => @row_for(spare) == lines[row])
      else panic("no spare pass has the row {lines[row]}")
    expect at <= pass.start
    left.extend(played[at..pass.start])
    at = pass.end
    row += 1
  }

  left.extend(played[at..])
  expect @ticks(left) <= limit

  var lost = List<Text>(), closing: List<Text> = ["That leaves {@total(left)}."]
  for playing in played {
    if not left.any(kept => kept.section == playing.section) { lost.push_unique(playing.section) }
  }

  expect not lost.any(name => @sections[name].is_essential)
  if not lost.is_empty() { closing.push("No longer heard: {lost.join(", ")}") }
  expect lines[row + 1..lines.size - 1] == closing
  expect piece.read(lines[lines.size - 1]).form is some(line)
    and form.unfold(syntax.form_of(line)).order == left
}

test "striking out the bars that cut lists leaves its total and its line" (seed: u64)
    with scenarios {
  var rng = random.new(seed)
  var sample = Sample.new(edit rng)
  while sample.reading.spare_passes.size < 3 { sample = Sample.new(edit rng) }
  length = sample.ticks(sample.reading.order)

  with_tool(() => {
    // The time in a refusal has to be the lowest limit that gets an answer.
    refusal = run_command("cut - --limit 0:00.1", input: sample.text).stderr
    shortest = timing.read_time(refusal.words().last() else "") else panic("no time in {refusal}")
    too_short = shown((shortest - 1) * sample_tenth)
    expect run_command("cut - --limit {too_short}", input: sample.text)
      == CommandResult { exit_code: 1, stderr: refusal }

    whole = length.ceil_div(sample_tenth)
    for tenths in [shortest, (shortest + whole) / 2, max(shortest, whole - 1), whole] {
      limit = tenths * sample_tenth
      answer = run_command("cut - --limit {shown(limit)}", input: sample.text)
      if length <= limit {
        total = sample.total(sample.reading.order)
        expect answer == prints("{total}: that fits {shown(limit)}, so nothing needs cutting.")
      } else {
        expect answer.exit_code == 0
        sample.expect_sound_cut(lines_of(answer.stdout), limit)
      }
    }
  })
}

// Writes an option once for each stretch, by the sample's own bars.
fn Sample.option(self, name: Str, stretches: [form.Stretch]) -> Text {
  played = @reading.order
  stretches
    .map(each => " --{name} {@bars(played[..each.start]) + 1}-{@bars(played[..each.end])}")
    .join("")
}

// The table's row for each unbroken run that goes for one reason.
fn Sample.rows_for(self, fates: [plan.Fate]) -> List<Text> {
  var rows = List<Text>()
  for start, fate in fates {
    if start > 0 and fates[start - 1] == fate { continue }
    mark = match fate {
      :played => continue
      :asked => "asked"
      :pass(pass) => "{pass.number} of {pass.times}"
      :offered(_) => "offered"
    }

    var end: Int = start
    while fates.get(end) == fate { end += 1 }
    dropped = @reading.order[start..end]
    names = dropped.map(playing => "{playing}").join(" ")
    rows.push("{@place(start, end)} {shown(@ticks(dropped))} {mark} {names}")
  }

  rows
}

test "cut reads bars as the playings that have them, and prints their cut" (seed: u64)
    with scenarios {
  var rng = random.new(seed)
  sample = Sample.new(edit rng)
  played = sample.reading.order
  performance = form.Performance { order: played, spare_passes: sample.reading.spare_passes }
  wishes = samples.wishes(edit rng, played.size)
  options = sample.option("keep", wishes.keep)
    + sample.option("drop", wishes.drop)
    + sample.option("offer", wishes.offer)
  tenths = max(sample.ticks(played) / sample_tenth * (5 + rng.below(5)) / 10, 1)

  with_tool(() => {
    answer =
      run_command("cut - --limit {shown(tenths * sample_tenth)}{options}", input: sample.text)
    found = cut.suggest(cut.Uncut(performance, sample.sections), tenths, wishes) catch failure {
      expect answer.stdout == ""
      expect answer.exit_code == if failure is cut.Refusal(_) { 1 } else { 2 }
      return
    }

    lines = lines_of(answer.stdout)
    rows = sample.rows_for(found.fates) + ["", "That leaves {sample.total(found.order)}."]
    expect lines[3..3 + rows.size] == rows
    expect piece.read(lines[lines.size - 1]).form is some(line)
      and form.unfold(syntax.form_of(line)).order == found.order
  })
}

// Only the arranger's own line has this mark, since a folded one never ends with a key change.
const signature = "(key +7)"

test "I'm warned just when the line after a cut isn't mine" (seed: u64, is_steered: Bool)
    with scenarios {
  var rng = random.new(seed)
  sample = Sample.new(edit rng)
  text = sample.text.lines()[0] + " {signature}\n" + sample.text.lines()[1..].join("\n")
  wishes = samples.wishes(edit rng, sample.reading.order.size)
  options = sample.option("drop", wishes.drop) + sample.option("offer", wishes.offer)

  with_tool(() => {
    for tenths in [6, 8, 9, 11] {
      limit = shown(sample.ticks(sample.reading.order) * tenths / 10)
      answer =
        run_command("cut - --limit {limit}{if is_steered { options } else { "" }}", input: text)
      if answer.exit_code != 0 { continue }
      is_folded = answer.stdout.contains("form: ") and not answer.stdout.contains(signature)
      expect answer.stderr == if is_folded { fold_warning } else { "" }
    }
  })
}
