// `cut` with just a limit: its table, and its refusals.
import server/scenarios { CommandResult, run_command }
import ../main { prints, refuses, with_tool }
import ./pieces { cut_abcd }

test "cut shows which bars to drop, and the form that's left" with scenarios {
  with_tool(() => {
    expect run_command("cut tune --limit 1:03.9") == prints("""
      32 bars, 1:04.0: that's 0:00.1 over 1:03.9.

      Drop bars      At   Saves  Pass    Sections
           5-14  0:08.0  0:20.0  1 of 2  Verse Turn

      That leaves 22 bars, 0:44.0.
      No longer heard: Turn
      form: Intro Verse Lift Verse+2
      """)
    expect run_command("cut tune --limit 1:04")
      == prints("32 bars, 1:04.0: that fits 1:04.0, so nothing needs cutting.")
  })
}

test "a piece fits just when its printed time does" with scenarios {
  input = "A 8 4 144\nform: |: A :|\n"
  with_tool(() => {
    expect run_command("cut - --limit 0:26.7", input: input)
      == prints("16 bars, 0:26.7: that fits 0:26.7, so nothing needs cutting.")
    expect run_command("cut - --limit 0:26.6", input: input) == prints("""
      16 bars, 0:26.7: that's 0:00.1 over 0:26.6.

      Drop bars      At   Saves  Pass    Sections
            1-8  0:00.0  0:13.4  1 of 2  A

      That leaves 8 bars, 0:13.4.
      form: A
      """)
  })
}

test "cut lists each drop where it is in the uncut piece" with scenarios {
  with_tool(() => {
    line = "|: |: Turn :| [1 Intro] :| (D.C.) (key +2) |: Verse [1,3 Lift] [4 Turn] :|"
    expect run_command("cut tune --limit 0:56 --form '{line}'") == prints("""
      52 bars, 1:44.0: that's 0:48.0 over 0:56.0.

      Drop bars      At   Saves  Pass    Sections
            1-2  0:00.0  0:04.0  1 of 2  Turn
           9-10  0:16.0  0:04.0  1 of 2  Turn
          15-24  0:28.0  0:20.0  1 of 4  Verse+2 Lift+2
          33-42  1:04.0  0:20.0  3 of 4  Verse+2 Lift+2

      That leaves 28 bars, 0:56.0.
      No longer heard: Lift
      form: |: Turn [1 Intro] :| (D.C.) (key +2) |: Verse [2 Turn] :|
      """)
  })
}

test "cut exits with 1 if no cut will do" with scenarios {
  with_tool(() => {
    expect run_command("cut tune --limit 0:43.9") == CommandResult {
      exit_code: 1,
      stderr: "roadmap: no cut fits: dropping only the earlier passes of repeats, "
        + "the shortest that keeps every essential section is 22 bars, 0:44.0\n",
    }

    expect run_command("cut tune --limit 8:00 --form Verse") == CommandResult {
      exit_code: 1,
      stderr: "roadmap: Intro is marked essential, but the form never plays it\n",
    }

    no_solo = "A 1 4 120\nSolo 2 4 120 essential\nform: |: A :|\n"
    expect run_command("cut - --limit 8:00", input: no_solo) == CommandResult {
      exit_code: 1,
      stderr: "roadmap: Solo is marked essential, but the form never plays it\n",
    }

    expect run_command("cut tune --limit 8")
      == refuses("--limit must be a time above zero, such as 8:00 or 7:45.5")
  })
}

test "a refused cut says that it only tried dropping earlier passes" with scenarios {
  with_tool(() => {
    expect cut_abcd("|: A [1 B] :|", "--limit 0:06", essential: "B") == CommandResult {
      exit_code: 1,
      stderr: "roadmap: no cut fits: dropping only the earlier passes of repeats, "
        + "the shortest that keeps every essential section is 4 bars, 0:08.0\n",
    }
  })
}

test "cut takes 10,000 sections, and refuses more even if they fit" with scenarios {
  repeated = "A 1 4 120\nform: |: A :|"
  too_long = refuses("that's more than 10,000 sections to cut")
  with_tool(() => {
    expect run_command("cut - --limit 333:20", input: "{repeated}x10000\n")
      == prints("10,000 bars, 333:20.0: that fits 333:20.0, so nothing needs cutting.")
    expect run_command("cut - --limit 999:00", input: "{repeated}x10001\n") == too_long
    expect run_command("cut - --limit 8:00", input: "{repeated}x10001\n") == too_long
    expect run_command("cut - --limit 8:00", input: "{repeated}x1000000\n") == too_long
    expect run_command("cut tune --limit 8:00 --form '|: Intro :|x10000 (D.C.)'") == too_long
  })
}
