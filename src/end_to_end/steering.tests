// `cut` with --keep, --drop and --offer.
import server/scenarios { CommandResult, run_command }
import ../main { prints, prints_folded, refuses, with_tool }
import ./pieces { cut_abcd, cut_panorama }

fn no_choice_fits(total: Str) -> CommandResult {
  CommandResult {
    exit_code: 1,
    stderr: "roadmap: no cut fits: with these choices, "
      + "the shortest that keeps every essential section is {total}\n",
  }
}

test "cut takes no pass that has a kept bar" with scenarios {
  with_tool(() => {
    expect cut_panorama("--limit 8:00 --keep Jam") == prints("""
      262 bars, 8:43.3: that's 0:43.3 over 8:00.0.

      Drop bars      At   Saves  Pass    Sections
        137-160  4:34.3  0:49.7  1 of 2  Minor

      That leaves 238 bars, 7:53.6.
      form: Intro |: Verse [1 Turn] [2 Lift] :| (segno) |: Chorus :| Chorus+2 (to coda) Minor |: Jam :|x4 Break (D.S. al coda) Tail
      """)
    expect run_command("cut tune --limit 1:00 --keep 14-14") == no_choice_fits("32 bars, 1:04.0")
    expect cut_panorama("--limit 9:00 --keep Jam")
      == prints("262 bars, 8:43.3: that fits 9:00.0, so nothing needs cutting.")
  })
}

test "my drops go even if the piece fits, and an unbroken run of them is one row" with scenarios {
  with_tool(() => {
    expect cut_panorama("--limit 9:00 --drop Break,209-216") == prints_folded("""
      262 bars, 8:43.3: that fits 9:00.0.

      Drop bars      At   Saves  Pass   Sections
        209-218  6:59.4  0:18.1  asked  Jam Break

      That leaves 252 bars, 8:25.2.
      No longer heard: Break
      form: Intro |: Verse [1 Turn] [2 Lift] :| (segno) |: Chorus :| Chorus+2 (to coda) |: Minor :| |: Jam :|x3 (D.S. al coda) Tail
      """)
  })
}

test "a pass that my drops split has a row for each run" with scenarios {
  with_tool(() => {
    expect cut_abcd("|: A B C :| D", "--limit 0:30 --drop 2-3") == prints_folded("""
      22 bars, 0:44.0: that's 0:14.0 over 0:30.0.

      Drop bars      At   Saves  Pass    Sections
            1-1  0:00.0  0:02.0  1 of 2  A
            2-3  0:02.0  0:04.0  asked   B
            4-7  0:06.0  0:08.0  1 of 2  C

      That leaves 15 bars, 0:30.0.
      form: A B C D
      """)
  })
}

test "cut may take an offer, such as the way back from a jump" with scenarios {
  with_tool(() => {
    expect cut_panorama("--limit 7:40 --keep Jam,20-21 --offer 219-250 --keep Minor")
      == prints_folded("""
        262 bars, 8:43.3: that's 1:03.3 over 7:40.0.

        Drop bars      At   Saves  Pass     Sections
          219-250  7:17.5  1:04.0  offered  Chorus Chorus+2

        That leaves 230 bars, 7:39.3.
        form: Intro |: Verse [1 Turn] [2 Lift] :| |: Chorus :| Chorus+2 |: Minor :| |: Jam :|x4 Break Tail
        """)
  })
}

test "the sample is cut to 5:00 by offering its D.S., as README.md shows" with scenarios {
  with_tool(() => {
    expect cut_panorama("--limit 5:00").stderr.ends_with("5:23.9\n")
    expect cut_panorama("--limit 5:00 --offer 219-250").stdout
      .contains("That leaves 146 bars, 4:51.9.\n")
  })
}

test "an offer of just an earlier pass's bars is shown as that pass" with scenarios {
  line = "|: A :| C B B+2 D"
  with_tool(() => {
    expect cut_abcd(line, "--limit 0:30 --offer B+2,C,1-1", essential: "C") == prints_folded("""
      18 bars, 0:36.0: that's 0:06.0 over 0:30.0.

      Drop bars      At   Saves  Pass     Sections
            1-1  0:00.0  0:02.0  1 of 2   A
           9-10  0:16.0  0:04.0  offered  B+2

      That leaves 15 bars, 0:30.0.
      form: A C B D
      """)
  })
}

test "a cut leaves a section even if I offer them all" with scenarios {
  with_tool(() => {
    expect cut_abcd("B C", "--limit 0:03 --offer B,C") == no_choice_fits("2 bars, 0:04.0")
  })
}

test "a drop that can't be made is a mistake, even if the piece fits" with scenarios {
  with_tool(() => {
    for limit in ["8:00", "9:00"] {
      expect cut_panorama("--limit {limit} --drop 219-240")
        == refuses(`--drop "219-240": that splits Chorus+2, which has bars 235-250`)
      expect cut_panorama("--limit {limit} --drop 209-218 --keep Jam")
        == refuses(`--keep "Jam" and --drop "209-218" share a bar`)
      expect cut_panorama("--limit {limit} --drop Minor")
        == refuses("--drop takes every playing of Minor, which is marked essential")
    }

    expect cut_abcd("A B C D", "--limit 8:00 --keep 3-3 --drop B")
      == refuses(`--keep "3-3" and --drop "B" share a bar`)

    // This form never plays the essential Intro, but that isn't the fault of a drop.
    no_intro = "cut tune --limit 9:00 --form 'Verse Turn'"
    expect run_command("{no_intro} --drop Verse,Turn") == refuses("--drop takes the whole piece")
    expect run_command("{no_intro} --drop Verse") == run_command(no_intro)
  })
}

test "a list is read for the form in use, even if that fits" with scenarios {
  with_tool(() => {
    expect run_command("cut tune --limit 9:00 --form Intro --keep Verse")
      == refuses(`--keep "Verse": the form never plays Verse`)
    expect run_command("cut tune --limit 9:00 --keep ''")
      == refuses(`--keep "": expected bars such as 5-12, or a name such as Jam or Chorus+2`)
  })
}

test "an offer that gains nothing doesn't cost me my D.S." with scenarios {
  with_tool(() => {
    expect cut_panorama("--limit 5:30 --offer Jam") == prints("""
      262 bars, 8:43.3: that's 3:13.3 over 5:30.0.

      Drop bars      At   Saves  Pass    Sections
          17-52  0:34.3  1:12.0  1 of 2  Verse Turn
         89-104  2:58.3  0:32.0  1 of 2  Chorus
        137-160  4:34.3  0:49.7  1 of 2  Minor
        185-192  6:13.6  0:15.3  1 of 4  Jam
        193-200  6:28.9  0:15.3  2 of 4  Jam
        201-208  6:44.1  0:15.3  3 of 4  Jam

      That leaves 162 bars, 5:23.9.
      No longer heard: Turn
      form: Intro Verse Lift (segno) Chorus Chorus+2 (to coda) Minor Jam Break (D.S. al coda) Tail
      """)
  })
}

test "an offer isn't taken just to make fewer drops" with scenarios {
  with_tool(() => {
    expect cut_abcd("|: A :|x3 B", "--limit 0:06 --offer B") == prints("""
      5 bars, 0:10.0: that's 0:04.0 over 0:06.0.

      Drop bars      At   Saves  Pass    Sections
            1-1  0:00.0  0:02.0  1 of 3  A
            2-2  0:02.0  0:02.0  2 of 3  A

      That leaves 3 bars, 0:06.0.
      form: A B
      """)
  })
}
