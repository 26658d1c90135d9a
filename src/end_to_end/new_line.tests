// The line that `cut` prints last, which is the arranger's own or else a folded one.
import server/scenarios
import ../main { prints, prints_folded, with_tool }
import ./pieces { cut_abcd, cut_panorama }

test "cut gives back my own line, with its repeats shortened" with scenarios {
  with_tool(() => {
    expect cut_panorama("--limit 6:00") == prints("""
      262 bars, 8:43.3: that's 2:43.3 over 6:00.0.

      Drop bars      At   Saves  Pass    Sections
          17-52  0:34.3  1:12.0  1 of 2  Verse Turn
        137-160  4:34.3  0:49.7  1 of 2  Minor
        185-192  6:13.6  0:15.3  1 of 4  Jam
        193-200  6:28.9  0:15.3  2 of 4  Jam
        201-208  6:44.1  0:15.3  3 of 4  Jam

      That leaves 178 bars, 5:55.9.
      No longer heard: Turn
      form: Intro Verse Lift (segno) |: Chorus :| Chorus+2 (to coda) Minor Jam Break (D.S. al coda) Tail
      """)
  })
}

test "the line from one cut can be cut again" with scenarios {
  with_tool(() => {
    (_, some(line)) = cut_panorama("--limit 6:00").stdout.cut_text("form: ") else panic("no line")
    expect cut_panorama("--limit 5:30 --form '{line.trim()}'").stdout.ends_with(
      "form: Intro Verse Lift (segno) Chorus Chorus+2 (to coda) Minor Jam Break (D.S. al coda) Tail\n"
    )
  })
}

test "my line is the one from --form, with its key marks and its (coda)" with scenarios {
  line = "Intro |: Verse [1 Turn] [2 Lift] :| (segno) |: Chorus :| (to coda) (key +2) "
    + "|: Minor :| |: Jam :|x4 Break (D.S. al coda) (coda) (key 0) Tail"
  with_tool(() => {
    expect cut_panorama("--limit 6:30 --form '{line}'") == prints("""
      230 bars, 7:39.3: that's 1:09.3 over 6:30.0.

      Drop bars      At   Saves  Pass    Sections
          17-52  0:34.3  1:12.0  1 of 2  Verse Turn

      That leaves 194 bars, 6:27.3.
      No longer heard: Turn
      form: Intro Verse Lift (segno) |: Chorus :| (to coda) (key +2) |: Minor :| |: Jam :|x4 Break (D.S. al coda) (coda) (key 0) Tail
      """)
  })
}

test "my endings are renumbered for the passes that remain" with scenarios {
  with_tool(() => {
    expect cut_abcd("|: A [1,3 B] [2 C] [4 D] :|", "--limit 0:30") == prints("""
      20 bars, 0:40.0: that's 0:10.0 over 0:30.0.

      Drop bars      At   Saves  Pass    Sections
            4-8  0:06.0  0:10.0  2 of 4  A C

      That leaves 15 bars, 0:30.0.
      No longer heard: C
      form: |: A [1,2 B] [3 D] :|
      """)
    expect cut_abcd("D (fine) |: A [1 B] [2 C] :|x4 (D.C. al fine)", "--limit 0:46") == prints("""
      26 bars, 0:52.0: that's 0:06.0 over 0:46.0.

      Drop bars      At   Saves  Pass    Sections
           9-11  0:16.0  0:06.0  1 of 4  A B

      That leaves 23 bars, 0:46.0.
      No longer heard: B
      form: D (fine) |: A [1 C] :|x3 (D.C. al fine)
      """)
  })
}

test "what the cut didn't shorten stays as I wrote it" with scenarios {
  with_tool(() => {
    expect cut_abcd("B B B+0 |: A :|x4 |: C :|x2", "--limit 0:32") == prints("""
      18 bars, 0:36.0: that's 0:04.0 over 0:32.0.

      Drop bars      At   Saves  Pass    Sections
            8-8  0:14.0  0:02.0  2 of 4  A
            9-9  0:16.0  0:02.0  3 of 4  A

      That leaves 16 bars, 0:32.0.
      form: B B B+0 |: A :| |: C :|x2
      """)
    expect cut_abcd("|: |: A :| D :|x3", "--limit 0:40") == prints("""
      30 bars, 1:00.0: that's 0:20.0 over 0:40.0.

      Drop bars      At   Saves  Pass    Sections
          11-20  0:20.0  0:20.0  2 of 3  A A D

      That leaves 20 bars, 0:40.0.
      form: |: |: A :| D :|
      """)
  })
}

test "I get my own line after --keep, or an offer that wasn't taken" with scenarios {
  with_tool(() => {
    expect cut_abcd("|: A :|x3 |: B :| D D D", "--limit 0:58 --keep A --offer D") == prints("""
      31 bars, 1:02.0: that's 0:04.0 over 0:58.0.

      Drop bars      At   Saves  Pass    Sections
            4-5  0:06.0  0:04.0  1 of 2  B

      That leaves 29 bars, 0:58.0.
      form: |: A :|x3 B D D D
      """)
  })
}

test "a key mark that nothing needs goes with its ending, and I keep my jump" with scenarios {
  line = "D (fine) |: A [1 (key +2) B] :|x3 |: (key 0) C :| (D.C. al fine)"
  with_tool(() => {
    expect cut_abcd(line, "--limit 0:52") == prints("""
      29 bars, 0:58.0: that's 0:06.0 over 0:52.0.

      Drop bars      At   Saves  Pass    Sections
           9-11  0:16.0  0:06.0  1 of 3  A B+2

      That leaves 26 bars, 0:52.0.
      No longer heard: B
      form: D (fine) |: A :| |: (key 0) C :| (D.C. al fine)
      """)
  })
}

test "I'm told when my line has been replaced by a folded one" with scenarios {
  line = "D (fine) |: A [1,2 B] [2 C] [3 D] :| (D.C. al fine)"
  with_tool(() => {
    expect cut_abcd(line, "--limit 1:04") == prints_folded("""
      35 bars, 1:10.0: that's 0:06.0 over 1:04.0.

      Drop bars      At   Saves  Pass    Sections
           9-11  0:16.0  0:06.0  1 of 3  A B

      That leaves 32 bars, 1:04.0.
      form: D |: A [1 B C] :| |: D :|
      """)
    expect cut_abcd("D |: C :| B", "--limit 0:32 --offer B") == prints_folded("""
      18 bars, 0:36.0: that's 0:04.0 over 0:32.0.

      Drop bars      At   Saves  Pass     Sections
          17-18  0:32.0  0:04.0  offered  B

      That leaves 16 bars, 0:32.0.
      No longer heard: B
      form: D |: C :|
      """)
  })
}

test "a cut with an asked row gets a folded line" with scenarios {
  with_tool(() => {
    expect cut_abcd("B B B |: A :|x3 C", "--limit 1:00 --drop C") == prints_folded("""
      13 bars, 0:26.0: that fits 1:00.0.

      Drop bars      At   Saves  Pass   Sections
          10-13  0:18.0  0:08.0  asked  C

      That leaves 9 bars, 0:18.0.
      No longer heard: C
      form: |: B :|x3 |: A :|x3
      """)
  })
}

test "a cut that takes an offer gets a folded line, unless the offer is a pass" with scenarios {
  with_tool(() => {
    line = "B B |: A :|x3"
    expect cut_abcd(line, "--limit 0:12 --keep 5-6 --offer 7-7").stdout
      .ends_with("form: |: B :| |: A :|\n")
    expect cut_abcd(line, "--limit 0:12 --offer 5-5,6-6").stdout.ends_with("form: B B |: A :|\n")
  })
}
