// `fold`, and the orders that it reads.
import server/scenarios { run_command }
import ../main { prints, refuses, with_tool }

test "fold reads what play prints, edited or not" with scenarios {
  with_tool(() => {
    road_map = run_command("play tune").stdout
    expect run_command("fold -", input: road_map)
      == prints("Intro |: Verse [1 Turn] [2 Lift] :| Verse+2")
    expect run_command("fold -", input: road_map.replace("Lift", "Turn") + "Verse+2")
      == prints("Intro |: Verse Turn :| |: Verse+2 :|")
    again = "Verse+2    25-32  0:48.0  1:04.0\n"
    expect run_command("fold -", input: road_map.replace(again, again.repeat(2)))
      == prints("Intro |: Verse [1 Turn] [2 Lift] :| |: Verse+2 :|")
    expect run_command("fold -", input: "# Nothing") == refuses("the order has no sections")
    expect run_command("fold -", input: "A\nB 2")
      == refuses("-:2:3: expected a section's name, bars such as 5-12 or a time")
  })
}

test "fold reads an order from a file, and names that file in a mistake" with scenarios {
  with_tool(() => {
    scenarios.write_file(
      "order.txt",
      """
        Intro Verse Chorus Minor Jam Break Bridge
        Verse Chorus
        Jam+2 Chorus+2 Tail+2
        """,
    )
    expect run_command("fold order.txt") == prints(
      "Intro (segno) Verse Chorus (to coda) Minor Jam Break Bridge (D.S. al coda) (key +2) Jam Chorus Tail"
    )

    scenarios.write_file("order.txt", "Intro\nVerse 12-bar Tail\n")
    expect run_command("fold order.txt")
      == refuses("order.txt:2:7: expected a section's name, bars such as 5-12 or a time")
  })
}

test "fold refuses a name or a label that only begins like bars or a time" with scenarios {
  wanted = "expected a section's name, bars such as 5-12 or a time"
  with_tool(() => {
    expect run_command("fold -", input: "Intro 12-bar 16-bar") == refuses("-:1:7: {wanted}")
    expect run_command("fold -", input: "Verse 1:\nVerse 2:") == refuses("-:1:7: {wanted}")
  })
}

test "fold takes any name for a section" with scenarios {
  with_tool(() => {
    expect run_command("fold -", input: "Intro Jam x4 Chor") == prints("Intro Jam x4 Chor")
  })
}
