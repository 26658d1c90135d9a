// The pieces that the end-to-end tests share.
import server/scenarios { CommandResult, run_command }

// The simulated machine has this one in a file called `tune`.
pub const tune = """
  Intro  4 4 120 essential
  Verse  8 4 120
  Turn   2 4 120
  Lift   2 3 90
  form: Intro |: Verse [1 Turn] [2 Lift] :| Verse+2
  """

// This is the sample in examples/, which README.md uses.
pub const panorama = """
  Intro   16 4 112 essential
  Verse   32 4 120 essential
  Turn     4 4 120
  Lift     4 4 120
  Chorus  16 4 120 essential
  Minor   24 4 116 essential
  Jam      8 4 126
  Break    2 3 126
  Tail    12 4 132 essential
  form: Intro |: Verse [1 Turn] [2 Lift] :| (segno) |: Chorus :| Chorus+2 (to coda) |: Minor :| |: Jam :|x4 Break (D.S. al coda) Tail
  """

pub fn cut_panorama(options: Str) -> CommandResult {
  run_command("cut - {options}", input: panorama)
}

// A, B, C and D last 2, 4, 8 and 16 seconds, and the form is on the fifth line.
pub fn abcd(line: Str, essential: Str = "") -> Text {
  var text = ""
  for (name, bars) in [("A", 1), ("B", 2), ("C", 4), ("D", 8)] {
    text.add("{name} {bars} 4 120{if name == essential { " essential" } else { "" }}\n")
  }

  text + "form: {line}\n"
}

pub fn cut_abcd(line: Str, options: Str, essential: Str = "") -> CommandResult {
  run_command("cut - {options}", input: abcd(line, essential))
}
