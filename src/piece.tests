fn mistake(text: Str) -> Text {
  _ = read(text) catch e { return "{e.line}:{e.column}: {e.message}" }
  "no mistake"
}

test "a piece has sections and a form in any order, with comments and blank lines" {
  piece =
    read("\u{feff}# Pan Night\r\nform: |: A :| B\r\n\r\n  A 8 4 120\r\nB\t2 3 90 essential\r\n")
  expect piece.sections.get("A") == Section { bars: 8, beats: 4, tempo: 120 }
  expect piece.sections.get("B") == Section { bars: 2, beats: 3, tempo: 90, is_essential: true }
  expect piece.form is some(line)
    and syntax.form_of(line) == notation.read_form(scan.new("|: A :| B"))
  expect read("A 1 1 1").form is none
}

test "a mistake is reported with its line and column" {
  expect mistake("A 0 4 120") == "1:3: expected the bars, as a whole number from 1 up"
  expect mistake("A 8 4/4 120") == "1:6: expected the tempo, as a whole number from 1 up"
  expect mistake("\nA 8 4") == "2:6: expected the tempo, as a whole number from 1 up"
  expect mistake("A 8 4 120 esential")
    == "1:11: only the word essential may follow a section's bars, beats and tempo"
  expect mistake("A 8 4 120\nA 4 4 120") == "2:1: A is already listed"
  expect mistake("form: A\nform: B") == "2:1: the piece already has a form"
  expect mistake("# One\nform: A |: B") == "2:9: this repeat isn't closed with :|"
}
