import ./slips { doubled_ending, lost_at_jump, lost_at_repeat }
import ./unfolding { played }

// The column and the message of the line's mistake.
fn mistake(line: Str) -> Text {
  _ = read_form(scan.new(line)) catch e { return "{e.column}: {e.message}" }
  "no mistake"
}

test "repeats are played twice unless they have a count, and may be nested" {
  expect played("Intro |: A B :| Tag") == "Intro A B A B Tag"
  expect played("|:A:|x3 |: B :|x1") == "A A A B"
  expect played("|: |: A :| B :|") == "A A B A A B"
  expect played("Café A' jam_2") == "Café A' jam_2"
}

test "an ending is played on its own passes" {
  expect played("|: A [1 B] [2 C] :|") == "A B A C"
  expect played("|: A [1,3 B] [2 C] [4 D] :|") == "A B A C A B A D"
  expect played("|: A [1 B] :|x3") == "A B A A"
  expect played("|: A [2 Fill] B :|") == "A B A Fill B"
  expect played("|: [2 B] [1 A] :|") == "A B"
  expect played("|: A [1 |: B [2 C] :|] [2 D] :|") == "A B B C A D"
}

test "two endings may name the same passes only if a section stands between them" {
  expect played("|: [1 A] B [1 C] :|") == "A B C B"
  expect played("|: [1 A] |: B :| [1 C] :|") == "A B B C B B"
  expect played("|: A [1 |: B [1 C] :|] :|") == "A B C B A"
  expect mistake("|: [1 A] [1 B] :|") == "10: {doubled_ending}"
  expect mistake("|: A [1,1 B] [1 C] :|") == "14: {doubled_ending}"
  expect mistake("|: A [2 B] (segno) (key +2) [2 C] :| (D.S.)") == "29: {doubled_ending}"
}

test "a key mark holds for all that's written to its right, and a suffix overrides it" {
  expect played("A A+2 A-3 A") == "A A+2 A-3 A"
  expect played("A (key +2) B C+5 D+0 E (key -1) F (key 0) G") == "A B+2 C+5 D E+2 F-1 G"
  expect played("|: A (key +2) B :| C") == "A B+2 A B+2 C+2"
}

test "a repeat may end with a key mark only if that restores the key of its start" {
  expect played("|: A (key +2) B (key 0) :| C") == "A B+2 A B+2 C"
  expect played("|: A (key +2) [2 B] :| C") == "A A B+2 C+2"
  expect played("|: A (key +2) |: B (key +2) :| :|x1") == "A B+2 B+2"
  expect mistake("(key +2) |: A (key 0) :|") == "15: {lost_at_repeat}"
  expect mistake("|: (key +2) A (key +2) :|") == "15: {lost_at_repeat}"
  expect mistake("|: A (key +2) (key 0) :|") == "6: {lost_at_repeat}"
  expect mistake("|: A (key +2) (fine) :| B (D.C. al fine)") == "6: {lost_at_repeat}"
}

test "a key mark may come just before a jump only if it names the key that the jump goes to" {
  expect played("A (key +2) B (key 0) (D.C.) C") == "A B+2 A B+2 C"
  expect played("A (segno) (key +2) B (key +2) (D.S.) (D.C.)") == "A B+2 B+2 A B+2"
  expect played("|: (key +2) A :| (key +2) (D.C.)") == "A+2 A+2 A+2"
  expect played("A (D.C.) (key +2) B") == "A A B+2"
  expect played("|: A [2 B (key +2)] :| (D.C.) C") == "A A B A B C+2"
  expect mistake("A (key +2) (key 0) (D.C.)") == "3: {lost_at_jump}"
  expect mistake("A (key 0) (key +2) (D.C.)") == "11: {lost_at_jump}"
  expect mistake("A (key +2) (fine) (D.C. al fine)") == "3: {lost_at_jump}"
  expect mistake("A (D.C.) (key +2) (D.C.)") == "10: {lost_at_jump}"
  expect mistake("(segno) A (D.S.) (segno) (key +2) B (key 0) (D.S.)") == "37: {lost_at_jump}"
  expect mistake("A+2 B (key +2) (D.C.)") == "7: {lost_at_jump}"
}

test "a mistake is reported with its column" {
  expect mistake("") == "1: the form has no sections"
  expect mistake("A |: B") == "3: this repeat isn't closed with :|"
  expect mistake("|: A [1 B :|") == "6: this ending isn't closed with ]"
  expect mistake("A :|") == "3: this :| closes nothing"
  expect mistake("A [1 B]") == "3: an ending goes inside a repeat, as in |: A [1 B] [2 C] :|"
  expect mistake("|: A [B] :|") == "7: expected the ending's pass, as a whole number from 1 up"
  expect mistake("|: A [1] :|") == "6: this ending has no sections"
  expect mistake("|: A [3 B] :|x2") == "1: this repeat is played x2, but has an ending 3"
  expect mistake("|: [1 A] :|") == "1: this repeat has a pass with no sections"
  expect mistake("|: A :|x0") == "9: expected a count, as a whole number from 1 up"
  expect mistake("|: A :|x99999999999999999999") == "9: that number is too large"
  expect mistake("A+") == "2: expected a number of semitones, such as +2 or -3"
  expect mistake("A+2B") == "4: expected a space after the key shift"
  expect mistake("A +2") == "3: expected a section's name, which begins with a letter"
  expect mistake("(key G) A") == "1: expected a key in semitones, such as (key +2) or (key 0)"
  expect mistake("A (segno") == "3: this mark isn't closed with )"
  expect mistake("A (DS)") == "3: expected a mark such as (segno), (to coda) or (D.S. al coda)"
  expect mistake("A (coda) B") == "3: (coda) goes right after a jump al coda"
  expect mistake("|: A (D.C.) :|") == "6: a jump can't be inside a repeat"
  expect mistake("|:".repeat(600)).ends_with("the repeats are nested too deeply")
}

test "of two mistakes, the one that's met first is reported" {
  expect mistake("|: A [1 B] [1 (oops)] :|") == "12: {doubled_ending}"
  expect mistake("|: A (key +2) :|x0") == "6: {lost_at_repeat}"
  expect mistake("|: A (key +2) (D.C.) :|") == "15: a jump can't be inside a repeat"
  expect mistake("|: A (key +2) ]") == "1: this repeat isn't closed with :|"
}
