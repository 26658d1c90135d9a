import scan
import ./notation

fn played(line: Str) -> Text {
  unfold(notation.read_form(scan.new(line))).map(playing => "{playing}").join(" ")
}

test "each kind of jump is taken once" {
  expect played("A B (D.C.)") == "A B A B"
  expect played("A (segno) B (D.S.) C") == "A B B C"
  expect played("A (fine) B (D.C. al fine)") == "A B A"
  expect played("A (segno) B (to coda) C (D.S. al coda) D") == "A B C B D"
  expect played("A (Segno) B (To  Coda) C (D.S. al Coda) (Coda) D") == "A B C B D"
}

test "on the way back a repeat has only its last pass, but the coda's repeats are all played" {
  expect played("|: A [1 B] [2 C] :| (D.C.)") == "A B A C A C"
  expect played("|: A (to coda) [1 B] [2 C] :| (D.C. al coda) |: D :|") == "A B A C A D D"
  expect played("|: A (segno) B [1 C] [2 D (fine)] :| E (D.S. al fine)") == "A B C A B D E B D"
}

test "the way back is in the keys that are written there" {
  expect played("(segno) A (to coda) (key +2) B (D.S. al coda) C") == "A B+2 A C+2"
}

test "a jump that has been taken is passed by on a later way back" {
  expect played("A (D.C.) (D.C.) (D.C.)") == "A A A A"
  expect played("(segno) A (to coda) B (D.S. al coda) C (D.S.)") == "A B A C A B C"
  expect played("(segno) A (D.S.) (segno) B (D.S.)") == "A A B B"
  expect played("A (to coda) B (D.C.) (D.C. al coda) C") == "A B A B A C"
}

test "signs and jumps that don't match up are refused" {
  expect played("A (D.S.) (segno) B") fails Problem.no_segno
  expect played("A (to coda) B (D.C. al coda) C (D.C. al coda) D") fails Problem.no_to_coda
  expect played("A (D.C. al fine)") fails Problem.no_fine
  expect played("(segno) A (D.C.)") fails Problem.unused_segno
  expect played("(segno) A (segno) B (D.S.)") fails Problem.unused_segno
  expect played("A (to coda) B (D.C.) C") fails Problem.unused_to_coda
  expect played("A (to coda) B (to coda) (D.C. al coda) C") fails Problem.unused_to_coda
  expect played("A (fine) B (D.C.)") fails Problem.unused_fine
  expect played("|: A [1 B (fine)] [2 C] :| (D.C. al fine)") fails Problem.hidden_sign
  expect played("A (to coda) B (segno) C (D.S. al coda) D") fails Problem.empty_return
  expect played("(D.C.) A") fails Problem.empty_return
  expect played("A (to coda) B (D.C. al coda)") fails Problem.no_coda
  expect played("A (fine) B (D.C. al fine) C") fails Problem.after_fine
}
