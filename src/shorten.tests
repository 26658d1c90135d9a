import scan
import ./notation

fn fates_without(passes: [Pass], size: Size) -> List<Fate> {
  var fates = List.filled(size, Fate.played)
  for pass in passes {
    for at in pass.start..pass.end { fates[at] = :pass(pass) }
  }

  fates
}

// Drops some of the line's spare passes, which are counted from 1 in the order that they end.
fn without(numbers: [Int], text: Str) -> Text {
  line = notation.read_line(scan.new(text))
  performance = form.unfold(syntax.form_of(line))
  dropped = numbers.map(number => performance.spare_passes[number - 1])
  line_after(line, performance, fates_without(dropped, performance.order.size))
}

test "a shortened repeat shows a count only if it needs one" {
  expect without([1], "|: Jam :|x4") == "|: Jam :|x3"
  expect without([1, 3], "|: Jam :|x4") == "|: Jam :|"
  expect without([1], "|: A [4 B] :|x4") == "|: A [3 B] :|"
  expect without([1], "|: A [4 B] :|x5") == "|: A [3 B] :|x4"
}

test "endings are renumbered where they stand, and one that's no longer played goes" {
  expect without([2], "|: A [1,3 B] [2 C] [4 D] :|") == "|: A [1,2 B] [3 D] :|"
  expect without([2], "|: [4 D] A [3,1 B] [2 C] :|") == "|: [3 D] A [2,1 B] :|"
  expect without([2], "|: A [1 |: B :|] [2 C] [3 C] :|") == "|: A [1 C] [2 C] :|"
}

test "a repeat that's cut to one pass loses its marks, but not one that I wrote that way" {
  expect without([1], "|: Verse [1 Turn] [2 Lift] :|") == "Verse Lift"
  expect without([1], "|: A |: B [1 C] :|x1 [2 |: D [1 E] :|] :|")
    == "A |: B [1 C] :|x1 |: D [1 E] :|"
}

test "signs stay where they were in a shortened repeat, and a coda's repeats are shortened too" {
  line = "|: A (segno) B [1 C] [2 D (to coda)] :| E (D.S. al coda) (coda) |: A :|x3"
  expect without([1, 2], line) == "A (segno) B D (to coda) E (D.S. al coda) (coda) |: A :|"
}

test "a key mark outlives its ending if later music is in its key" {
  expect without([1], "|: A [1 B (key +2)] [2 C] :| D") == "A (key +2) C D"
  expect without([1], "|: A [1 (key +1) B (key +2)] [2 C] [3 D] :|")
    == "|: A (key +2) [1 C] [2 D] :|"
  expect without([2], "|: [1 |: (key +2) B :|] A+0 :| (D.C.) D") == "(key +2) A+0 (D.C.) D"
  expect without([2], "|: A [2 |: B [1 C (key +2)] :|] :| D") == "|: A [2 B (key +2)] :| D"
  expect without([1], "|: A [1 B (key +2)] :| |: (key +5) C (key +2) :|")
    == "A (key +2) |: (key +5) C (key +2) :|"
}

test "a key mark goes with its ending if nothing needs it" {
  expect without([1], "D D |: A [1 (key +2) B (key 0)] [2 C] :|") == "D D A C"
  expect without([1], "|: A [1 (key +2) B] [2 (key 0) C] :|") == "A (key 0) C"
  expect without([1], "D D |: A [1 (key +2) B] :|x3 C+1") == "D D |: A :| C+1"
  expect without([1, 2], "D D |: A [1 (key +2) B] [2 (key 0) C] [3 E] :|") == "D D A E"
}

test "an inner repeat is shortened if it's left the same each time that it's played" {
  line = "C C |: |: A :|x3 B :|x2"
  expect without([1, 4], line) == "C C |: |: A :| B :|x2"
  expect without([1, 5], line) == "C C |: |: A :| B :|x2"
  expect without([3, 4], line) == "C C |: A :| B"
  expect without([1], "C C |: A [1 |: B :|] :|") == "C C |: A [1 B] :|"
}

test "the line is folded if an inner repeat is cut unevenly" {
  expect without([1], "C C |: |: A :| B :|") == "|: C :| |: A [1,3 B] :|x3"
  expect without([1, 5], "|: |: A [1 B] [2 C] :|x3 :|") == "|: A [1 C] [3 B] :|x4"
}

test "the line is folded if the edit would leave a slip that's refused" {
  expect without([1], "|: A [1,2 B] [2 C] [3 D] :|") == "|: A [1 B C] [2 D] :|"
  expect without([1], "|: A [1 B (key +2)] :|x3 C") == "|: A :| C+2"
  expect without([1, 3], "|: |: A [2 B (key +2)] :| :| C") == "|: A B :| C+2"
}
