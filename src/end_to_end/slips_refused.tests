// The three slips that are refused in a line, and the lines like them that are fine.
import server/scenarios { run_command }
import ../main { prints, refuses, with_tool }
import ./pieces { abcd }

// Both commands have to refuse the line, as the piece's form and as --form.
fn expect_mistake(line: Str, column: Int, message: Str) {
  for command in ["play -", "cut - --limit 8:00"] {
    expect run_command(command, input: abcd(line, essential: "B"))
      == refuses("-:5:{"form: ".size + column}: {message}")
    expect run_command("{command} --form '{line}'", input: abcd("A B", essential: "B"))
      == refuses("--form:1:{column}: {message}")
  }
}

test "a key change at the end of a repeat is refused, with what to write instead" with scenarios {
  message = "this mark won't change the key of the repeat's next pass: "
    + "write the passes out, as in A A+2, or put the mark after the :|"
  with_tool(() => expect_mistake("|: A (key +2) :| B", 6, message))
}

test "a key mark may restore a repeat's key, or close an ending" with scenarios {
  line = "(key +2) |: A (key +5) B (key +2) :| |: A [1 B] [2 C (key +4)] :| A"
  with_tool(() => {
    expect run_command("play -", input: abcd(line)) == prints("""
      # Section   Bars   Start     End
      A+2          1-1  0:00.0  0:02.0
      B+5          2-3  0:02.0  0:06.0
      A+2          4-4  0:06.0  0:08.0
      B+5          5-6  0:08.0  0:12.0
      A+2          7-7  0:12.0  0:14.0
      B+2          8-9  0:14.0  0:18.0
      A+2        10-10  0:18.0  0:20.0
      C+2        11-14  0:20.0  0:28.0
      A+4        15-15  0:28.0  0:30.0
      # 15 bars, 0:30.0
      """)
  })
}

test "a key change just before a jump is refused, with what to write instead" with scenarios {
  message = "this mark won't change the key after the jump goes back: "
    + "write the way back out in full, or put the mark after the jump"
  with_tool(() => {
    expect_mistake("A (fine) B (key +2) (D.C. al fine)", 12, message)
    expect_mistake("A (segno) B (to coda) C (key +2) (D.S. al coda) A", 25, message)
  })
}

test "a key mark before a jump may name the key that it goes back to" with scenarios {
  line = "(key +2) A (segno) B (to coda) (key +5) C (key +2) (D.S. al coda) (key +4) D"
  with_tool(() => {
    expect run_command("play -", input: abcd(line)) == prints("""
      # Section   Bars   Start     End
      A+2          1-1  0:00.0  0:02.0
      B+2          2-3  0:02.0  0:06.0
      C+5          4-7  0:06.0  0:14.0
      B+2          8-9  0:14.0  0:18.0
      D+4        10-17  0:18.0  0:34.0
      # 17 bars, 0:34.0
      """)
  })
}

test "an ending for the same passes as an earlier one beside it is refused" with scenarios {
  message = "this ending names the same passes as an earlier one: renumber it, or join the two"
  with_tool(() => {
    expect_mistake("|: A [1 B] [1 C] :|", 12, message)
    expect_mistake("|: A [1,3 B] [2 C] [3,1 C] :|", 20, message)
  })
}

test "endings may share some passes, or all of them across a section" with scenarios {
  with_tool(() => {
    expect run_command("play -", input: abcd("|: [1 C] A [1,2 B] [1 C] :|")) == prints("""
      # Section   Bars   Start     End
      C            1-4  0:00.0  0:08.0
      A            5-5  0:08.0  0:10.0
      B            6-7  0:10.0  0:14.0
      C           8-11  0:14.0  0:22.0
      A          12-12  0:22.0  0:24.0
      B          13-14  0:24.0  0:28.0
      # 14 bars, 0:28.0
      """)
  })
}
