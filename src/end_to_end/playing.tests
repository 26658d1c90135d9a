// `play`, and the table that it prints.
import server/scenarios { run_command }
import ../main { prints, with_tool }
import ./pieces { tune }

test "play prints the order with running bar numbers and times" with scenarios {
  with_tool(() => {
    expect run_command("play tune") == prints("""
      # Section   Bars   Start     End
      Intro        1-4  0:00.0  0:08.0
      Verse       5-12  0:08.0  0:24.0
      Turn       13-14  0:24.0  0:28.0
      Verse      15-22  0:28.0  0:44.0
      Lift       23-24  0:44.0  0:48.0
      Verse+2    25-32  0:48.0  1:04.0
      # 32 bars, 1:04.0
      """)
    expect run_command("play -", input: tune) == run_command("play tune")
    expect run_command("play tune --form '|: Turn :|'").stdout.ends_with("# 4 bars, 0:08.0\n")
  })
}

test "play takes comments, a form before its sections, and marks in either case" with scenarios {
  input = """
    # Pan Night
    form: |: A [1 B] [2 B+2 (Fine)] :| A-1 (d.c. al fine)

    A 8 4 144
    B 3 3 97 essential
    """
  with_tool(() => {
    expect run_command("play -", input: input) == prints("""
      # Section   Bars   Start     End
      A            1-8  0:00.0  0:13.4
      B           9-11  0:13.4  0:19.0
      A          12-19  0:19.0  0:32.3
      B+2        20-22  0:32.3  0:37.9
      A-1        23-30  0:37.9  0:51.2
      A          31-38  0:51.2  1:04.5
      B+2        39-41  1:04.5  1:10.1
      # 41 bars, 1:10.1
      """)
  })
}
