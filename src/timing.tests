import ./form
import ./syntax

fn timeline_of(text: Str) -> Timeline {
  tune = piece.read(text)
  line = tune.form else panic("the test has no form")
  lay_out(form.unfold(syntax.form_of(line)).order, tune.sections)
}

fn length_of(text: Str) -> Text {
  timeline = timeline_of(text)
  timeline.clock(timeline.length())
}

test "bars and times run on through changes of meter and tempo" {
  timeline = timeline_of("A 8 4 120\nB 4 3 90\nform: A B+2 A")
  expect timeline.rows.map(row => "{row.first_bar}-{row.last_bar} {timeline.clock(row.start)}")
    == ["1-8 0:00.0", "9-12 0:16.0", "13-20 0:24.0"]
  expect timeline.bars() == 20
}

test "times are rounded up, but only when they're printed" {
  expect length_of("A 8 4 144\nform: A") == "0:13.4"
  expect length_of("A 8 4 144\nform: |: A :|x36") == "8:00.0"
  expect length_of("A 1199 1 1200\nform: A") == "1:00.0"
}

test "many different tempos are still timed exactly" {
  var text = "", line = "form:"
  for tempo in 100..160 {
    text.add("S{tempo} {tempo} 1 {tempo}\n")
    line.add(" S{tempo}")
  }

  expect length_of(text + line) == "60:00.0"
}

test "a time is minutes and seconds, with an optional tenth" {
  expect read_time("8:00") == 4800 and read_time("0:07.5") == 75 and read_time("90:59") == 54590
  expect read_time(
    each("", "8", "8:0", "8:60", ":30", "-1:00", "1:00.", "1:00.25", "1:00:00", "0:00")
  ) is none
  expect read_time("99999999999999999:00") is none
}

test "each limit up to eleven minutes is printed as it was typed, and a tick more looks over it" {
  timeline = timeline_of("A 1 1 97\nform: A")
  for limit in 1..6600 {
    typed = "{limit / 600}:{limit / 100 % 6}{limit / 10 % 10}.{limit % 10}"
    expect read_time(typed) == limit
    expect timeline.clock(timeline.ticks_in(limit)) == typed
    expect read_time(timeline.clock(timeline.ticks_in(limit).add(nat(1)))) == limit + 1
  }
}

test "an unknown section, or more bars than can be numbered, is refused" {
  expect timeline_of("A 1 1 1\nform: A B") fails UnknownSection { name: "B" }
  expect timeline_of("A 9223372036854775807 1 1\nform: A A") fails TooManyBars {}
}
