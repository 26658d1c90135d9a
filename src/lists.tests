import ./piece

// The playings have bars 1-2, 3-6, 7-8, 9-10 and 11-11.
fn uncut() -> Timeline {
  tune = piece.read("A 2 4 120\nB 4 4 120\nC 1 4 120\nUnused 1 4 120")
  timing.lay_out(order.read("A B A+2 A-1 C+2"), tune.sections)
}

fn found(option: Option, lists: [Text]) -> Text {
  find_all(option, lists, uncut()).keys().map(each => "{each.start}..{each.end}").join(" ")
}

fn expect_mistake(option: Option, list: Str, item: Str, reason: Str) {
  said = found(option, [list]) catch Mistake(e) { e.message }
  expect said == "--{option.name} \"{item}\": {reason}"
}

test "a name stands for each of its playings, in any key unless one is given" {
  option = each(Option.all)
  expect found(option, ["A"]) == "0..1 2..3 3..4"
  expect found(option, ["A+0"]) == "0..1"
  expect found(option, ["A+2"]) == "2..3"
  expect found(option, ["A-1"]) == "3..4"
}

test "commas separate items, and a second list adds to the first" {
  expect found(each(Option.all), ["3-8,C", "1-11,11-11"]) == "1..3 4..5 0..5"
}

test "any bars may be kept, and they stand for each section that they touch" {
  expect found(:keep, ["4-5,2-3,6-6,8-11"]) == "1..2 0..2 2..5"
}

test "an empty or malformed item is quoted" {
  item = each("", "3", "3-", "-3", "1-2-6", "+1-2", "1-B", "A+", "A+2x", "A+2+2", "A B", " A", "A ")
  reason = "expected bars such as 5-12, or a name such as Jam or Chorus+2"
  for option in Option.all {
    for list in ["{item}", "B,{item}", "{item},B"] { expect_mistake(option, list, item, reason) }
  }
}

test "bars have to run forwards, inside the piece" {
  option = each(Option.all)
  expect_mistake(option, "3-2", "3-2", "these bars run backwards")
  for bars in ["0-2", "11-12", "12-12", "1-99999999999999999999"] {
    expect_mistake(option, bars, bars, "that's outside the piece, which has bars 1-11")
  }
}

test "a name has to be played, in its key if it has one" {
  option = each(Option.all)
  for name in ["Unused", "Z", "a"] {
    expect_mistake(option, name, name, "the form never plays {name}")
  }

  expect_mistake(option, "C+0", "C+0", "the form never plays C in that key")
}

test "any other bars have to be whole sections" {
  for option in Option.all.filter(other => other is not :keep) {
    expect_mistake(option, "4-8", "4-8", "that splits B, which has bars 3-6")
    expect_mistake(option, "3-7", "3-7", "that splits A+2, which has bars 7-8")
  }
}

test "no bar is both kept and dropped" {
  expect read(["C,8-8"], ["B", "A"], [], uncut()) fails Mistake {
    message: `--keep "8-8" and --drop "A" share a bar`,
  }

  expect read(["2-2,7-7"], ["B"], [], uncut()).drop == [Stretch { start: 1, end: 2 }]
}
