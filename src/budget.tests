// A budget that has just this much left for its search, in a piece whose times are one word each.
pub fn budget_of(time: Int = max_time, bytes: Int = max_bytes) -> Budget {
  Budget { time, bytes, words: 1 }
}

test "a new budget has already paid for timing the piece" {
  sections = piece.read("A 1 4 120").sections
  expect Budget(1000, sections) == budget_of(max_time - 400_000, max_bytes - 48_000)
  expect Budget(25_000_000, sections) fails TooManyChoices(_)
}
