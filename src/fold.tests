import random
import ./player
import ./samples
import ./unfolding { order_of }

fn folded(line: Str) -> Text { line_for(order_of(line)) }

test "repeats and endings are found" {
  expect folded("A") == "A"
  expect folded("Intro A B A B Tag") == "Intro |: A B :| Tag"
  expect folded("A A A A") == "|: A :|x4"
  expect folded("A A B A A B") == "|: |: A :| B :|"
  expect folded("A B A C D") == "|: A [1 B] [2 C] :| D"
  expect folded("A B A B A C") == "|: A [1,2 B] [3 C] :|x3"
  expect folded("A B C A B D A B C") == "|: A B [1,3 C] [2 D] :|x3"
  expect folded("A B C D A") == "A B C D A"
}

test "a jump is found, with its signs inside a repeat if they have to be" {
  line = each(
    "|: A B :| |: C D :| |: E F :| (D.C.) G",
    "A B (fine) C D E F (D.C. al fine)",
    "A (segno) B C (to coda) D E F G (D.S. al coda) |: H :|",
    "A (segno) |: B [1 C] [2 D] :| |: E F :| G (D.S.) H",
    "|: A (segno) B C D (to coda) E :| F G H I J (D.S. al coda) K",
  )

  expect folded(line) == line
}

test "a section in another key isn't a repeat" {
  expect folded("A A+2") == "A A+2"
  expect folded("A B A B A+2 B+2 A+2 B+2 C+2") == "|: A B :| (key +2) |: A B :| C"
}

test "the check refuses a line with another section, key or length, or one that's damaged" {
  order = order_of("A A B+2")
  expect unfolds_to("|: A :| B+2", order)
  expect not unfolds_to(
    each("|: A :| C+2", "|: A :| B", "A B+2", "|: A B+2", "A A B+2 (fine)"),
    order,
  )
}

test "every short order folds and comes back" {
  sections = [
    Playing { section: "A" },
    Playing { section: "A", key: -1 },
    Playing { section: "x2" },
  ]
  for size in 1..=7 {
    for code in 0..3.pow(size) {
      order = List.filled_by(size, place => sections[code / 3.pow(place) % 3])
      expect order_of(line_for(order)) == order
    }
  }
}

test "an edited order folds and comes back" (seed: u64) {
  var rng = random.new(seed)
  var order = order_of(samples.form_words(edit rng, 2).join(" "))
  for _ in 0..rng.below(3) { order.swap(rng.below(order.size), rng.below(order.size)) }
  expect order_of(line_for(order)) == order
}

// `line_for` checks its line with the program's own reader, so these tests give it to the model.
fn expect_player_follows(order: [Playing]) {
  spaced = line_for(order).replace("]", " ]")
  var words = List<Text>()
  for word in spaced.words() {
    if words.last() is some(mark) and mark.starts_with("(") and not mark.ends_with(")") {
      words[words.size - 1] += " {word}"
    } else {
      words.push(word)
    }
  }

  expect player.sight_read(words) is some(reading) and reading.order == order
}

// Tries each way to go on, with one of the `used` sections or with a new one.
fn fold_every_pattern(edit order: List<Playing>, used: Int, more: Int) {
  expect_player_follows(order)
  if more == 0 { return }
  for next in 0..=used {
    order.push(Playing { section: "S{next / 2}", key: next % 2 })
    fold_every_pattern(edit order, max(used, next + 1), more - 1)
    _ = order.pop()
  }
}

test "every pattern of up to eight sections gets a line that a player can follow" {
  var order: List<Playing> = [Playing { section: "S0" }]
  fold_every_pattern(edit order, 1, 7)
}

test "a player can follow the line after stretches are copied, deleted or transposed" (seed: u64) {
  var rng = random.new(seed)
  var order = order_of(samples.form_words(edit rng, 1).join(" "))
  for _ in 0..4 {
    expect_player_follows(order)
    start = rng.below(order.size)
    end = start + rng.below(order.size - start)
    match rng.below(3) {
      0 => order += copy order[start..end]
      1 => order.remove_range(start, end)
      else => for edit playing in order[start..end] { playing.key += 2 }
    }
  }
}

test "a player can follow a return to any stretch of the music, wherever its signs have to go" {
  music = "A |: B C [1 D] [2 E |: F G :| H] :| |: I+2 J+2 [1,3 K+2 L] [2 M] :| N"
  once = order_of(music)
  way_back = order_of("{music} (D.C.)")[once.size..]
  for start in 0..way_back.size {
    for end in start + 1..=way_back.size {
      expect_player_follows(once + way_back[start..end])
      expect_player_follows(once + way_back[start..end] + order_of("|: Z :|"))
    }
  }
}

test "names that look like marks, and the furthest keys, fold and come back" {
  name = each("x", "x3", "key", "coda", "form", "essential", "É'_1")
  key = each(0, Int.min_value(), Int.max_value())
  odd = Playing { section: name, key }
  order =
    order_of("A A {odd} B {odd} {odd} C {odd} D {odd} E{form.signed(key)} F{form.signed(key)}")
  expect order_of(line_for(order)) == order
}

test "an order that's about as long as a window gets a line that a player can follow" {
  set_time_limit(120s)
  var rng = random.new(1), order = List<Playing>()
  while order.size <= window { order += order_of(samples.form_words(edit rng, 2).join(" ")) }
  expect_player_follows(order[..window])
  expect_player_follows(order[..window + 1])
}

test "a long order is folded a window at a time" {
  expect folded("|: A B C D E :|x120") == "|: A B C D E :|x100 |: A B C D E :|x20"
}
