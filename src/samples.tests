// Random forms for the tests, as the words of their lines.
import random { Rng }

pub const names: List<Text> = ["A", "B", "C", "D", "E"]

fn section(edit rng: Rng) -> Text {
  names[rng.below(names.size)] + if rng.below(5) == 0 { "+2" } else { "" }
}

// One to three sections or repeats.
fn music(edit rng: Rng, depth: Int) -> List<Text> {
  var words = List<Text>()
  for _ in 0..=rng.below(3) {
    if depth == 0 or rng.below(2) == 0 {
      words.push(section(edit rng))
      continue
    }

    times = 2 + rng.below(2)
    words += ["|:"] + music(edit rng, depth - 1)
    for pass in 1..=times {
      if rng.below(2) == 0 { words += ["[{pass}"] + music(edit rng, 0) + ["]"] }
    }

    words.push(":|x{times}")
  }

  words
}

// A valid form, whose repeats are nested no deeper than `depth`. Most have a jump.
pub fn form_words(edit rng: Rng, depth: Int) -> List<Text> {
  var words = music(edit rng, depth)
  from = if rng.below(2) == 0 { "D.C." } else { "D.S." }
  if from == "D.S." { words += ["(segno)"] + music(edit rng, depth) }
  more = music(edit rng, depth)
  match rng.below(4) {
    0 => words + ["({from})"] + more
    1 => words + ["(fine)"] + more + ["({from} al fine)"]
    2 => words + ["(to coda)"] + more + ["({from} al coda)"] + music(edit rng, depth)
    else => words.filter(word => word != "(segno)") + more
  }
}
