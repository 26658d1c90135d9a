// What a written form means. None of this runs: `form.unfold` is proved to agree with it.
import ./form { Item, Jump, Pass, Playing, Sign }

// What an item plays on this pass of the repeat that it's in.
pub spec fn heard(item: Item, pass: Int) -> [Playing] {
  match item {
    :section(playing) => [playing]
    :repeat(times, body) => first_passes(body, times)
    :ending(passes, body) => if any own in passes { own == pass } { run(body, pass) } else { [] }
    :sign(_) | :jump(_) => []
  }
}

pub spec fn run(items: [Item], pass: Int) -> [Playing] { items.flat_map(item => heard(item, pass)) }

// What a repeat has played after `count` passes.
pub spec fn first_passes(body: [Item], count: Int) -> [Playing] {
  if count <= 0 { [] } else { first_passes(body, count - 1) + run(body, count) }
}

// The sections and signs that the band meets after a jump, when a repeat has only its last pass.
pub spec fn met_again(item: Item, last_pass: Int) -> [Item] {
  match item {
    :section(_) | :sign(_) => [item]
    :repeat(times, body) => body.flat_map(inner => met_again(inner, times))
    :ending(passes, body) => if any own in passes { own == last_pass } {
      body.flat_map(inner => met_again(inner, last_pass))
    } else {
      []
    }
    :jump(_) => []
  }
}

pub spec fn sections_in(met: [Item]) -> [Playing] {
  met.flat_map(item => if item is :section(playing) { [playing] } else { [] })
}

// How many sections come before the latest such sign.
pub spec fn place_of(sign: Sign, met: [Item]) -> Int? {
  claim if result is some(place) { 0 <= place <= sections_in(met).size }

  last = try met.last()
  earlier = met[..met.size - 1]
  if last == :sign(sign) { sections_in(earlier).size } else { place_of(sign, earlier) }
}

// What a jump plays of the items that are written before it.
pub spec fn played_again(jump: Jump, met: [Item]) -> [Playing] {
  again = sections_in(met)
  start = match jump.from {
    :start => 0
    :segno => place_of(:segno, met) else 0
  }

  end = match jump.until {
    :onward => again.size
    :coda => place_of(:to_coda, met) else 0
    :fine => place_of(:fine, met) else 0
  }

  if start < end { again[start..end] } else { [] }
}

// Each item is played in turn, and each jump just once, where it's written.
pub spec fn playing_order(form: [Item]) -> [Playing] {
  last = form.last() else return []
  earlier = form[..form.size - 1]
  playing_order(earlier)
    + if last is :jump(jump) {
      played_again(jump, earlier.flat_map(item => met_again(item, 1)))
    } else {
      heard(last, 1)
    }
}

// Whether `found` is all of one pass of a repeat in this form, and not that repeat's last.
pub spec fn is_spare(found: Pass, form: [Item]) -> Bool {
  last = form.last() else return false
  earlier = form[..form.size - 1]
  is_spare(found, earlier) or is_spare_in(found, last, 1, playing_order(earlier).size)
}

// In these three, `start` sections have been played before.
pub spec fn is_spare_in(found: Pass, item: Item, pass: Int, start: Int) -> Bool {
  match item {
    :repeat(times, body) => is_spare_in_passes(found, body, times, times, start)
    :ending(passes, body) =>
      (any own in passes { own == pass }) and is_spare_in_run(found, body, body.size, pass, start)
    :section(_) | :sign(_) | :jump(_) => false
  }
}

// This looks at the first `count` items.
pub spec fn is_spare_in_run(found: Pass, items: [Item], count: Int, pass: Int, start: Int) -> Bool {
  if not (0 < count <= items.size) { return false }
  is_spare_in_run(found, items, count - 1, pass, start)
    or is_spare_in(found, items[count - 1], pass, start + run(items[..count - 1], pass).size)
}

// This looks at the first `count` passes.
pub spec fn is_spare_in_passes(
  found: Pass,
  body: [Item],
  count: Int,
  times: Int,
  start: Int,
) -> Bool {
  if count <= 0 { return false }
  from = start + first_passes(body, count - 1).size
  is_this_pass = found.number == count
    and found.times == times
    and found.start == from
    and found.end == from + run(body, count).size

  (is_this_pass and count < times)
    or is_spare_in_run(found, body, body.size, count, from)
    or is_spare_in_passes(found, body, count - 1, times, start)
}

pub proof fn passes_add_up(body: [Item], done: Int, times: Int) {
  require done <= times
  claim first_passes(body, done).size <= first_passes(body, times).size
}

pub proof fn items_add_up(form: [Item], done: Int) {
  require 0 <= done <= form.size
  claim playing_order(form[..done]).size <= playing_order(form).size
}
