// Edits the arranger's own line, for a cut that comes down to playing its repeats fewer times.
import ./fold
import ./form { Count, Pass, Performance }
import ./plan { Fate }
import ./stranded
import ./syntax { KeyMark, Repeat, Symbol, keeps_road_map }

// The passes that are still played, in order, for each repeat that's still played at all.
type KeptPasses = Map<Repeat, List<Count>>

// Follows the band backwards through a line, and so meets the last of `spare_passes` first.
type Tally { spare_passes: List<Pass>, fates: [Fate], kept: KeptPasses = Map() }

fn Tally.next_pass_goes(edit self) -> Bool {
  pass = @spare_passes.pop() else panic("the spare passes are those of another line")
  @fates[pass.start] == :pass(pass)
}

// An inner repeat may be met many times, and ends up with what it kept when it was first heard.
fn Tally.follow(edit self, symbols: [Symbol], pass: Count, is_heard: Bool) {
  for symbol in reverse symbols {
    if symbol is :ending(passes, body) and passes.has(pass) {
      @follow(body, pass, is_heard)
    } else if symbol is :repeat(repeat, body) {
      var kept = List<Count>()
      for number in reverse 1..repeat.times + 1 {
        goes = number < repeat.times and @next_pass_goes()
        if not goes { kept.push(number) }
        @follow(body, number, is_heard and not goes)
      }

      if is_heard { @kept[repeat] = kept.reversed() }
    }
  }
}

fn kept_passes(line: [Symbol], performance: Performance, fates: [Fate]) -> KeptPasses {
  var tally = Tally { spare_passes: performance.spare_passes, fates }
  tally.follow(line, 1, true)
  tally.kept
}

// `passes` are those that are left of the repeat that the symbols are in. Every key mark stays
// for now, and those from endings that go are added to `stranded_marks`.
fn shortened(
  symbols: [Symbol],
  passes: [Count],
  kept: KeptPasses,
  edit stranded_marks: Set<KeyMark>,
) -> List<Symbol> {
  claim keeps_road_map(result, symbols)

  symbols.flat_map(symbol => match symbol {
    :repeat(repeat, body) => shortened_repeat(repeat, body, kept, edit stranded_marks)
    :ending(own, body) => {
      renumbered = own.filter_map(pass => passes.find(pass).map(at => Count(at + 1)))
      if renumbered.is_empty() {
        without_music(body, edit stranded_marks)
      } else {
        [:ending(renumbered, shortened(body, passes, kept, edit stranded_marks))]
      }
    }
    else => [symbol]
  })
}

fn shortened_repeat(
  repeat: Repeat,
  body: [Symbol],
  kept: KeptPasses,
  edit stranded_marks: Set<KeyMark>,
) -> List<Symbol> {
  claim keeps_road_map(result, [:repeat(repeat, body)])

  times: Count = kept[repeat].size
  new_body = shortened(body, kept[repeat], kept, edit stranded_marks)
  if times == repeat.times { return [:repeat(repeat, new_body)] }
  if times == 1 { return without_brackets(new_body) }

  has_last_ending = new_body.any(symbol => symbol is :ending(own, _) and own.has(times))
  [:repeat(Repeat { ..repeat, times, shows_count: times > 2 and not has_last_ending }, new_body)]
}

fn without_brackets(symbols: [Symbol]) -> List<Symbol> {
  claim keeps_road_map(result, symbols)

  var bare = List<Symbol>()
  for at, symbol in symbols {
    invariant keeps_road_map(bare, symbols[..at])

    if symbol is :ending(_, body) { bare.extend(body) } else { bare.push(symbol) }
  }

  bare
}

// What's left of an ending that's no longer played. A key mark in it holds beyond its bracket.
fn without_music(symbols: [Symbol], edit stranded_marks: Set<KeyMark>) -> List<Symbol> {
  claim keeps_road_map(result, symbols)

  symbols.flat_map(symbol => match symbol {
    :section(_, _) => []
    :repeat(_, body) | :ending(_, body) => without_music(body, edit stranded_marks)
    :key(mark) => {
      stranded_marks.add(mark)
      [symbol]
    }
    :sign(_) | :jump(_) | :coda => [symbol]
  })
}

fn edited_line(line: [Symbol], performance: Performance, fates: [Fate]) -> List<Symbol> {
  claim keeps_road_map(result, line)

  var stranded_marks = Set<KeyMark>()
  draft = shortened(line, [1], kept_passes(line, performance, fates), edit stranded_marks)
  stranded.without_needless_marks(draft, stranded_marks)
}

pub data NewLine { text: Text, is_folded: Bool }

// The line for what a cut leaves of `performance`, which is what `line` unfolds to.
pub fn line_after(line: [Symbol], performance: Performance, fates: [Fate]) -> NewLine {
  // Edited or folded, it unfolds to exactly the sections that are left, in the same keys.
  claim fold.unfolds_to(result.text, plan.heard(performance.order, fates))

  // It says truly which it is.
  claim result.is_folded == (fold.line_for.calls.size > 0)

  // An edited line has every jump and sign that was written, and no repeat that wasn't.
  claim result.is_folded or any printed: List<Symbol> {
    result.text == syntax.text_of(printed) and keeps_road_map(printed, line)
  }

  order = plan.carry_out(performance.order, fates)
  if fates.all(fate => fate is :played | :pass(_)) {
    edited = syntax.text_of(edited_line(line, performance, fates))

    // It doesn't if an inner repeat was cut unevenly, or the edit left a slip that's refused.
    if fold.unfolds_to(edited, order) { return NewLine { text: edited, is_folded: false } }
  }

  NewLine { text: fold.line_for(order), is_folded: true }
}
