// A musical form as it's written, and how it unfolds into playing order.
import ./meaning

pub type Count = Int where it >= 1

// What a form is unfolded for. A short line can ask for any number of sections, and the whole order
// is held in memory. The search for a cut takes far more for each section.
pub table Purpose | max_sections: Int {
  play            | 1_000_000
  cut             | 10_000
}

pub data TooLong { purpose: Purpose }

pub fn TooLong.message(self) -> Text {
  "that's more than {@purpose.max_sections.with_commas()} sections to {@purpose.name}"
}

// One playing of a section. `key` is in semitones above the key that the section is written in.
pub data Playing { section: Text, key: Int = 0 }

Playing is Shown {
  fn text(self) -> Text {
    if @key == 0 { @section } else { "{@section}{signed(@key)}" }
  }
}

pub fn signed(key: Int) -> Text {
  if key < 0 { "{key}" } else { "+{key}" }
}

// A sign marks a place for a jump, and does nothing until the band has gone back.
pub table Sign | mark: Str {
  segno        | "segno"
  to_coda      | "to coda"
  fine         | "fine"
}

pub table Origin | mark: Str {
  start          | "D.C."
  segno          | "D.S."
}

pub table Goal | mark: Str {
  onward       | ""
  coda         | " al coda"
  fine         | " al fine"
}

pub data Jump { from: Origin, until: Goal }

pub fn Jump.mark(self) -> Text { "{@from.mark}{@until.mark}" }

pub type Item =
  | section(Playing)
  | repeat(times: Count, body: List<Item>)
  | ending(passes: List<Count>, body: List<Item>)  // played on these passes of the nearest repeat
  | sign(Sign)
  | jump(Jump)  // never inside a repeat

pub table Problem | message: Str {
  no_segno        | "a D.S. needs a (segno) before it"
  no_to_coda      | "each jump al coda needs a (to coda) of its own before it"
  no_fine         | "a jump al fine needs a (fine) before it"
  unused_segno    | "no D.S. goes back to a (segno)"
  unused_to_coda  | "no jump al coda uses a (to coda)"
  unused_fine     | "no jump al fine uses a (fine)"
  hidden_sign     | "a sign is in an earlier ending, which is skipped after a jump"
  empty_return    | "a jump goes back, but has no sections to play there"
  no_coda         | "a jump al coda needs a coda after it"
  after_fine      | "nothing can follow a jump al fine, since the piece has ended"
}

// The playings `order[start..end]`.
pub data Stretch { start: Size, end: Size } where start < end

pub fn Stretch.size(self) -> Size { @end - @start }

pub fn Stretch.overlaps(self, other: Stretch) -> Bool { @start < other.end and other.start < @end }

// Pass `number` of a repeat that's played `times` times. It's `order[start..end]`. The notation
// refuses a pass that plays nothing, so `max_sections` also limits the number of passes.
pub data Pass { start: Size, end: Size, number: Count, times: Count } where start < end

pub fn Pass.stretch(self) -> Stretch { Stretch { start: @start, end: @end } }

// `spare_passes` are those that a cut may drop. A repeat's last pass isn't one, since it leads on
// to what follows, and it's the one that's played again after a jump. They're listed in the order
// that they end, which shorten.stet relies on.
pub data Performance { order: List<Playing> = [], spare_passes: List<Pass> = [] }

pub spec fn Performance.spares(self, pass: Pass) -> Bool { @spare_passes.has(pass) }

fn Performance.extend(edit self, playings: [Playing], purpose: Purpose) {
  if @order.size + playings.size > purpose.max_sections { fail TooLong { purpose } }
  @order.extend(playings)
}

// Adds what the items play on this pass of the repeat that they're in.
fn Performance.play_run(edit self, items: [Item], pass: Count, purpose: Purpose) {
  claim if succeeds { @order == old @order + meaning.run(items, pass) }
  claim if succeeds {
    every found: Pass {
      @spares(found)
        == ((old self).spares(found)
          or meaning.is_spare_in_run(found, items, items.size, pass, old @order.size))
    }
  }

  claim if fails {
    old @order.size + meaning.run(items, pass).size > purpose.max_sections
  }

  claim if old @order.size <= purpose.max_sections { @order.size <= purpose.max_sections }

  for item in items { @play(item, pass, purpose) }
}

fn Performance.play(edit self, item: Item, pass: Count, purpose: Purpose) {
  claim if succeeds { @order == old @order + meaning.heard(item, pass) }
  claim if succeeds {
    every found: Pass {
      @spares(found)
        == ((old self).spares(found) or meaning.is_spare_in(found, item, pass, old @order.size))
    }
  }

  claim if fails {
    old @order.size + meaning.heard(item, pass).size > purpose.max_sections
  }

  claim if old @order.size <= purpose.max_sections { @order.size <= purpose.max_sections }

  match item {
    :section(playing) => @extend([playing], purpose)
    :repeat(times, body) => for done in 0..times {
      invariant @order == old @order + meaning.first_passes(body, done)
      invariant every found: Pass {
        @spares(found)
          == ((old self).spares(found)
            or meaning.is_spare_in_passes(found, body, done, times, old @order.size))
      }

      number: Count = done + 1
      start = @order.size
      proof meaning.passes_add_up(body, number, times)
      @play_run(body, number, purpose)
      if number < times {
        @spare_passes.push(Pass { start, end: @order.size, number, times })
      }
    }
    :ending(passes, body) => if passes.has(pass) { @play_run(body, pass, purpose) }
    :sign(_) | :jump(_) => {}
  }
}

fn has_sign(item: Item) -> Bool {
  match item {
    :sign(_) => true
    :repeat(_, body) | :ending(_, body) => body.any(inner => has_sign(inner))
    :section(_) | :jump(_) => false
  }
}

// The music so far, as the band plays it after going back: each repeat has only its last pass, and
// there are no jumps, so going back can't lead to going back again. The signs are positions in it.
pub type WayBack {
  pub readonly order: List<Playing> = [],
  segno: Size? = none,
  is_segno_waiting: Bool = false,
  to_coda: Size? = none,
  fine: Size? = none,
  met: ProofOnly<List<Item>> = proof_only([]),
}
  claim @order == meaning.sections_in(@met)
  claim if @segno is some(place) { meaning.place_of(:segno, @met) == place }
  claim if @to_coda is some(place) { meaning.place_of(:to_coda, @met) == place }
  claim if @fine is some(place) { meaning.place_of(:fine, @met) == place }

pub fn WayBack.new() -> WayBack { WayBack {} }

// Adds the next written item. `last_pass` is the count of the repeat that it's in.
pub fn WayBack.add(edit self, item: Item, last_pass: Count = 1) {
  claim if succeeds { @met == old @met + meaning.met_again(item, last_pass) }

  match item {
    :section(playing) => {
      @order.push(playing)
      @met = proof_only(@met + [item])
    }
    :repeat(times, body) => for inner in body { @add(inner, times) }
    :ending(passes, body) if passes.has(last_pass) => for inner in body { @add(inner, last_pass) }
    :ending(_, _) => if has_sign(item) { fail Problem.hidden_sign }
    :sign(sign) => @place(sign)
    :jump(_) => {}
  }
}

fn WayBack.place(edit self, sign: Sign) {
  match sign {
    :segno => {
      if @is_segno_waiting { fail Problem.unused_segno }
      @segno = @order.size
      @is_segno_waiting = true
    }
    :to_coda => {
      if @to_coda is not none { fail Problem.unused_to_coda }
      @to_coda = @order.size
    }
    :fine => {
      if @fine is not none { fail Problem.unused_fine }
      @fine = @order.size
    }
  }

  @met = proof_only(@met + [Item.sign(sign)])
}

// Returns what's played between a jump and the music that's written after it. This uses up the
// (to coda) or the (fine), so that no later jump can take it again.
fn WayBack.go_back(edit self, jump: Jump) -> List<Playing> {
  claim if succeeds { result == meaning.played_again(jump, @met) }
  claim @met == old @met

  start = match jump.from {
    :start => 0
    :segno => @segno else fail Problem.no_segno
  }

  end = match jump.until {
    :onward => @order.size
    :coda => @to_coda.take() else fail Problem.no_to_coda
    :fine => @fine.take() else fail Problem.no_fine
  }

  if start >= end { fail Problem.empty_return }
  if jump.from is :segno { @is_segno_waiting = false }
  copy @order[start..end]
}

fn WayBack.expect_signs_used(self) {
  if @is_segno_waiting { fail Problem.unused_segno }
  if @to_coda is not none { fail Problem.unused_to_coda }
  if @fine is not none { fail Problem.unused_fine }
}

pub fn unfold(form: [Item], purpose: Purpose = :play) -> Performance {
  // Every form ends, and the band goes back once for each jump that's written.
  claim terminates
  claim if succeeds {
    WayBack.go_back.calls.size == form.count(item => item is :jump(_))
  }

  // The order is the one that the form means.
  claim if succeeds { result.order == meaning.playing_order(form) }

  // The spare passes are all the whole passes of its repeats but their last, and nothing else.
  claim if succeeds {
    every found: Pass {
      result.spare_passes.has(found) == meaning.is_spare(found, form)
    }
  }

  // It's refused as too long only if it really is.
  spec limit = if purpose is :cut { 10_000 } else { 1_000_000 }
  claim if succeeds { result.order.size <= limit }
  claim if fails TooLong(_) { meaning.playing_order(form).size > limit }

  var performance = Performance {}, way_back = WayBack.new()
  for at, item in form {
    invariant performance.order == meaning.playing_order(form[..at])
    invariant way_back.met == form[..at].flat_map(done => meaning.met_again(done, 1))

    proof meaning.items_add_up(form, at + 1)
    if item is :jump(jump) {
      performance.extend(way_back.go_back(jump), purpose)
      rest = form[at + 1..]
      is_music_over = rest.all(later => later is :sign(_) | :jump(_))
      if jump.until is :coda and is_music_over { fail Problem.no_coda }
      if jump.until is :fine and not rest.is_empty() { fail Problem.after_fine }
    } else {
      performance.play(item, 1, purpose)
      way_back.add(item)
    }
  }

  way_back.expect_signs_used()
  performance
}
