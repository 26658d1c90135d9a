// Gives a playing order its running bar numbers and times.
//
// Times are counted in ticks, which are so short that a beat at each of the piece's tempos is a
// whole number of them. So nothing is rounded until it's printed. A few unusual tempos are enough
// to outgrow an Int.
import big { Nat }
import ./form { Count, Playing, Stretch }
import ./piece { Section }

const tenths_per_minute = 600

// A time limit, in tenths of a second.
pub type Tenths = Count

pub type UnknownSection { pub name: Text }
pub type TooManyBars {}

pub data Row { playing: Playing, first_bar: Int, last_bar: Int, start: Nat, end: Nat }

pub type Timeline { pub readonly rows: List<Row>, pub readonly ticks_per_tenth: Nat }

// Whether a tenth of a second with this many ticks leaves no beat with a part of a tick.
pub spec fn is_exact(ticks_per_tenth: Int, sections: Map<Text, Section>) -> Bool {
  ticks_per_tenth > 0 and every _, section in sections { ticks_per_tenth % section.tempo == 0 }
}

spec fn true_ticks(section: Section, ticks_per_tenth: Int) -> Int {
  section.bars * section.beats * 60 * 10 * (ticks_per_tenth / section.tempo)
}

pub spec fn ticks_to_play(
  order: [Playing],
  sections: Map<Text, Section>,
  ticks_per_tenth: Int,
) -> Int {
  order.sum(playing => {
    if sections.get(playing.section) is some(section) {
      true_ticks(section, ticks_per_tenth)
    } else {
      0
    }
  })
}

pub spec fn bars_to_play(order: [Playing], sections: Map<Text, Section>) -> Int {
  order.sum(playing => if sections.get(playing.section) is some(section) {
    section.bars
  } else {
    0
  })
}

fn nat(count: Count) -> Nat { Nat.from_u64(u64(count)) }

fn common_multiple(tempos: [Count]) -> Nat {
  claim result.value() > 0 and every tempo in tempos { result.value() % tempo == 0 }

  var multiple = nat(1)
  for at, tempo in tempos {
    invariant multiple.value() > 0 and every done in tempos[..at] { multiple.value() % done == 0 }

    division = multiple.div_rem(nat(tempo)) else panic("a tempo is at least 1")
    if not division.remainder.is_zero() { multiple = multiple.mul(nat(tempo)) }
  }

  multiple
}

fn ticks_of(section: Section, ticks_per_tenth: Nat) -> Nat {
  claim result.value() == true_ticks(section, ticks_per_tenth.value())

  division = ticks_per_tenth.div_rem(nat(section.tempo)) else panic("a tempo is at least 1")
  division.quotient.mul(nat(tenths_per_minute)).mul(nat(section.beats)).mul(nat(section.bars))
}

spec fn is_row_for(
  row: Row,
  order: [Playing],
  at: Int,
  sections: Map<Text, Section>,
  ticks_per_tenth: Int,
) -> Bool {
  0 <= at < order.size
    and row.playing == order[at]
    and row.first_bar == bars_to_play(order[..at], sections) + 1
    and row.last_bar == bars_to_play(order[..at + 1], sections)
    and row.start.value() == ticks_to_play(order[..at], sections, ticks_per_tenth)
    and row.end.value() == ticks_to_play(order[..at + 1], sections, ticks_per_tenth)
}

// Each row begins right after all that's played before it, and lasts as long as its section.
pub spec fn Timeline.is_for(self, order: [Playing], sections: Map<Text, Section>) -> Bool {
  is_exact(@ticks_per_tenth.value(), sections)
    and (every playing in order { sections.has(playing.section) })
    and @rows.size == order.size
    and every at, row in @rows {
      is_row_for(row, order, at, sections, @ticks_per_tenth.value())
    }
}

// Whether the piece lists every section in the order, and its bars can be numbered.
pub spec fn can_lay_out(order: [Playing], sections: Map<Text, Section>) -> Bool {
  (every playing in order { sections.has(playing.section) })
    and bars_to_play(order, sections) <= Int.max_value()
}

pub fn ticks_per_tenth_for(sections: Map<Text, Section>) -> Nat {
  common_multiple(sections.values().map(section => section.tempo))
}

pub fn lay_out(order: [Playing], sections: Map<Text, Section>) -> Timeline {
  claim if succeeds { result.is_for(order, sections) }

  // Any two orders of a piece are timed in the same ticks.
  claim if succeeds { result.ticks_per_tenth == ticks_per_tenth_for(sections) }

  // The totals are those of the whole order.
  claim if succeeds {
    result.bars() == bars_to_play(order, sections)
      and result.length().value() == ticks_to_play(order, sections, result.ticks_per_tenth.value())
  }

  claim fails == not can_lay_out(order, sections)

  ticks_per_tenth = ticks_per_tenth_for(sections)
  var rows = List<Row>(), bars = 0, start = Nat.zero()
  for at, playing in order {
    invariant bars == bars_to_play(order[..at], sections)
    invariant start.value() == ticks_to_play(order[..at], sections, ticks_per_tenth.value())
    invariant rows.size == at and every done, row in rows {
      is_row_for(row, order, done, sections, ticks_per_tenth.value())
    }

    section = sections.get(playing.section) else fail UnknownSection { name: playing.section }
    last_bar = bars.checked_add(section.bars) else fail TooManyBars {}
    end = start.add(ticks_of(section, ticks_per_tenth))
    rows.push(Row { playing, first_bar: bars + 1, last_bar, start, end })
    bars = last_bar
    start = end
  }

  Timeline { rows, ticks_per_tenth }
}

pub fn Timeline.bars(self) -> Int {
  if @rows.last() is some(row) { row.last_bar } else { 0 }
}

// Finds the row that has one of the piece's bars.
pub fn Timeline.row_with(self, bar: Int) -> Size {
  @rows.partition_point(row => row.last_bar < bar)
}

pub fn Timeline.length(self) -> Nat {
  if @rows.last() is some(row) { row.end } else { Nat.zero() }
}

pub spec fn Timeline.span(self, stretch: Stretch) -> Int {
  if stretch.end > @rows.size { return 0 }
  max(@rows[stretch.end - 1].end.value() - @rows[stretch.start].start.value(), 0)
}

pub spec fn Timeline.saved_by(self, stretches: [Stretch]) -> Int {
  claim result >= 0

  stretches.sum(stretch => @span(stretch))
}

pub fn Timeline.length_of(self, stretch: Stretch) -> Nat {
  claim stretch.end <= @rows.size and result.value() == @span(stretch)

  @rows[stretch.end - 1].end.checked_sub(@rows[stretch.start].start) else panic("time runs forward")
}

pub fn Timeline.length_from(self, row: Size) -> Nat {
  @length().checked_sub(@rows[row].start) else panic("time runs forward")
}

pub fn Timeline.ticks_in(self, time: Tenths) -> Nat { @ticks_per_tenth.mul(nat(time)) }

// Returns by how many ticks the piece is too long, or none if it fits.
pub fn Timeline.excess_over(self, limit: Tenths) -> Nat? {
  excess = try @length().checked_sub(@ticks_in(limit))
  if excess.is_zero() { none } else { excess }
}

// How many tenths under the limit the printed time is without these stretches, for a piece that's
// `excess` ticks over it. Returns none if it's still over.
pub fn Timeline.tenths_under(self, dropped: [Stretch], excess: Nat) -> Nat? {
  claim (result is not none) == (@saved_by(dropped) >= excess.value())

  var saved = Nat.zero()
  for at, stretch in dropped {
    invariant saved.value() == @saved_by(dropped[..at])

    saved = saved.add(@length_of(stretch))
  }

  under = try saved.checked_sub(excess)
  tenths = under.div_rem(@ticks_per_tenth) else panic("a tenth has at least one tick")
  tenths.quotient
}

spec fn is_digit(byte: u8) -> Bool { '0' <= byte <= '9' }

// The seconds that m:ss stands for.
spec fn seconds_in(text: [u8]) -> Int? {
  if text.size < 4 { return none }
  minutes = text[..text.size - 3]
  (colon, tens, ones) = (text[text.size - 3], text[text.size - 2], text[text.size - 1])
  if not every byte in minutes { is_digit(byte) } { return none }
  if colon != ':' or not ('0' <= tens <= '5') or not is_digit(ones) { return none }
  value_of_digits(minutes, 10) * 60 + (tens - '0') * 10 + (ones - '0')
}

// The tenths of a second that m:ss or m:ss.t stands for.
spec fn tenths_in(text: [u8]) -> Int? {
  if seconds_in(text) is some(seconds) { return seconds * 10 }
  if text.size < 2 { return none }
  (point, tenth) = (text[text.size - 2], text[text.size - 1])
  if point != '.' or not is_digit(tenth) { return none }
  whole = try seconds_in(text[..text.size - 2])
  whole * 10 + (tenth - '0')
}

// Reads a time such as 8:00 or 7:45.5.
pub fn read_time(text: Str) -> Tenths? {
  // A limit is read as just the time that's written, and any above zero that fits in an Int is
  // read.
  claim if result is some(limit) { tenths_in(text) == limit }
  claim if tenths_in(text) is some(time) and 0 < time <= Int.max_value() { result is not none }

  (minutes, rest) = text.cut(':')
  (seconds, fraction) = (try rest).cut('.')
  tenths = fraction else "0"
  if seconds.size != 2 or tenths.size != 1 { return none }

  in_minute = (try seconds.parse_digits(10)) * 10 + try tenths.parse_digits(10)
  if in_minute >= tenths_per_minute { return none }
  whole = try (try minutes.parse_digits(10)).checked_mul(tenths_per_minute)
  Tenths.of(try whole.checked_add(in_minute))
}

// Writes a time as m:ss.t. It's rounded up, so that a piece that's over a limit never looks as if
// it fits.
pub fn Timeline.clock(self, ticks: Nat) -> Text {
  // What's printed is never less than the exact time, and is less than a tenth of a second more.
  claim tenths_in(result) is some(shown)
    and (shown - 1) * @ticks_per_tenth.value() < ticks.value() <= shown * @ticks_per_tenth.value()

  // So a time looks as if it meets a limit just when it does.
  claim every limit: Tenths {
    tenths_in(result) is some(shown)
      and (shown <= limit) == (ticks.value() <= limit * @ticks_per_tenth.value())
  }

  exact = ticks.div_rem(@ticks_per_tenth) else panic("a tenth has at least one tick")
  time_text(if exact.remainder.is_zero() { exact.quotient } else { exact.quotient.add(nat(1)) })
}

fn time_text(tenths: Nat) -> Text {
  claim tenths_in(result) == tenths.value()

  minutes = tenths.div_rem(nat(tenths_per_minute)) else panic("a minute isn't zero")
  rest = minutes.remainder.to_u64() else panic("a remainder is less than its divisor")
  proof decimal_back(minutes.quotient.value())
  "{minutes.quotient.decimal()}:{(rest / 10).zero_pad(2)}.{rest % 10}"
}
