// Gives a playing order its running bar numbers and times.
//
// Times are counted in ticks, which are so short that a beat at each of the piece's tempos is a
// whole number of them. So nothing is rounded until it's printed. A few unusual tempos are enough
// to outgrow an Int.
import big { Nat }
import ./form { Count, Pass, Playing }
import ./piece { Section }

const tenths_per_minute = 600

// A time limit, in tenths of a second.
pub type Tenths = Count

pub type UnknownSection { pub name: Text }
pub type TooManyBars {}

pub data Row { playing: Playing, first_bar: Int, last_bar: Int, start: Nat, end: Nat }

pub type Timeline { pub readonly rows: List<Row>, pub readonly ticks_per_tenth: Nat }

fn nat(count: Count) -> Nat { Nat.from_u64(u64(count)) }

fn common_multiple(tempos: [Count]) -> Nat {
  var multiple = nat(1)
  for tempo in tempos {
    division = multiple.div_rem(nat(tempo)) else panic("a tempo is at least 1")
    if not division.remainder.is_zero() { multiple = multiple.mul(nat(tempo)) }
  }

  multiple
}

fn ticks_of(section: Section, ticks_per_tenth: Nat) -> Nat {
  division = ticks_per_tenth.div_rem(nat(section.tempo)) else panic("a tempo is at least 1")
  division.quotient.mul(nat(tenths_per_minute)).mul(nat(section.beats)).mul(nat(section.bars))
}

pub fn lay_out(order: [Playing], sections: Map<Text, Section>) -> Timeline {
  ticks_per_tenth = common_multiple(sections.values().map(section => section.tempo))
  var rows = List<Row>(), bars = 0, start = Nat.zero()
  for playing in order {
    section = sections.get(playing.section) else fail UnknownSection { name: playing.section }
    last_bar = bars.checked_add(section.bars) else fail TooManyBars {}
    end = start.add(ticks_of(section, ticks_per_tenth))
    rows.push(Row { playing, first_bar: bars + 1, last_bar, start, end })
    bars = last_bar
    start = end
  }

  Timeline { rows, ticks_per_tenth }
}

pub fn Timeline.bars(self) -> Int {
  if @rows.last() is some(row) { row.last_bar } else { 0 }
}

pub fn Timeline.length(self) -> Nat {
  if @rows.last() is some(row) { row.end } else { Nat.zero() }
}

pub fn Timeline.length_of(self, pass: Pass) -> Nat {
  @rows[pass.end - 1].end.checked_sub(@rows[pass.start].start) else panic("time runs forward")
}

pub fn Timeline.ticks_in(self, time: Tenths) -> Nat { @ticks_per_tenth.mul(nat(time)) }

// Returns by how many ticks the piece is too long, or none if it fits.
pub fn Timeline.excess_over(self, limit: Tenths) -> Nat? {
  excess = try @length().checked_sub(@ticks_in(limit))
  if excess.is_zero() { none } else { excess }
}

// Reads a time such as 8:00 or 7:45.5.
pub fn read_time(text: Str) -> Tenths? {
  (minutes, rest) = text.cut(':')
  (seconds, fraction) = (try rest).cut('.')
  tenths = fraction else "0"
  if seconds.size != 2 or tenths.size != 1 { return none }

  in_minute = (try seconds.parse_digits(10)) * 10 + try tenths.parse_digits(10)
  if in_minute >= tenths_per_minute { return none }
  whole = try (try minutes.parse_digits(10)).checked_mul(tenths_per_minute)
  Tenths.of(try whole.checked_add(in_minute))
}

// Writes a time as m:ss.t. It's rounded up, so that a piece that's over a limit never looks as if
// it fits.
pub fn Timeline.clock(self, ticks: Nat) -> Text {
  exact = ticks.div_rem(@ticks_per_tenth) else panic("a tenth has at least one tick")
  tenths = if exact.remainder.is_zero() { exact.quotient } else { exact.quotient.add(nat(1)) }
  minutes = tenths.div_rem(nat(tenths_per_minute)) else panic("a minute isn't zero")
  rest = minutes.remainder.to_u64() else panic("a remainder is less than its divisor")
  "{minutes.quotient}:{(rest / 10).zero_pad(2)}.{rest % 10}"
}
