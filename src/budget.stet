// Stops a cut before it takes over about half a minute or 1 GB.
//
// It estimates both from the work that's asked for, and reads no clock, so the same input always
// gets the same answer. The costs were measured on a release build. A change to any of them changes
// which cuts are refused, so check that, and any change to the search, with slow/runaways.sh.
//
// In the search, a *way* is a partial cut, and a *list* has the ways to one place that owe the same
// needs. A *word* is 64 bits of a time, which has more of them the more tempos a piece has. A
// *letter* is one byte of the name of a section that's owed.
import ./choice { Need }
import ./piece { Section }
import ./timing

pub type TooManyChoices {}

// The real time can be nearly twice its estimate, once the ways are scattered through memory.
const max_time = 15_000_000_000  // All times here are in nanoseconds.
const max_bytes = 1_150_000_000

// A shortcut may take one part in this many of the time that's left.
const shortcut_parts = 6

// Timing the piece, for each playing. A cut holds the timelines of the uncut order, of what the
// arranger's drops leave and of the answer.
const time_per_timed_word = 400
const timelines = 3
const times_per_playing = 2  // its start and its end

// Making or sorting a way, and moving it along its list.
const time_per_way = 130
const time_per_way_word = 3
const time_per_move = 2

// Carrying a list on in one direction, by playing a section or by dropping a stretch.
const time_per_direction = 300
const time_per_direction_word = 10
const time_per_need = 100
const time_per_three_letters = 2

// What the search holds.
const bytes_per_word = 8
const bytes_per_way = 48         // apart from its words and its drops
const bytes_per_sorted_way = 32  // only while it's being sorted
const bytes_per_drop = 48
const bytes_per_list = 160  // apart from its ways and its needs
const bytes_per_need = 44   // apart from its letters

// Some of the search's ways. They share their earlier drops, so the number of drops in memory is
// at most `new_drops`, which counts each when it's made, and at most `all_drops`, which counts each
// for every way that has it.
pub data Load { ways: Int = 0, new_drops: Int = 0, all_drops: Int = 0 }

pub type Budget {
  time: Int,            // what's left to spend
  bytes: Int,           // the most that a search may hold at once
  words: Int,           // in each of the piece's times
  list_bytes: Int = 0,  // for the search's lists, apart from their ways
  load: Load = Load {},
}

// Pays for timing an order of this size, and leaves the rest for its search.
pub fn Budget.new(playings: Size, sections: Map<Text, Section>) -> Budget {
  words = timing.ticks_per_tenth_for(sections).limbs.size
  timeline_bytes = timelines * times_per_playing * bytes_per_word * words * playings
  var budget = Budget { time: max_time, bytes: max_bytes - timeline_bytes, words }
  budget.spend(time_per_timed_word * words * playings)
  budget
}

// A shortcut's time isn't taken from the search, so that it can't get a quick cut refused.
pub fn Budget.for_shortcut(self) -> Budget { Budget { ..self, time: @time / shortcut_parts } }

fn Budget.way_time(self) -> Int { time_per_way + time_per_way_word * @words }
fn Budget.way_bytes(self) -> Int { bytes_per_way + bytes_per_word * @words }

// Pays for some work, and checks that there's room for the bytes that it's about to need.
fn Budget.spend(edit self, time: Int, bytes: Int = 0) {
  @time -= time
  drops = min(@load.new_drops, @load.all_drops)
  held = @list_bytes + @load.ways * @way_bytes() + drops * bytes_per_drop
  if @time < 0 or held + bytes > @bytes { fail TooManyChoices {} }
}

// A search begins with one way, and all that an earlier one held has been freed.
pub fn Budget.begin_search(edit self, owed: [Need]) {
  @list_bytes = bytes_for_list(owed)
  @load = Load { ways: 1 }
}

fn letters_in(owed: [Need]) -> Int {
  owed.sum(need => if need is :section(name) { name.size } else { 0 })
}

fn bytes_for_list(owed: [Need]) -> Int {
  bytes_per_list + bytes_per_need * owed.size + letters_in(owed)
}

pub fn Budget.hold_list(edit self, owed: [Need]) { @list_bytes += bytes_for_list(owed) }
pub fn Budget.free_list(edit self, owed: [Need]) { @list_bytes -= bytes_for_list(owed) }

pub fn Budget.hold(edit self, load: Load) {
  @load.ways += load.ways
  @load.new_drops += load.new_drops
  @load.all_drops += load.all_drops
}

pub fn Budget.free(edit self, load: Load) {
  @hold(Load { ways: -load.ways, new_drops: -load.new_drops, all_drops: -load.all_drops })
}

// Pays for carrying a list on in some directions, however many ways it has.
pub fn Budget.go_on(edit self, owed: [Need], directions: Int) {
  for_needs = time_per_need * owed.size + time_per_three_letters * letters_in(owed) / 3
  @spend(directions * (time_per_direction + time_per_direction_word * @words + for_needs))
}

// Each new way has a new drop.
pub fn Budget.make_ways(edit self, count: Size) {
  @spend(count * @way_time(), count * (@way_bytes() + bytes_per_drop))
}

pub fn Budget.sort_ways(edit self, count: Size) {
  @spend(count * @way_time(), count * bytes_per_sorted_way)
}

pub fn Budget.move_ways(edit self, count: Size) { @spend(count * time_per_move) }
