// Stops a cut before it takes over about half a minute or 1 GB.
//
// It estimates both from the work that's asked for, and reads no clock, so the same input always
// gets the same answer. The costs are in nanoseconds and bytes, as measured on a release build. If
// the search changes, check them with slow/runaways.sh.
import ./choice { Need }
import ./piece { Section }
import ./timing

pub type TooManyChoices {}

// The real time can be nearly twice its estimate, once the ways are scattered through memory.
const max_time = 15_000_000_000
const max_bytes = 1_150_000_000

const bytes_per_drop = 48

// Some of the search's ways. They share their earlier drops, so the number of drops in memory is
// at most `new_drops`, which counts each when it's made, and at most `all_drops`, which counts each
// for every way that has it.
pub data Load { ways: Int = 0, new_drops: Int = 0, all_drops: Int = 0 }

pub type Budget {
  time: Int,
  bytes: Int,
  words: Int = 1,       // how many 64-bit words a time takes, which grows with the piece's tempos
  list_bytes: Int = 0,  // for the search's lists of ways, apart from the ways themselves
  load: Load = Load {},
}

pub fn Budget.new(time: Int = max_time, bytes: Int = max_bytes) -> Budget { Budget { time, bytes } }

// A shortcut's time isn't taken from the search, so that it can't get a quick cut refused.
pub fn Budget.for_shortcut(self) -> Budget { Budget { ..self, time: @time / 6 } }

fn Budget.time_per_way(self) -> Int { 130 + 3 * @words }
fn Budget.bytes_per_way(self) -> Int { 48 + 8 * @words }

// Pays for some work, and checks that there's room for the bytes that it's about to need.
fn Budget.spend(edit self, time: Int, bytes: Int = 0) {
  @time -= time
  drops = min(@load.new_drops, @load.all_drops)
  held = @list_bytes + @load.ways * @bytes_per_way() + drops * bytes_per_drop
  if @time < 0 or held + bytes > @bytes { fail TooManyChoices {} }
}

// A cut keeps up to three timelines, each with two times for every playing.
pub fn Budget.lay_out(edit self, playings: Size, sections: Map<Text, Section>) {
  @words = timing.ticks_per_tenth_for(sections).limbs.size
  @bytes -= 3 * 2 * 8 * @words * playings
  @spend(400 * @words * playings)
}

// A search begins with one way, and all that an earlier one held has been freed.
pub fn Budget.begin_search(edit self, owed: [Need]) {
  @list_bytes = bytes_for_list(owed)
  @load = Load { ways: 1 }
}

fn letters_in(owed: [Need]) -> Int {
  owed.sum(need => if need is :section(name) { name.size } else { 0 })
}

fn bytes_for_list(owed: [Need]) -> Int { 160 + 44 * owed.size + letters_in(owed) }

pub fn Budget.hold_list(edit self, owed: [Need]) { @list_bytes += bytes_for_list(owed) }
pub fn Budget.free_list(edit self, owed: [Need]) { @list_bytes -= bytes_for_list(owed) }

pub fn Budget.hold(edit self, load: Load) {
  @load.ways += load.ways
  @load.new_drops += load.new_drops
  @load.all_drops += load.all_drops
}

pub fn Budget.free(edit self, load: Load) {
  @hold(Load { ways: -load.ways, new_drops: -load.new_drops, all_drops: -load.all_drops })
}

// Pays for carrying a list on in some directions, however many ways it has.
pub fn Budget.go_on(edit self, owed: [Need], directions: Int) {
  @spend(directions * (300 + 100 * owed.size + letters_in(owed) * 2 / 3 + 10 * @words))
}

pub fn Budget.make_ways(edit self, count: Size) {
  @spend(count * @time_per_way(), count * (@bytes_per_way() + bytes_per_drop))
}

pub fn Budget.sort_ways(edit self, count: Size) { @spend(count * @time_per_way(), count * 32) }
pub fn Budget.move_ways(edit self, count: Size) { @spend(count * 2) }
