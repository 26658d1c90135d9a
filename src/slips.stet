// Finds three slips of the pen, each of which would play something other than what was meant: a key
// change just before a `:|`, one just before a jump, and two endings for the same passes.
import ./form { Count }
import ./syntax { KeyMark, Symbol }

pub data Slip { place: Size, message: Text }

pub const lost_at_repeat: Text = "this mark won't change the key of the repeat's next pass: "
  + "write the passes out, as in A A+2, or put the mark after the :|"

pub const lost_at_jump: Text = "this mark won't change the key after the jump goes back: "
  + "write the way back out in full, or put the mark after the jump"

pub const doubled_ending =
  "this ending names the same passes as an earlier one: renumber it, or join the two"

// Follows the symbols that are directly inside one line, repeat or ending.
pub type SlipFinder {
  key_marks: List<KeyMark> = [],      // those since the last section, repeat, ending or jump
  endings: Set<List<Count>> = Set(),  // the passes of each ending since the last section or repeat
}

pub fn SlipFinder.new() -> SlipFinder { SlipFinder {} }

pub fn SlipFinder.move_past(edit self, symbol: Symbol) {
  if symbol is :key(mark) { @key_marks.push(mark) }
  if not symbol.is_silent() { @key_marks.clear() }
  if symbol.always_plays() { @endings = Set() }
}

// An ending is checked as soon as its numbers are read, so its slip comes before any inside it.
pub fn SlipFinder.open_ending(edit self, passes: [Count], place: Size) {
  is_new = @endings.add(Set.of(passes).keys().sorted())
  if not is_new { fail Slip { place, message: doubled_ending } }
}

// The music goes back to `key` from here, so a mark just before that names another would be lost.
pub fn SlipFinder.turn_back(self, key: Int, message: Str) {
  if @key_marks.first_where(mark => mark.key != key) is some(lost) {
    fail Slip { place: lost.place, message }
  }
}
