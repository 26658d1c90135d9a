// Follows a line from the left, and keeps track of the key here and where each jump goes back to.
import ./form { Jump, Origin }
import ./syntax { Symbol }

// A spot in a line has this many key marks to its left, and they leave `key` in force.
pub data Spot { marks: Size = 0, key: Int = 0 }

pub type KeyTracker {
  pub readonly here: Spot = Spot {},
  landings: Map<Origin, Spot> = Map(),  // the first section after the start, and after the segno
  waiting: List<Origin> = [:start],     // those that haven't had a section yet
}

pub fn KeyTracker.new() -> KeyTracker { KeyTracker {} }

// Moves past one symbol. Those inside a repeat or an ending have to be given one by one.
pub fn KeyTracker.move_past(edit self, symbol: Symbol) {
  match symbol {
    :section(_, _) => while @waiting.pop() is some(origin) { @landings[origin] = @here }
    :sign(:segno) => {
      _ = @landings.swap_remove(:segno)
      @waiting.push(:segno)
    }
    :key(mark) => @here = Spot { marks: @here.marks + 1, key: mark.key }
    :repeat(_, _) | :ending(_, _) | :sign(_) | :jump(_) | :coda => {}
  }
}

// Where a jump from here goes back to. It's none if there's no section to go back to.
pub fn KeyTracker.landing(self, jump: Jump) -> Spot? { @landings.get(jump.from) }
