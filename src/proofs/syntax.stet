// What an edit has to leave of a line, for the claims in shorten.stet and stranded.stet.
part of syntax

// A line's jumps, signs and (coda) marks, in written order.
spec fn directions(symbols: [Symbol]) -> [Symbol] {
  symbols.flat_map(symbol => match symbol {
    :sign(_) | :jump(_) | :coda => [symbol]
    :repeat(_, body) | :ending(_, body) => directions(body)
    :section(_, _) | :key(_) => []
  })
}

// How many times a line has the repeat that was written at this place.
spec fn copies(symbols: [Symbol], place: Int) -> Int {
  claim result >= 0

  symbols.sum(symbol => match symbol {
    :repeat(repeat, body) => copies(body, place) + if repeat.place == place { 1 } else { 0 }
    :ending(_, body) => copies(body, place)
    else => 0
  })
}

// Whether `edited` has just the line's jumps and signs, in order, and no repeat of its own.
pub spec fn keeps_road_map(edited: [Symbol], line: [Symbol]) -> Bool {
  directions(edited) == directions(line)
    and every place: Int { copies(edited, place) <= copies(line, place) }
}
