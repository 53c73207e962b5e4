// Things are numbered from left to right, so a Piece only names a thing in one version of a street.
import ./design { Design }
import ./edits { Piece }

// A thing, and the street as it was when the thing was seen there.
pub data Sighting { design: Design, piece: Piece }

// Where the thing is in another version of the street, or none if it has gone. A stall is known by
// its color. A gutter or a sign is known if it's as it was, or is the only one that has changed.
pub fn Sighting.find_in(self, now: Design) -> Piece? {
  // A stall is found for as long as it's there, and nothing else is ever taken for it.
  claim if @piece is :stall(index) {
    match result {
      some(:stall(at)) => now.stalls[at].color == @design.stalls[index].color
      some(:fixture(_)) => false
      none => every stall in now.stalls { stall.color != @design.stalls[index].color }
    }
  }

  // A gutter or a sign is never confused with another that was there with it.
  claim if @piece is :fixture(index) {
    match result {
      some(:fixture(at)) =>
        now.fixtures[at] == @design.fixtures[index] or not @design.fixtures.has(now.fixtures[at])
      some(:stall(_)) => false
      none => not now.fixtures.has(@design.fixtures[index])
    }
  }

  match @piece {
    :stall(index) =>
      Piece.stall(try now.stalls.find_where(it => it.color == @design.stalls[index].color))
    :fixture(index) => {
      if now.fixtures.find(@design.fixtures[index]) is some(at) { return Piece.fixture(at) }
      if @design.fixtures.count(it => not now.fixtures.has(it)) != 1 { return none }
      if now.fixtures.size != @design.fixtures.size { return none }
      Piece.fixture(try now.fixtures.find_where(it => not @design.fixtures.has(it)))
    }
  }
}
