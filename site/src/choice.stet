// Which stall, gutter or sign is chosen, for rigging and for editing alike. A thing may pass its
// neighbors, so it's known by what it is and not by its position.
import ./rules/edits { Edit, Piece }
import ./rules/sighting { Sighting }
import ./workshop

data Choice {
  // A stall is known by its color. If it's removed, the one that takes its position stands in.
  color: Int = 0,
  position: Int = 0,
  // The editor can choose a gutter or a sign over the stall. If that goes, the stall is chosen
  // again.
  fixture: Sighting? = none,
  serial: Int = 0,
}

var current = Choice {}

// The stall that the sliders belong to.
pub live stall = workshop.street.stalls.find_where(it => it.color == @current.color)
  else min(@current.position, workshop.street.stalls.size - 1)

// The thing that the editor's fields belong to.
pub live piece: Piece = if @current.fixture is some(seen) and find(seen) is some(found) {
  found
} else {
  :stall(@stall)
}

// This changes when the player chooses another thing, and not when the chosen one passes a
// neighbor.
pub live serial = @current.serial

// The thing at this position, in a form that can be found again after an edit.
pub fn sight(piece: Piece) -> Sighting? { Sighting { design: try workshop.design, piece } }

// Where the thing is now, or none if it has gone.
pub fn find(seen: Sighting) -> Piece? { seen.find_in(try workshop.design) }

pub fn choose(piece: Piece) {
  if piece != @piece { @current.serial += 1 }
  match piece {
    :stall(position) => @current = Choice {
      color: workshop.street.stalls[position].color,
      position,
      serial: @current.serial,
    }
    :fixture(_) => @current.fixture = sight(piece)
  }
}

// Does nothing if the thing has gone.
pub fn choose_seen(seen: Sighting) {
  if find(seen) is some(piece) { choose(piece) }
}

// Lets go of any gutter or sign, which leaves the stall chosen.
pub fn let_go() {
  @current.fixture = none
  @current.serial += 1
}

// What has just been added is chosen, and what has just been removed no longer is.
pub fn follow_edit(change: Edit) {
  if change is :remove(_) { return let_go() }
  if change is :add_stall(_, _) | :add_fixture(_)
      and workshop.design is some(after)
      and change.piece_in(after) is some(added) {
    choose(added)
  }
}

// A gutter or a sign can only be followed through one change at a time.
task keep_fixture_in_sight {
  restart on workshop.design

  @current.fixture = if @piece is :fixture(_) { sight(@piece) } else { none }
}
