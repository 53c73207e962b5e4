// Editing a street of the player's making: making each edit, or saying why it's refused.
import ./choice
import ./history
import ./refusals
import ./rules/design { Design, FixtureDesign, StallDesign }
import ./rules/edits { Edit, Piece }
import ./rules/sighting { Sighting }
import ./workshop

// It's only shown while the street and the choice are still as they were.
data Refusal { reason: Text, design: Design, choice_serial: Int }

var refusal: Refusal? = none

pub live message = if @refusal is some(it)
    and it.design == workshop.design
    and it.choice_serial == choice.serial {
  copy it.reason
} else {
  ""
}

pub fn refuse(reason: Str) {
  @refusal = workshop.design.map(it => Refusal { reason, design: it, choice_serial: choice.serial })
}

pub fn clear_refusal() { @refusal = none }

// Catches up with other tabs, and returns the newest street and where the thing is in it. An edit
// is meant for what was showing, so it's refused if that has turned out to be wrong about the
// thing.
pub fn newest_with(seen: Sighting) -> (Design, Piece)? {
  shown = try workshop.design
  newest = (try workshop.newest_draft()).design
  if seen.find_in(shown) is some(piece)
      and seen.find_in(newest) == piece
      and (piece is not :fixture(index) or newest.fixtures[index] == shown.fixtures[index]) {
    return (newest, piece)
  }

  refuse("Another tab has just changed this street. Have a look, and try again.")
  none
}

pub fn apply(change: Edit) {
  @refusal = none

  // The chosen thing may only be standing in for one that has gone, and it has to stay chosen.
  choice.choose(choice.piece)
  history.edit_street(change) catch flaw { return refuse(refusals.reason(flaw)) }
  choice.follow_edit(change)
}

pub fn change_street(change: Edit) {
  if workshop.newest_draft() is not none { apply(change) }
}

pub fn change_stall(seen: Sighting, change: fn(edit StallDesign)) {
  some((design, :stall(index))) = newest_with(seen) else return
  var stall = copy design.stalls[index]
  change(edit stall)
  apply(:set_stall(index, stall))
}

pub fn change_fixture(seen: Sighting, change: fn(edit FixtureDesign)) {
  some((design, :fixture(index))) = newest_with(seen) else return
  var changed = copy design.fixtures[index]
  change(edit changed)
  apply(:set_fixture(index, changed))
}
