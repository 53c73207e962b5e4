// Editing a street of the player's making: which thing is chosen, and why an edit was refused.
import ./playback
import ./refusals
import ./rules/additions { Kind }
import ./rules/design { Design, FixtureDesign, StallDesign }
import ./rules/edits { Edit, Piece }
import ./workshop

// It's only shown while the street is still as it was.
data Refusal { design: Design, reason: Text }

pub var is_on = false
var fixture: Int? = none
var refusal: Refusal? = none

// This changes whenever another thing is chosen, and not when the chosen one passes its neighbor.
pub var choices = 0

live design = workshop.draft?.design

pub live piece: Piece = if @fixture is some(index) and index < (@design?.fixtures.size else 0) {
  :fixture(index)
} else {
  :stall(workshop.selected)
}

pub live message = if @refusal is some(it) and it.design == @design { copy it.reason } else { "" }

pub fn begin() {
  playback.stop_watching()
  workshop.end_gesture()
  @is_on = true
}

pub fn end() {
  workshop.end_gesture()
  @is_on = false
  @fixture = none
  @refusal = none
}

pub fn choose(piece: Piece) {
  if piece == @piece { return }
  follow(piece)
  @choices += 1
  @refusal = none
}

fn follow(piece: Piece) {
  match piece {
    :stall(index) => {
      workshop.select(index)
      @fixture = none
    }
    :fixture(index) => @fixture = index
  }
}

pub fn refuse(reason: Str) { @refusal = @design.map(it => Refusal { design: it, reason }) }

// A tab that was asleep may have missed another's edits, so every edit starts from this.
fn newest() -> Design? {
  workshop.catch_up()
  if workshop.is_lost { none } else { @design }
}

// It's none if the chosen thing is no longer the one that was showing.
fn newest_with_piece() -> Design? {
  (shown, chosen) = (try @design, @piece)
  now = try newest()
  is_same = chosen == @piece and match chosen {
    :stall(index) => now.stalls[index].color == shown.stalls[index].color
    :fixture(index) => now.fixtures[index] == shown.fixtures[index]
  }

  if is_same { return now }
  refuse("Another tab has just changed this street. Have a look, and try again.")
  none
}

fn apply(change: Edit) {
  @refusal = none
  workshop.revise(change) catch flaw { return refuse(refusals.reason(flaw)) }
  if change is :add_stall(_, _) | :add_fixture(_) | :remove(_) { @choices += 1 }
  if change is :remove(_) { @fixture = none }
  if @design is some(after) and change.piece_in(after) is some(moved) { follow(moved) }
}

pub fn change_street(change: Edit) {
  if newest() is not none { apply(change) }
}

pub fn change_stall(change: fn(edit StallDesign)) {
  (some(now), :stall(index)) = (newest_with_piece(), @piece) else return
  var stall = copy now.stalls[index]
  change(edit stall)
  apply(:set_stall(index, stall))
}

pub fn change_fixture(change: fn(edit FixtureDesign)) {
  (some(now), :fixture(index)) = (newest_with_piece(), @piece) else return
  var changed = copy now.fixtures[index]
  change(edit changed)
  apply(:set_fixture(index, changed))
}

pub fn add(kind: Kind) {
  (some(_), some(draft)) = (newest(), workshop.draft) else return
  apply(kind.somewhere(draft) else return refuse("There’s no room for another {kind.name}."))
}

pub fn remove() {
  if newest_with_piece() is not none { apply(:remove(@piece)) }
}
