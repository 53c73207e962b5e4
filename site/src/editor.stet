// Editing a street of the player's making: making each edit, or saying why it's refused.
import ./choice
import ./refusals
import ./rules/additions { Kind }
import ./rules/design { Design, FixtureDesign, StallDesign }
import ./rules/edits { Edit, Piece }
import ./rules/hold { Hold }
import ./rules/sighting { Sighting }
import ./workshop

// It's only shown while the street and the choice are still as they were.
data Refusal { reason: Text, design: Design, choice_serial: Int }

var refusal: Refusal? = none

// The edit that a drag would make if it ended now. It only counts while the workshop has a preview,
// so whatever ends a gesture there also ends this one.
var proposal: Edit? = none

pub live is_dragging = workshop.preview is not none

// The street as a drag would have it, even if that's refused. Each thing keeps its index.
pub live proposed = if @is_dragging and @proposal is some(change) {
  workshop.draft?.sketch().with_edit(change).design
} else {
  workshop.design
}

// That's the chosen thing, unless a new one is being dragged in.
pub live in_hand = if @is_dragging and @proposed is some(street) {
  @proposal?.piece_in(street) else choice.piece
} else {
  choice.piece
}

pub live message = if @refusal is some(it)
    and it.design == workshop.design
    and it.choice_serial == choice.serial {
  copy it.reason
} else {
  ""
}

pub fn refuse(reason: Str) {
  @refusal = workshop.design.map(it => Refusal { reason, design: it, choice_serial: choice.serial })
}

pub fn clear_refusal() { @refusal = none }

// Catches up with other tabs, and returns the newest street and where the thing is in it. An edit
// is meant for what was showing, so it's refused if that has turned out to be wrong about the
// thing.
pub fn newest_with(seen: Sighting) -> (Design, Piece)? {
  shown = try workshop.design
  newest = (try workshop.newest_draft()).design
  if seen.find_in(shown) is some(piece)
      and seen.find_in(newest) == piece
      and (piece is not :fixture(index) or newest.fixtures[index] == shown.fixtures[index]) {
    return (newest, piece)
  }

  refuse("Another tab has just changed this street. Have a look, and try again.")
  none
}

pub fn apply(change: Edit) {
  workshop.end_gesture()
  @refusal = none

  // The chosen thing may only be standing in for one that has gone, and it has to stay chosen.
  choice.choose(choice.piece)
  workshop.revise(change) catch flaw { return refuse(refusals.reason(flaw)) }
  choice.follow_edit(change)
}

pub fn change_street(change: Edit) {
  if workshop.newest_draft() is not none { apply(change) }
}

pub fn change_stall(seen: Sighting, change: fn(edit StallDesign)) {
  some((design, :stall(index))) = newest_with(seen) else return
  var stall = copy design.stalls[index]
  change(edit stall)
  apply(:set_stall(index, stall))
}

pub fn change_fixture(seen: Sighting, change: fn(edit FixtureDesign)) {
  some((design, :fixture(index))) = newest_with(seen) else return
  var changed = copy design.fixtures[index]
  change(edit changed)
  apply(:set_fixture(index, changed))
}

// Returns false if the street wasn't as it was shown, since the drag was meant for what showed.
pub fn pick_up() -> Bool {
  shown = copy workshop.design
  workshop.catch_up()
  if workshop.is_lost or workshop.design != shown { return false }
  @proposal = none
  workshop.show_preview(workshop.rig)
  true
}

pub fn drag(hold: Hold, right: Int, up: Int) {
  if workshop.design is some(now) { propose(hold.moved(now, choice.piece, right, up)) }
}

pub fn drag_in(kind: Kind, middle: Int, top: Int) {
  if workshop.design is some(now) { propose(kind.at(now, middle, top)) }
}

// Takes back what the drag has done so far, though it goes on.
pub fn withdraw() {
  if not @is_dragging { return }
  @proposal = none
  @refusal = none
  if workshop.draft is some(draft) { workshop.show_preview(draft.rig) }
}

fn propose(change: Edit) {
  if not @is_dragging or @proposal == change { return }
  draft = workshop.draft else return
  @proposal = change
  @refusal = none
  after = draft.edited(change) catch flaw { return refuse(refusals.reason(flaw)) }
  workshop.show_preview(after.rig)
}

pub fn put_down() {
  workshop.catch_up()
  if not @is_dragging { return }
  workshop.end_gesture()
  if @proposal.take() is some(change) { apply(change) }
}

pub fn cancel_drag() {
  withdraw()
  workshop.end_gesture()
}
