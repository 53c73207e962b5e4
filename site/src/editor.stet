// Editing a street of the player's making: making each edit, or saying why it's refused.
import ./choice
import ./refusals
import ./rules/additions { Kind }
import ./rules/design { Design, FixtureDesign, StallDesign }
import ./rules/edits { Edit, Piece }
import ./rules/hold { Hold }
import ./rules/sighting { Sighting }
import ./typing
import ./workshop

// It's only shown while the street and the choice are still as they were.
data Refusal { reason: Text, design: Design, choice_serial: Int }

var refusal: Refusal? = none

// The edit that a drag would make if it ended now. It only counts while the workshop has a preview,
// so whatever ends a gesture there also ends this one.
var proposal: Edit? = none

pub live is_dragging = workshop.preview is not none

// The street as a drag would have it, even if that's refused. Each thing keeps its index.
pub live proposed = if @is_dragging and @proposal is some(change) {
  workshop.draft?.sketch().with_edit(change).design
} else {
  workshop.design
}

// That's the chosen thing, unless a new one is being dragged in.
pub live in_hand = if @is_dragging and @proposed is some(street) {
  @proposal?.piece_in(street) else choice.piece
} else {
  choice.piece
}

pub live message = if @refusal is some(it)
    and it.design == workshop.design
    and it.choice_serial == choice.serial {
  copy it.reason
} else {
  ""
}

pub fn refuse(reason: Str) {
  @refusal = workshop.design.map(it => Refusal { reason, design: it, choice_serial: choice.serial })
}

pub fn clear_refusal() { @refusal = none }

// Every edit starts from this. Typing may be waiting, and a tab that was asleep may have missed
// another's edits.
fn newest() -> Design? {
  typing.finish()
  workshop.catch_up()
  if workshop.is_lost { none } else { workshop.design }
}

// The newest street, and where the thing is in it. It's none unless that's just as it was showing.
fn newest_with(seen: Sighting) -> (Design, Piece)? {
  typing.finish()
  (shown, found) = (try workshop.design, seen.find_in(try workshop.design))
  now = try newest()
  if found is some(piece) and seen.find_in(now) == piece {
    :fixture(index) = piece else return (now, piece)
    if now.fixtures[index] == shown.fixtures[index] { return (now, piece) }
  }

  refuse("Another tab has just changed this street. Have a look, and try again.")
  none
}

fn apply(change: Edit) {
  workshop.end_gesture()
  @refusal = none

  // The chosen thing may only be standing in for one that has gone, and it has to stay chosen.
  choice.choose(choice.piece)
  workshop.revise(change) catch flaw { return refuse(refusals.reason(flaw)) }
  choice.follow_edit(change)
}

pub fn change_street(change: Edit) {
  if newest() is not none { apply(change) }
}

pub fn change_stall(seen: Sighting, change: fn(edit StallDesign)) {
  some((now, :stall(index))) = newest_with(seen) else return
  var stall = copy now.stalls[index]
  change(edit stall)
  apply(:set_stall(index, stall))
}

pub fn change_fixture(seen: Sighting, change: fn(edit FixtureDesign)) {
  some((now, :fixture(index))) = newest_with(seen) else return
  var changed = copy now.fixtures[index]
  change(edit changed)
  apply(:set_fixture(index, changed))
}

pub fn add(kind: Kind) {
  (some(_), some(draft)) = (newest(), workshop.draft) else return
  apply(kind.somewhere(draft) else return refuse("There’s no room for another {kind.name}."))
}

pub fn remove() {
  if choice.sight(choice.piece) is some(seen) and newest_with(seen) is some((_, piece)) {
    apply(:remove(piece))
  }
}

pub fn nudge(hold: Hold, right: Int, up: Int) {
  if not @is_dragging
      and choice.sight(choice.piece) is some(seen)
      and newest_with(seen) is some((now, piece)) {
    apply(hold.moved(now, piece, right, up))
  }
}

// Returns false if the street wasn't as it was shown, since the drag was meant for what showed.
pub fn pick_up() -> Bool {
  shown = copy workshop.design
  workshop.catch_up()
  if workshop.is_lost or workshop.design != shown { return false }
  @proposal = none
  workshop.show_preview(workshop.rig)
  true
}

pub fn drag(hold: Hold, right: Int, up: Int) {
  if workshop.design is some(now) { propose(hold.moved(now, choice.piece, right, up)) }
}

pub fn drag_in(kind: Kind, middle: Int, top: Int) {
  if workshop.design is some(now) { propose(kind.at(now, middle, top)) }
}

// Takes back what the drag has done so far, though it goes on.
pub fn withdraw() {
  if not @is_dragging { return }
  @proposal = none
  @refusal = none
  if workshop.draft is some(draft) { workshop.show_preview(draft.rig) }
}

fn propose(change: Edit) {
  if not @is_dragging or @proposal == change { return }
  draft = workshop.draft else return
  @proposal = change
  @refusal = none
  after = draft.edited(change) catch flaw { return refuse(refusals.reason(flaw)) }
  workshop.show_preview(after.rig)
}

pub fn put_down() {
  workshop.catch_up()
  if not @is_dragging { return }
  workshop.end_gesture()
  if @proposal.take() is some(change) { apply(change) }
}

pub fn cancel_drag() {
  withdraw()
  workshop.end_gesture()
}
