// Dragging in the editor: moving or resizing a thing, bringing a new one in, or taking one out to
// Remove. Nothing is saved until the pointer lets go.
import page
import ./choice
import ./editor
import ./editor_actions
import ./picture/frame
import ./press { Press }
import ./refusals
import ./rules/additions { Kind }
import ./rules/edits { Edit }
import ./rules/hold { Hold }
import ./rules/rig { Rig }
import ./rules/sighting { Sighting }
import ./rules/solid { column_cm }
import ./typing
import ./workshop

// Until the pointer has gone this far, a press may be a click.
const click_pixels = 3.0

pub type Carried = part(Sighting, Hold) | addition(Kind)

// What letting go now would ask for.
type Proposal = nothing | change(Edit) | removal

data Drag {
  press: Press,
  carried: Carried,
  is_on: Bool = true,
  has_moved: Bool = false,
  proposal: Proposal = :nothing,
  // The rig for the last proposal that fit. Without one, the picture shows the street as it stands.
  preview: Rig? = none,
}

// It's kept once it has ended, since the click that follows has to know if it moved.
var latest: Drag? = none

pub live is_on = @latest?.is_on == true
pub live has_moved = @latest?.has_moved == true
pub live preview = @latest?.preview

live proposal = @latest?.proposal else :nothing
pub live is_about_to_remove = @proposal == :removal

// The street as the drag would have it, even if that's refused. Each thing keeps its index.
pub live design = if @proposal is :change(change) {
  workshop.draft?.sketch().with_edit(change).design
} else {
  workshop.design
}

// Which thing in that street is in hand. It's the chosen one, unless a new one is being dragged in.
pub live piece = if @proposal is :change(change) and @design is some(design) {
  change.piece_in(design) else choice.piece
} else {
  choice.piece
}

pub fn pick_up(event: PointerEvent, carried: Carried) {
  if @is_on { return }
  press = Press.of(event) else return
  @latest = if is_as_shown() { Drag { press, carried } } else { none }
}

// Catches up with other tabs. A drag is meant for what was showing, and for no other street.
fn is_as_shown() -> Bool {
  shown = copy workshop.design
  workshop.newest_draft()?.design == shown
}

pub fn follow(event: PointerEvent) {
  Drag { press, carried, .. } = @latest else return
  if not @is_on or not press.owns(event) { return }
  (right, up) = press.shift(event)
  if not @has_moved and max(right.abs(), up.abs()) < click_pixels { return }
  if edit @latest is some(drag) { drag.has_moved = true }
  if carried is :addition(_) and not is_over(event, "#stage") { return withdraw() }

  // Typing counts before the drag does. Like any edit it ends the drag, which then starts again.
  typing.finish()
  if not @is_on {
    if not is_as_shown() { return }
    @latest = Drag { press, carried, has_moved: true }
  }

  picture = page.rect("#stage .street") else return
  street = workshop.design else return
  match carried {
    :part(seen, hold) => {
      choice.choose_seen(seen)
      if hold == :whole and is_over(event, "#remove") { return withdraw(instead: :removal) }
      propose(
        hold.moved(street, choice.piece, steps(right, picture.width), steps(up, picture.width))
      )
    }
    :addition(kind) => {
      middle = steps(event.client_x - picture.x, picture.width)
      from_top = steps(event.client_y - picture.y, picture.width) * column_cm
      propose(kind.at(street, middle, -frame.top(workshop.street) - from_top))
    }
  }
}

fn steps(pixels: F64, picture_pixels: F64) -> Int {
  frame.from_pixels(pixels, picture_pixels, unit_cm: column_cm)
}

fn is_over(event: PointerEvent, selector: Str) -> Bool {
  box = page.rect(selector) else return false
  box.x <= event.client_x <= box.x + box.width and box.y <= event.client_y <= box.y + box.height
}

fn propose(change: Edit) {
  if @proposal == Proposal.change(change) { return }
  draft = workshop.draft else return
  editor.clear_refusal()
  if edit @latest is some(drag) { drag.proposal = :change(change) }
  after = draft.edited(change) catch flaw { return editor.refuse(refusals.reason(flaw)) }
  if edit @latest is some(drag) { drag.preview = after.rig }
}

// Takes back what the drag has done so far, though it goes on.
fn withdraw(instead: Proposal = :nothing) {
  editor.clear_refusal()
  @latest = @latest.map(it => Drag { ..it, proposal: instead, preview: none })
}

// If a thing was dragged, this returns the handle of the chosen thing that should have the focus.
pub fn put_down(event: PointerEvent) -> Hold? {
  drag = copy try @latest
  if not drag.press.owns(event) { return none }

  // If another tab has changed the street, this ends the drag, and may choose another thing.
  dragged = try choice.sight(choice.piece)
  workshop.catch_up()
  if @is_on and drag.proposal is :change(change) { editor.apply(change) }
  end()
  if drag.proposal == :removal and choice.find(dragged) is not none { editor_actions.remove() }

  :part(_, hold) = drag.carried else return none
  if drag.has_moved { hold } else { none }
}

pub fn lose_pointer(event: PointerEvent) {
  if @latest?.press.owns(event) == true { cancel() }
}

pub fn cancel() {
  if @is_on { editor.clear_refusal() }
  end()
}

pub fn end() {
  @latest = @latest.map(it => Drag { ..it, is_on: false, proposal: :nothing, preview: none })
}
