// Dragging a roll, a tip or a bucket. Nothing is saved until the pointer lets go.
import ./choice
import ./history
import ./picture/frame
import ./press { Press }
import ./rules/grip { Grip }
import ./rules/rig { Rig }
import ./workshop

// `preview` is the rig that letting go now would leave.
pub data Drag { press: Press, stall: Int, grip: Grip, preview: Rig }

pub var current: Drag? = none

pub fn pick_up(event: PointerEvent, stall: Int, grip: Grip) {
  if @current is not none { return }
  press = Press.of(event) else return
  start = workshop.newest_rig() else return
  choice.choose(:stall(stall))
  @current = Drag { press, stall, grip, preview: start }
}

// The event's element has to be as wide as the picture. Where the grip won't fit, it waits at the
// last place that it did.
pub fn follow(event: PointerEvent) {
  drag = @current else return
  if not drag.press.owns(event) { return }
  (right, up) = drag.press.shift(event)
  setting = drag.grip.dragged(
    workshop.rig.settings[drag.stall],
    workshop.street.stalls[drag.stall],
    frame.from_pixels(right, event.width),
    frame.from_pixels(up, event.width),
  )
  if workshop.rig.with_setting(drag.stall, setting) is some(preview) {
    @current = Drag { ..drag, preview }
  }
}

pub fn put_down(event: PointerEvent) {
  if @current is some(drag) and drag.press.owns(event) { history.set_rig(drag.preview) }
}

pub fn lose_pointer(event: PointerEvent) {
  if @current?.press.owns(event) == true { end() }
}

pub fn end() { @current = none }
