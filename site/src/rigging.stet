// What the rigging's sliders, keys and buttons do.
import ./choice
import ./history
import ./rules/grip { Grip }
import ./rules/markets { Market }
import ./rules/rig { Dial, Rig }
import ./saves
import ./workshop

// A slider that a pointer is holding, and the rig when it took hold.
data Slide { stall: Int, dial: Dial, start: Rig, has_moved: Bool = false }

var slide: Slide? = none

pub fn begin_slide(dial: Dial) {
  start = workshop.newest_rig() else return
  @slide = Slide { stall: choice.stall, dial, start }
}

pub fn end_slide() { @slide = none }

pub fn turn(dial: Dial, wanted: Int) {
  if @slide is some(held) and (held.stall, held.dial) == (choice.stall, dial) {
    slide_to(held, wanted)
  } else if workshop.newest_rig()?.turned(choice.stall, dial, wanted) is some(turned) {
    history.set_rig(turned)
  }
}

// One slide reports many values, and they're all one step to undo. Each is a turn from where the
// slide began, so that the far side of an obstacle is always the same side.
fn slide_to(held: Slide, wanted: Int) {
  turned = held.start.turned(held.stall, held.dial, wanted) else return
  if turned == workshop.rig { return }
  if held.has_moved { history.amend_rig(turned) } else { history.set_rig(turned) }
  @slide = Slide { ..held, has_moved: true }
}

pub fn nudge(stall: Int, grip: Grip, right: Int, up: Int) {
  start = workshop.newest_rig() else return
  if grip.nudged(start, stall, right, up) is some(nudged) { history.set_rig(nudged) }
}

pub fn start_over() {
  if workshop.puzzle is some(puzzle) { history.set_rig(puzzle.first_rig()) }
}

pub fn restore_best_rig() {
  saves.read_again([:best_rigs, :own_streets])
  if workshop.best_rig is some(best) { history.set_rig(best) }
}

// Rigs the chosen stall as it is in the puzzle's answer. Returns false if that won't fit.
pub fn take_hint(market: Market) -> Bool {
  start = workshop.newest_rig() else return false
  hinted = start.with_setting(choice.stall, market.puzzle().answer[choice.stall]) else return false
  history.set_rig(hinted)
  true
}
