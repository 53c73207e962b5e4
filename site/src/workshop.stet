// The street that's open, and how the player has rigged it.
import ./rules/grip { Grip }
import ./rules/markets { Market }
import ./rules/plan
import ./rules/rig { Dial, Rig }

// A drag has its own draft of the rig, so that one that's interrupted leaves nothing behind.
pub data Drag { stall: Int, grip: Grip, draft: Rig }

pub var market = Market.sani_abacha

// The stall that the sliders belong to.
pub var selected = 0
pub var drag: Drag? = none
var settled = Market.sani_abacha.puzzle().first_rig()

pub live puzzle = @market.puzzle()
pub live rig = @drag?.draft else @settled
pub live drips = plan.drips(@rig)

pub fn open(market: Market) {
  @market = market
  @selected = 0
  settle(@puzzle.first_rig())
}

pub fn select(stall: Int) { @selected = stall }

fn settle(rig: Rig) {
  @settled = rig
  @drag = none
}

pub fn turn(dial: Dial, wanted: Int) {
  if @settled.turned(@selected, dial, wanted) is some(turned) { settle(turned) }
}

pub fn nudge(stall: Int, grip: Grip, right: Int, up: Int) {
  if grip.nudged(@settled, stall, right, up) is some(nudged) { settle(nudged) }
}

pub fn pick_up(stall: Int, grip: Grip) {
  @selected = stall
  @drag = Drag { stall, grip, draft: @settled }
}

// Where the grip won't fit, it waits at the last place that it did.
pub fn drag_by(right: Int, up: Int) {
  held = @drag else return
  setting =
    held.grip.dragged(@settled.settings[held.stall], @settled.street.stalls[held.stall], right, up)
  if @settled.with_setting(held.stall, setting) is some(draft) { @drag = Drag { ..held, draft } }
}

pub fn put_down() {
  if @drag is some(held) { settle(held.draft) }
}

pub fn cancel_drag() { @drag = none }
