// The street that's open, and how the player has rigged it.
import storage
import extra/undo
import ./records
import ./rules/grip { Grip }
import ./rules/markets { Market }
import ./rules/plan
import ./rules/rig { Dial, Rig, Setting }
import ./rules/saved { read_settings }

// A drag has its own draft of the rig, so that one that's interrupted leaves nothing behind.
pub data Drag { stall: Int, grip: Grip, draft: Rig }

// A slider that a pointer is holding, and the rig when it took hold.
data Slide { stall: Int, dial: Dial, start: Rig, has_moved: Bool = false }

// The page opens at the first street that has never been kept dry.
pub var market = Market.all.first_where(it => records.stars(it) == 0) else Market.all[0]

// The stall that the sliders belong to.
pub var selected = 0
pub var drag: Drag? = none
pub var history = undo.History<Rig>.new()
var slide: Slide? = none

// Each street's settings are saved under its name.
live saved = storage.slot(
  "rigs",
  Map<Text, List<Setting>>(),
  from_text: read_settings,
  on.outside_change: forget_history(),
)

// Saved settings that don't fit the street are passed over.
live settled =
  Rig.of(@puzzle.street, @saved.value.get(@market.name) else []) else @puzzle.first_rig()

pub live puzzle = @market.puzzle()
pub live rig = @drag?.draft else @settled
pub live drips = plan.drips(@rig)
pub live best_rig = records.best_rig(@market)

pub fn open(market: Market) {
  @market = market
  @selected = 0
  forget_history()
}

fn forget_history() {
  @history.clear()
  end_gesture()
}

pub fn end_gesture() {
  @drag = none
  @slide = none
}

pub fn select(stall: Int) { @selected = stall }

// A tab that was asleep may have missed another's saves, so every change starts from this.
fn newest() -> Rig {
  @saved.read_again()
  @settled
}

fn save(rig: Rig) {
  name = @market.name
  @saved.change(it => it[name] = copy rig.settings)
  end_gesture()
}

// Makes a change that can be undone.
fn settle(rig: Rig) {
  before = newest()
  if rig != before { @history.record(before) }
  save(rig)
}

pub fn begin_slide(dial: Dial) { @slide = Slide { stall: @selected, dial, start: newest() } }

pub fn end_slide() { @slide = none }

pub fn turn(dial: Dial, wanted: Int) {
  if @slide is some(held) and (held.stall, held.dial) == (@selected, dial) {
    slide_to(held, wanted)
  } else if newest().turned(@selected, dial, wanted) is some(turned) {
    settle(turned)
  }
}

// One slide reports many values, and they're all one step to undo. Each is a turn from where the
// slide began, so that the far side of an obstacle is always the same side.
fn slide_to(held: Slide, wanted: Int) {
  turned = held.start.turned(held.stall, held.dial, wanted) else return
  if turned == @settled { return }
  if held.has_moved { save(turned) } else { settle(turned) }
  @slide = Slide { ..held, has_moved: true }
}

pub fn nudge(stall: Int, grip: Grip, right: Int, up: Int) {
  if grip.nudged(newest(), stall, right, up) is some(nudged) { settle(nudged) }
}

pub fn start_over() { settle(@puzzle.first_rig()) }

pub fn restore_best_rig() {
  records.read_best_rigs_again()
  if @best_rig is some(best) { settle(best) }
}

// Rigs the chosen stall as it is in the puzzle's answer. Returns false if that won't fit.
pub fn take_hint() -> Bool {
  settle(newest().with_setting(@selected, @puzzle.answer[@selected]) else return false)
  true
}

pub fn step_back() {
  var restored = newest()
  if @history.undo(edit restored) { save(restored) }
}

pub fn step_forward() {
  var restored = newest()
  if @history.redo(edit restored) { save(restored) }
}

pub fn pick_up(stall: Int, grip: Grip) {
  @selected = stall
  @drag = Drag { stall, grip, draft: newest() }
}

// Where the grip won't fit, it waits at the last place that it did.
pub fn drag_by(right: Int, up: Int) {
  held = @drag else return
  setting =
    held.grip.dragged(@settled.settings[held.stall], @settled.street.stalls[held.stall], right, up)
  if @settled.with_setting(held.stall, setting) is some(draft) { @drag = Drag { ..held, draft } }
}

pub fn put_down() {
  if @drag is some(held) { settle(held.draft) }
}

pub fn cancel_drag() { @drag = none }
