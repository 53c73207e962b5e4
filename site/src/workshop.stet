// The street that's open, and how the player has rigged it.
import storage
import extra/undo
import ./choice
import ./gestures
import ./records
import ./rules/best { winning_rig }
import ./rules/draft { Draft }
import ./rules/edits { Edit }
import ./rules/grip { Grip }
import ./rules/markets { Market }
import ./rules/place { Place }
import ./rules/rig { Dial, Rig, Setting }
import ./rules/saved { read_settings }
import ./shelf

// A drag has its own draft of the rig, so that one that's interrupted leaves nothing behind.
pub data Drag { stall: Int, grip: Grip, draft: Rig }

// A slider that a pointer is holding, and the rig when it took hold.
data Slide { stall: Int, dial: Dial, start: Rig, has_moved: Bool = false }

// What Undo goes back to.
pub type Version = rigged(Rig) | drafted(Draft)

// The street as it was when it was opened.
var opened = Place.market(records.first_unwon())

pub var drag: Drag? = none
pub var history = undo.History<Version>.new()
var slide: Slide? = none

// Each puzzle's settings are saved under its key.
live saved = storage.slot(
  "rigs",
  Map<Text, List<Setting>>(),
  from_text: read_settings,
  on.outside_change: if @draft is none { forget_history() },
)

pub live key = @opened.key()
pub live place = shelf.find(@key) else @opened
pub live is_lost = @opened is :own(_, _) and shelf.find(@key) is none
pub live puzzle = @place.puzzle()
pub live draft = @place.draft()
pub live design = @draft?.design

pub live rig = find_rig()
pub live street = @rig.street

// It takes a storm to check a best rig, so this mustn't follow the present rig, as `draft` does.
live drafts_best = @draft?.best

pub live best_rig = if @drafts_best is some(best) {
  winning_rig(@street, best)
} else {
  records.best_rig(@key, @street)
}

// Saved settings that don't fit the street are passed over.
fn find_rig() -> Rig {
  if @draft is some(draft) { return draft.rig }
  played = @puzzle else panic("a street has a draft or a puzzle")
  Rig.of(played.street, @saved.value.get(@key) else []) else played.first_rig()
}

pub fn open(place: Place) {
  @opened = place
  forget_history()
}

pub fn forget_rig(key: Str) { @saved.change(it => _ = it.swap_remove(key)) }

// Another tab has changed or deleted one of the player's own streets.
pub fn hear_of_change(key: Str) {
  if key == @key { forget_history() }
}

fn forget_history() {
  @history.clear()
  gestures.end()
}

pub fn end_gesture() {
  @drag = none
  @slide = none
}

pub fn catch_up() {
  @saved.read_again()
  shelf.read_again()
}

// It's none if the street isn't a made one, or another tab has deleted it.
pub fn newest_draft() -> Draft? {
  catch_up()
  if @is_lost { none } else { @draft }
}

// A tab that was asleep may have missed another's saves, so every change starts from this. It's
// none if the stalls are no longer those that were showing, since the change was meant for them.
fn newest() -> Rig? {
  colors = @street.stalls.map(stall => stall.color)
  catch_up()
  if @is_lost or @street.stalls.map(stall => stall.color) != colors { return none }
  @rig
}

fn version() -> Version {
  if @draft is some(draft) { :drafted(draft) } else { :rigged(@rig) }
}

fn save(rig: Rig) {
  name = copy @key
  if @draft is none {
    @saved.change(it => it[name] = copy rig.settings)
  } else {
    shelf.change_draft(name, it => it.set_rig(rig))
  }

  gestures.end()
}

fn restore(version: Version) {
  match version {
    :rigged(rig) => save(rig)
    :drafted(draft) => {
      shelf.change_draft(@key, it => it.restore(draft))
      gestures.end()
    }
  }
}

// Makes a change that can be undone.
fn settle(rig: Rig) {
  before = newest() else return
  if rig.street != before.street { return gestures.end() }
  if rig != before { @history.record(version()) }
  save(rig)
}

// Edits the street as one step to undo, or fails with the Flaw that it would have.
pub fn revise(change: Edit) {
  gestures.end()
  before = @draft else return
  after = before.edited(change)
  if after.design == before.design { return }
  @history.record(:drafted(before))
  shelf.change_draft(@key, it => it = after)
}

pub fn begin_slide(dial: Dial) {
  start = newest() else return
  @slide = Slide { stall: choice.stall, dial, start }
}

pub fn end_slide() { @slide = none }

pub fn turn(dial: Dial, wanted: Int) {
  if @slide is some(held) and (held.stall, held.dial) == (choice.stall, dial) {
    slide_to(held, wanted)
  } else if newest()?.turned(choice.stall, dial, wanted) is some(turned) {
    settle(turned)
  }
}

// One slide reports many values, and they're all one step to undo. Each is a turn from where the
// slide began, so that the far side of an obstacle is always the same side.
fn slide_to(held: Slide, wanted: Int) {
  turned = held.start.turned(held.stall, held.dial, wanted) else return
  if turned == @rig { return }
  if held.has_moved { save(turned) } else { settle(turned) }
  @slide = Slide { ..held, has_moved: true }
}

pub fn nudge(stall: Int, grip: Grip, right: Int, up: Int) {
  start = newest() else return
  if grip.nudged(start, stall, right, up) is some(nudged) { settle(nudged) }
}

pub fn start_over() {
  if @puzzle is some(puzzle) { settle(puzzle.first_rig()) }
}

pub fn restore_best_rig() {
  records.read_best_rigs_again()
  shelf.read_again()
  if @best_rig is some(best) { settle(best) }
}

// Rigs the chosen stall as it is in the puzzle's answer. Returns false if that won't fit.
pub fn take_hint(market: Market) -> Bool {
  settle(
    newest()?.with_setting(choice.stall, market.puzzle().answer[choice.stall]) else return false
  )
  true
}

pub fn step_back() {
  catch_up()
  var restored = version()
  if @history.undo(edit restored) { restore(restored) }
}

pub fn step_forward() {
  catch_up()
  var restored = version()
  if @history.redo(edit restored) { restore(restored) }
}

pub fn pick_up(stall: Int, grip: Grip) {
  start = newest() else return
  choice.choose(:stall(stall))
  @drag = Drag { stall, grip, draft: start }
}

// Where the grip won't fit, it waits at the last place that it did.
pub fn drag_by(right: Int, up: Int) {
  held = @drag else return
  setting = held.grip.dragged(@rig.settings[held.stall], @rig.street.stalls[held.stall], right, up)
  if @rig.with_setting(held.stall, setting) is some(draft) { @drag = Drag { ..held, draft } }
}

pub fn put_down() {
  if @drag is some(held) { settle(held.draft) }
}

pub fn cancel_drag() { @drag = none }
