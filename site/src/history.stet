// Undo and Redo. The player's changes to the open street and its rig all come through here.
import extra/undo
import ./gestures
import ./rules/draft { Draft }
import ./rules/edits { Edit }
import ./rules/rig { Rig }
import ./shelf
import ./workshop

// What Undo goes back to.
type Version = rigged(Rig) | drafted(Draft)

var steps = undo.History<Version>.new()

pub live can_undo = @steps.can_undo()
pub live can_redo = @steps.can_redo()

// Changes the rig as one step. A rig for an earlier version of the street is dropped.
pub fn set_rig(rig: Rig) {
  before = workshop.newest_rig() else return
  if rig.street != before.street { return gestures.end() }
  if rig != before { @steps.record(present()) }
  amend_rig(rig)
}

// Changes the rig as part of the latest step.
pub fn amend_rig(rig: Rig) {
  workshop.save_rig(rig)
  gestures.end()
}

// Edits the street as one step, or fails with the Flaw that it would have.
pub fn edit_street(change: Edit) {
  gestures.end()
  before = workshop.draft else return
  after = before.edited(change)
  if after.design == before.design { return }
  @steps.record(:drafted(before))
  shelf.change_draft(workshop.key, it => it = after)
}

pub fn step_back() {
  workshop.catch_up()
  var version = present()
  if @steps.undo(edit version) { restore(version) }
}

pub fn step_forward() {
  workshop.catch_up()
  var version = present()
  if @steps.redo(edit version) { restore(version) }
}

fn present() -> Version {
  if workshop.draft is some(draft) { :drafted(draft) } else { :rigged(workshop.rig) }
}

fn restore(version: Version) {
  match version {
    :rigged(rig) => workshop.save_rig(rig)
    :drafted(draft) => shelf.change_draft(workshop.key, it => it.restore(draft))
  }

  gestures.end()
}

pub fn forget() {
  @steps.clear()
  gestures.end()
}

// Undo mustn't erase another tab's work, so these two forget it when that may be the open street.
pub fn hear_of_rigging() {
  if workshop.draft is none { forget() }
}

pub fn hear_of_own_street(key: Str) {
  if key == workshop.key { forget() }
}
