// The street that's open, and its rig as it stands.
import ./records
import ./rules/best { checked_rig }
import ./rules/draft { Draft }
import ./rules/place { Place }
import ./rules/rig { Rig }
import ./saves
import ./shelf

// The street as it was when it was opened.
var opened = Place.market(records.first_unwon())

pub live key = @opened.key()
pub live place = shelf.find(@key) else @opened
pub live is_lost = @opened is :own(_, _) and shelf.find(@key) is none
pub live puzzle = @place.puzzle()
pub live draft = @place.draft()
pub live design = @draft?.design
pub live rig = find_rig()
pub live street = @rig.street

// It takes a storm to check a best rig, so that mustn't follow the present rig, as `place` does.
live saved_best = records.saved_best(@place)
pub live best_rig = checked_rig(@street, @saved_best)

// Saved settings that don't fit the street are passed over.
fn find_rig() -> Rig {
  if @draft is some(draft) { return draft.rig }
  played = @puzzle else panic("a street has a draft or a puzzle")
  Rig.of(played.street, saves.rigs.value.get(@key) else []) else played.first_rig()
}

pub fn open(place: Place) { @opened = place }

pub fn save_rig(rig: Rig) {
  name = copy @key
  if @draft is none {
    saves.rigs.change(it => it[name] = copy rig.settings)
  } else {
    shelf.change_draft(name, it => it.set_rig(rig))
  }
}

pub fn forget_rig(key: Str) { saves.rigs.change(it => _ = it.swap_remove(key)) }

// Every change starts with this, so that it's made to what other tabs have left.
pub fn catch_up() { saves.read_again([:rigs, :own_streets]) }

// It's none if the street isn't a made one, or another tab has deleted it.
pub fn newest_draft() -> Draft? {
  catch_up()
  if @is_lost { none } else { @draft }
}

// It's none if the stalls are no longer those that were showing, since a change was meant for them.
pub fn newest_rig() -> Rig? {
  colors = @street.stalls.map(stall => stall.color)
  catch_up()
  if @is_lost or @street.stalls.map(stall => stall.color) != colors { return none }
  @rig
}
