// Each street's stars and best rig. A made street has no stars, and its best rig is in its own
// text.
import ./rules/best
import ./rules/markets { Market }
import ./rules/place { Place }
import ./rules/rig { Setting }
import ./rules/storm { Storm }
import ./saves
import ./shelf

pub fn stars(place: Place) -> Int {
  puzzle = place.puzzle() else return 0
  saves.stars.value.stars(place.key(), puzzle)
}

// The first street that has never been kept dry.
pub fn first_unwon() -> Market {
  Market.all.first_where(it => stars(:market(it)) == 0) else Market.all[0]
}

// It may have been damaged, so it only counts once `best.checked_rig` has run its storm.
pub fn saved_best(place: Place) -> List<Setting>? {
  if place.draft() is some(draft) { draft.best } else { saves.best_rigs.value.get(place.key()) }
}

// Keeps whatever this storm has won. It never takes away a star or a leaner rig.
pub fn offer(place: Place, end: Storm) {
  key = place.key()
  if place.puzzle() is some(puzzle) {
    // allow(slow-guard): it compares two small streets, once for each storm.
    saves.stars.change(it => it.note(key, puzzle, end))
    if end.is_dry() {
      saves.best_rigs.change(it => best.offer(edit it, key, puzzle.street, end.rig.settings))
    }
  } else if end.is_dry() {
    shelf.change_draft(key, it => it.offer(end.rig.settings))
  }
}

pub fn forget(key: Str) {
  saves.stars.change(it => it.forget(key))
  saves.best_rigs.change(it => _ = it.swap_remove(key))
}
