// The stars and the best rigs that are kept in the browser.
import storage
import ./rules/best
import ./rules/markets { Market, Puzzle }
import ./rules/place { Place }
import ./rules/rig { Rig, Setting }
import ./rules/saved { read_settings }
import ./rules/score { Records }
import ./rules/storm { Storm }
import ./rules/street { Street }
import ./shelf

live saved = storage.slot("records", Records(), from_text: Records.read)

// These have a slot of their own, so that no damage to them can cost a star.
live best_rigs = storage.slot("best", Map<Text, List<Setting>>(), from_text: read_settings)

pub fn stars(key: Str, puzzle: Puzzle) -> Int { @saved.value.stars(key, puzzle) }

// The first street that has never been kept dry.
pub fn first_unwon() -> Market {
  Market.all.first_where(it => stars(it.name, it.puzzle()) == 0) else Market.all[0]
}

// This runs a whole storm, so keep its answer in a live value.
pub fn best_rig(key: Str, street: Street) -> Rig? { best.rig(@best_rigs.value, key, street) }

pub fn read_best_rigs_again() { @best_rigs.read_again() }

pub fn note(place: Place, end: Storm) {
  key = place.key()

  // Nothing is kept for a street that another tab has deleted during the storm.
  shelf.read_again()
  if place is :own(_, _) and shelf.find(key) is none { return }

  if place.puzzle() is some(puzzle) {
    // allow(slow-guard): it compares two small streets, once for each storm.
    @saved.change(it => it.note(key, puzzle, end))
    if end.is_dry() {
      @best_rigs.change(it => best.offer(edit it, key, puzzle.street, end.rig.settings))
    }
  } else if end.is_dry() {
    shelf.change_draft(key, it => it.offer(end.rig.settings))
  }
}

pub fn forget(key: Str) {
  @saved.change(it => it.forget(key))
  @best_rigs.change(it => _ = it.swap_remove(key))
}
