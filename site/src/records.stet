// The stars and the best rigs that are kept in the browser.
import storage
import ./rules/best
import ./rules/draft { only_labels_differ }
import ./rules/markets { Market, Puzzle }
import ./rules/place { Place }
import ./rules/rig { Setting }
import ./rules/saved { read_settings }
import ./rules/score { Records }
import ./rules/storm { Storm }
import ./shelf

const between_checks = 200ms

// A street's stars and best rig, as they're saved.
data Kept { stars: Int, best: List<Setting>? }

// A win that another window may yet save over. Its place is as it stood when it was won.
data Win { place: Place, end: Storm, last_seen: Kept, checks_left: Int = 25 }

var new_wins: List<Win> = []

live saved = storage.slot("records", Records(), from_text: Records.read)

// These have a slot of their own, so that no damage to them can cost a star.
live best_rigs = storage.slot("best", Map<Text, List<Setting>>(), from_text: read_settings)

pub fn stars(key: Str, puzzle: Puzzle) -> Int { @saved.value.stars(key, puzzle) }

// The first street that has never been kept dry.
pub fn first_unwon() -> Market {
  Market.all.first_where(it => stars(it.name, it.puzzle()) == 0) else Market.all[0]
}

// A made street's best rig is in its own text, and any other's is with those of the six. It may
// have been damaged, so it only counts once it has been checked.
pub fn saved_best(place: Place) -> List<Setting>? {
  if place.draft() is some(draft) { draft.best } else { @best_rigs.value.get(place.key()) }
}

pub fn read_best_rigs_again() { @best_rigs.read_again() }

pub fn note(place: Place, end: Storm) {
  // Nothing is kept for a street that another tab has deleted during the storm.
  shelf.read_again()
  newest = if place is :own(key, _) { shelf.find(key) else return } else { place }
  save(newest, end)
  if end.is_dry() {
    @new_wins.push(Win { place: newest, end, last_seen: kept_for(newest) })
  }
}

fn save(place: Place, end: Storm) {
  key = place.key()
  if place.puzzle() is some(puzzle) {
    // allow(slow-guard): it compares two small streets, once for each storm.
    @saved.change(it => it.note(key, puzzle, end))
    if end.is_dry() {
      @best_rigs.change(it => best.offer(edit it, key, puzzle.street, end.rig.settings))
    }
  } else if end.is_dry() {
    shelf.change_draft(key, it => it.offer(end.rig.settings))
  }
}

// Browsers have no lock on this storage, so a window that hasn't seen a win yet may save over it.
// Saving it again never takes anything from that window's own, so the two soon agree. This is a
// task because an action would have the browser ask before the page is left.
task defend_new_wins {
  run while not @new_wins.is_empty()

  loop {
    await sleep(between_checks)
    @saved.read_again()
    @best_rigs.read_again()
    shelf.read_again()
    @new_wins = @new_wins.filter(stands).map(win => checked(win)).filter(win => win.checks_left > 0)
  }
}

task drop_fallen_wins {
  restart on shelf.places

  @new_wins = @new_wins.filter(stands)
}

fn checked(win: Win) -> Win {
  // Saving runs storms, so it isn't done at every check.
  if kept_for(win.place) != win.last_seen { save(win.place, win.end) }
  Win { ..win, last_seen: kept_for(win.place), checks_left: win.checks_left - 1 }
}

fn kept_for(place: Place) -> Kept {
  key = place.key()
  puzzle = place.puzzle() else return Kept { stars: 0, best: shelf.find(key)?.draft()?.best }
  Kept { stars: stars(key, puzzle), best: @best_rigs.value.get(key) }
}

// A win goes for good with its street, or with an edit that drops the best rig.
fn stands(win: Win) -> Bool {
  :own(key, then) = win.place else return true
  shelf.find(key) is some(:own(_, now)) and only_labels_differ(then.design(), now.design())
}

pub fn forget(key: Str) {
  @saved.change(it => it.forget(key))
  @best_rigs.change(it => _ = it.swap_remove(key))
}
