// Saving what a storm has won, and making sure that it stays saved. Browsers have no lock on this
// storage, so a window that hasn't seen a win yet may save over it. Saving it again never takes
// anything from that window's own, so the two soon agree.
import ./records
import ./rules/draft { only_labels_differ }
import ./rules/place { Place }
import ./rules/rig { Setting }
import ./rules/storm { Storm }
import ./saves
import ./shelf

// README.md promises five seconds of checks. They're counted and not timed, so that a window that
// the browser has frozen still makes them all.
const defended_for = 5s
const between_checks = 200ms
const checks: Int = defended_for.ms() / between_checks.ms()

// A street's stars and best rig, as they're saved.
data Standing { stars: Int, best: List<Setting>? }

// A win that another window may yet save over. Its place is as it stood when it was won.
data Win { place: Place, end: Storm, last_seen: Standing?, checks_left: Int = checks }

var new_wins: List<Win> = []

pub fn note(place: Place, end: Storm) {
  // Nothing is kept for a street that another tab has deleted during the storm.
  saves.read_again([:own_streets])
  now = newest(place) else return
  records.offer(now, end)
  if end.is_dry() {
    @new_wins.push(Win { place: now, end, last_seen: standing(now) })
  }
}

// This is a task because an action would have the browser ask before the page is left.
task defend_new_wins {
  run while not @new_wins.is_empty()

  loop {
    await sleep(between_checks)
    saves.read_again([:stars, :best_rigs, :own_streets])

    // That reading may have brought down a win, and the task below only runs after this turn.
    drop_fallen_wins()
    @new_wins = @new_wins.map(win => checked(win)).filter(win => win.checks_left > 0)
  }
}

// Between two checks, a street can be edited and edited back, or deleted and received again. The
// win would then seem to stand, so every change has to be looked at as it comes.
task watch_own_streets {
  restart on shelf.places

  drop_fallen_wins()
}

// A win goes for good with its street, or with an edit that drops the best rig.
fn drop_fallen_wins() { @new_wins = @new_wins.filter(stands) }

fn stands(win: Win) -> Bool {
  :own(key, then) = win.place else return true
  shelf.find(key) is some(:own(_, now)) and only_labels_differ(then.design(), now.design())
}

fn checked(win: Win) -> Win {
  // Saving runs storms, so it isn't done at every check.
  if standing(win.place) != win.last_seen { records.offer(win.place, win.end) }
  Win { ..win, last_seen: standing(win.place), checks_left: win.checks_left - 1 }
}

fn standing(place: Place) -> Standing? {
  now = try newest(place)
  Standing { stars: records.stars(now), best: records.saved_best(now) }
}

// The same street as it's now saved, or none if it has been deleted.
fn newest(place: Place) -> Place? {
  if place is :own(key, _) { shelf.find(key) } else { place }
}
