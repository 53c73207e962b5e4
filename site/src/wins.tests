// Storms that end at the same moment, in several windows.
import random
import test_tabs { BrowserTab, css, open_tab, wait }
import ./rules/link { forged }
import ./steps {
  all_saved, best_canvas, delete, enter, listed, rig_lean, set_reach, storm, take_every_hint,
}

with test_tabs

const sani_abacha = css("[role=tab]:nth-child(1)")
const kroo_town = css("[role=tab]:nth-child(2)")
const received = css(".own-streets button:nth-of-type(1)")
const made = css(".own-streets button:nth-of-type(2)")

// No window sees another's save before it makes its own, and the saves land in this order.
fn end_together(windows: [BrowserTab]) {
  before = Map.of(all_saved(windows[0]), it => it)
  var landed = Map<Text, Text?>()
  for window in windows {
    for key, _ in landed {
      window.store(:local, key, before.get(key) else none, is_heard: false)
    }

    window.click("Skip to the end")
    for (key, text) in all_saved(window) {
      if text != (before.get(key) else none) { landed[key] = text }
    }
  }

  for key, text in landed { windows[0].store(:local, key, text, is_heard: false) }
}

// The stars and the best rig's canvas of the street with this button.
fn kept(tab: BrowserTab, street: Str) -> (Int, Text) {
  tab.click(street)
  (tab.count(css("[aria-selected=true] .earned, [aria-current] .earned")), best_canvas(tab))
}

test "two wins that end together are both kept, on two streets or on one" {
  set_time_limit(120s)
  (lean, hinted) = (open_tab("/"), open_tab("/"))
  street = each(kroo_town, sani_abacha)
  rig_lean(lean)
  lean.click("Let the rain come")
  hinted.click(street)
  take_every_hint(hinted)
  hinted.click("Let the rain come")
  end_together(each([lean, hinted], [hinted, lean]))
  wait(1s)
  for tab in [lean, hinted] { tab.reload() }
  for tab in [lean, hinted] {
    expect kept(tab, sani_abacha) == (2, "6.7 m")
    expect kept(tab, kroo_town) == if street == kroo_town { (1, "9.8 m") } else { (0, "") }
  }
}

// Sani Abacha Street, a received copy and a made one each have the lean rig but for Isatu's reach.
fn three_streets() -> BrowserTab {
  tab = open_tab("/")
  rig_lean(tab)
  tab.visit("/#street={forged(_ => {})}")
  for button in ["Make a street", "Rig"] { tab.click(button) }
  tab
}

test "whichever storms end together, each street keeps the best that any of them won" {
  set_time_limit(120s)
  var rng = random.new(u64(each(0..16)))
  streets = [sani_abacha, received, made]
  windows = [three_streets(), open_tab("/"), open_tab("/")]

  // Isatu's reach is 1.4 m in a wet storm.
  storms = windows.map(_ => (streets[rng.below(3)], [14, 21, 22, 23][rng.below(4)]))
  for at, (street, reach) in storms {
    windows[at].click(street)
    set_reach(windows[at], "Isatu", reach)
    windows[at].click("Let the rain come")
  }

  end_together(windows)
  wait(1s)
  for window in windows { window.reload() }
  for street in streets {
    leanest = storms.filter(it => it.0 == street and it.1 > 14).map(it => it.1).min()
    target = if street == received { 21 } else { 22 }
    expect kept(windows[0], street) == match leanest {
      none => (0, "")
      some(reach) =>
        (if street == made { 0 } else if reach <= target { 2 } else { 1 }, "6.{reach - 14} m")
    }
  }
}

test "a win that was just saved doesn't outlast its street, or an edit that drops it" {
  set_time_limit(120s)
  (winner, other) = (three_streets(), open_tab("/"))
  for street in [received, made] {
    winner.click(street)
    set_reach(winner, "Isatu", 21)
    expect storm(winner) == "0 0 0"
  }

  tab = each(winner, other)
  tab.click(made)
  tab.click("Edit")
  for mark in ["41", "40"] { enter(tab, "Mark", mark) }
  winner.click(sani_abacha)
  tab.click(received)
  delete(tab)
  tab.visit("/#street={forged(_ => {})}")
  wait(10s)
  expect listed(winner).size == 2
  expect kept(winner, received) == (0, "") and kept(winner, made) == (0, "")
}

test "a win is saved again after a slow window's late save, even once its street has been left" {
  set_time_limit(120s)
  tab = three_streets()
  street = each(sani_abacha, received, made)
  tab.click(street)
  set_reach(tab, "Isatu", 21)
  before = Map.of(all_saved(tab), it => it)
  expect storm(tab) == "0 0 0"
  tab.click(kroo_town)
  wait(4s)
  for key in tab.stored_keys(:local) { tab.store(:local, key, before.get(key) else none) }
  wait(1s)
  tab.reload()
  expect kept(tab, street) == (if street == made { 0 } else { 2 }, "6.7 m")
}
