// Steps that the page's tests share.
import json
import test_tabs { BrowserTab, css, open_blank_tab, open_tab, role }
import ./rules/markets { Market }
import ./rules/rig { Setting }

pub const picture = role(:group, "The market street")

// Opening the page.

// A window as narrow as a phone's, but with a mouse and keys.
pub fn open_narrow_window() -> BrowserTab {
  tab = open_tab("/")
  tab.resize(390, 800)
  tab
}

pub fn open_touch_screen(browser: Str = "tab") -> BrowserTab {
  tab = open_blank_tab(browser: browser)
  tab.add_touch_screen()
  tab.visit("/")
  tab
}

pub fn open_phone(browser: Str = "tab") -> BrowserTab {
  tab = open_touch_screen(browser: browser)
  tab.resize(390, 800)
  tab
}

// Rigging.

// Presses a button or a handle, and doesn't let go.
pub fn grab(tab: BrowserTab, name: Str) {
  tab.hover(role(:button, name))
  tab.pointer_down()
}

pub fn set_reach(tab: BrowserTab, trader: Str, reach: Int) {
  tab.click(role(:button, trader))
  tab.type("Reach", "{reach}")
}

// Turns Sani Abacha Street's first rig into the lean rig, which keeps it dry with 6.7 m of canvas.
pub fn rig_lean(tab: BrowserTab) {
  set_reach(tab, "Fatmata", 23)
  set_reach(tab, "Sorie", 23)
  tab.type("Bucket position", "54")
  tab.type("Bucket height", "180")
  set_reach(tab, "Isatu", 21)
  tab.type("Bucket position", "90")
}

pub fn take_every_hint(tab: BrowserTab) {
  for trader in things(tab) {
    tab.click(role(:button, trader))
    tab.click("Hint")
  }
}

// Storms, and what they win.

pub fn watch_to_the_end(tab: BrowserTab) {
  tab.click("Let the rain come")
  tab.click("Skip to the end")
}

// Runs a storm to its end, goes back to the rigging, and returns the drops on each stall.
pub fn storm(tab: BrowserTab) -> Text {
  watch_to_the_end(tab)
  tab.click("Back to the rigging")
  tab.texts(css(".ledger b")).join(" ")
}

// One of the six at the end of a storm, with these settings or else its first rig.
pub fn after_storm(market: Market, settings: List<Setting>? = none) -> BrowserTab {
  tab = open_tab("/")
  if settings is some(given) {
    tab.store(:local, "rigs", `{"` + market.name + `":` + json.encode(given) + "}")
  }

  tab.click(market.title)
  watch_to_the_end(tab)
  tab
}

pub fn stars_on_tabs(tab: BrowserTab) -> Int { tab.count(css("[role=tab] .earned")) }

pub fn best_canvas(tab: BrowserTab) -> Text { tab.texts(css(".best-used b")).join("") }

// The player's own streets.

pub fn make_from(tab: BrowserTab, market: Str) {
  tab.click(role(:tab, market))
  tab.click("Make a street")
}

// A new tab that's editing a street made from one of the six.
pub fn editing(market: Str = "Sani Abacha Street") -> BrowserTab {
  tab = open_tab("/")
  make_from(tab, market)
  tab
}

// The same, where it's called Lumley and has the lean rig as its present rig and its best.
pub fn editing_won_street() -> BrowserTab {
  tab = editing()
  enter(tab, "Street’s name", "Lumley")
  tab.click("Rig")
  rig_lean(tab)
  expect storm(tab) == "0 0 0"
  tab.click("Edit")
  tab
}

pub fn listed(tab: BrowserTab) -> List<Text> { tab.texts(css(".own-streets .name")) }

// The first of the player's own streets is 1.
pub fn open_own(tab: BrowserTab, position: Int) {
  tab.click(css(".own-streets button:nth-of-type({position})"))
}

pub fn delete(tab: BrowserTab) {
  tab.click("Delete")
  tab.click("Delete it")
}

// Shares the open street, and returns the link's address within the site.
pub fn share(tab: BrowserTab) -> Text {
  tab.click("Share")
  link = tab.value("Link")
  expect tab.copied() == link and tab.is_visible("The link is copied.")
  tab.click("Done")
  "/#{link.cut('#').1 else ""}"
}

// Choosing and editing.

// The names of all that can be chosen.
pub fn things(tab: BrowserTab) -> List<Text> { tab.texts(css(".picker button")) }

pub fn button_for(thing: Str) -> Text { css(".picker button", text: thing) }

pub fn pick(tab: BrowserTab, thing: Str) { tab.click(button_for(thing)) }

pub fn chosen(tab: BrowserTab) -> List<Text> { tab.texts(css(".picker [aria-pressed=true]")) }

// Types in a field, and leaves it.
pub fn enter(tab: BrowserTab, field: Str, text: Str) {
  tab.type(role(:field, field), text)
  tab.press("tab")
}

pub fn refusal(tab: BrowserTab) -> Text { tab.texts(css(".advice [role=status]")).join("") }

pub fn advice(tab: BrowserTab) -> Text { tab.texts(css(".advice p")).join("") }

// What's saved, and other tabs.

pub fn all_saved(tab: BrowserTab) -> List<(Text, Text?)> {
  tab.stored_keys(:local).map(key => (key, tab.stored(:local, key)))
}

// Does something in another tab of the same browser, without this one hearing of it.
pub fn sleep_through(tab: BrowserTab, steps: fn(BrowserTab)) {
  other = open_tab("/", browser: "awake")
  for key in other.stored_keys(:local) { other.store(:local, key, none) }
  for (key, text) in all_saved(tab) { other.store(:local, key, text) }
  other.reload()
  steps(other)
  for key in tab.stored_keys(:local) + other.stored_keys(:local) {
    tab.store(:local, key, other.stored(:local, key), is_heard: false)
  }

  other.close()
}
