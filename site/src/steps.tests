// Steps that the tests of the player's own streets share.
import test_tabs { BrowserTab, css, open_tab, role }

pub fn set_reach(tab: BrowserTab, trader: Str, reach: Int) {
  tab.click(role(:button, trader))
  tab.type("Reach", "{reach}")
}

// The ticket's lean rig, from Sani Abacha Street's first.
pub fn rig_lean(tab: BrowserTab) {
  set_reach(tab, "Fatmata", 23)
  set_reach(tab, "Sorie", 23)
  tab.type("Bucket position", "54")
  tab.type("Bucket height", "180")
  set_reach(tab, "Isatu", 21)
  tab.type("Bucket position", "90")
}

// Runs a storm to its end, goes back to the rigging, and returns the drops on each stall.
pub fn storm(tab: BrowserTab) -> Text {
  tab.click("Let the rain come")
  tab.click("Skip to the end")
  tab.click("Back to the rigging")
  tab.texts(css(".ledger b")).join(" ")
}

pub fn best_canvas(tab: BrowserTab) -> Text { tab.texts(css(".best-used b")).join("") }

pub fn listed(tab: BrowserTab) -> List<Text> { tab.texts(css(".own-streets .name")) }

// The first of the player's own streets is 1.
pub fn open_own(tab: BrowserTab, position: Int) {
  tab.click(css(".own-streets button:nth-of-type({position})"))
}

pub fn delete(tab: BrowserTab) {
  tab.click("Delete")
  tab.click("Delete it")
}

pub fn all_saved(tab: BrowserTab) -> List<(Text, Text?)> {
  tab.stored_keys(:local).map(key => (key, tab.stored(:local, key)))
}

// Does something in another tab of the same browser, without this one hearing of it.
pub fn sleep_through(tab: BrowserTab, steps: fn(BrowserTab)) {
  other = open_tab("/", browser: "awake")
  for key in other.stored_keys(:local) { other.store(:local, key, none) }
  for (key, text) in all_saved(tab) { other.store(:local, key, text) }
  other.reload()
  steps(other)
  for key in tab.stored_keys(:local) + other.stored_keys(:local) {
    tab.store(:local, key, other.stored(:local, key), is_heard: false)
  }

  other.close()
}

// Types in a field, and leaves it.
pub fn enter(tab: BrowserTab, field: Str, text: Str) {
  tab.type(role(:field, field), text)
  tab.press("tab")
}

// A street made from Sani Abacha Street, with the lean rig as its present rig and its best.
pub fn lumley() -> BrowserTab {
  tab = open_tab("/")
  tab.click("Make a street")
  enter(tab, "Street’s name", "Lumley")
  tab.click("Rig")
  rig_lean(tab)
  expect storm(tab) == "0 0 0"
  tab.click("Edit")
  tab
}

pub fn refusal(tab: BrowserTab) -> Text { tab.texts(css(".advice [role=status]")).join("") }

pub fn advice(tab: BrowserTab) -> Text { tab.texts(css(".advice p")).join("") }

// Shares the open street, and returns the link's address within the site.
pub fn share(tab: BrowserTab) -> Text {
  tab.click("Share")
  link = tab.value("Link")
  expect tab.copied() == link and tab.is_visible("The link is copied.")
  tab.click("Done")
  "/#{link.cut('#').1 else ""}"
}
