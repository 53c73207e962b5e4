import test_tabs { BrowserTab, css, open_tab, role }
import ./steps { editing, pick, rig_lean, set_reach, stars_on_tabs, storm, take_every_hint }

with test_tabs

// The first street, rigged so that it stays dry with 2.8 + 2.8 + 2.1 m of canvas.
fn mended() -> BrowserTab {
  tab = open_tab("/")
  tab.click(role(:button, "Sorie"))
  tab.type("Bucket height", "180")
  tab.type("Bucket position", "59")
  tab.click(role(:button, "Isatu"))
  tab.type("Reach", "21")
  tab
}

fn verdict_after_storm(tab: BrowserTab) -> Text {
  tab.click("Let the rain come")
  expect tab.count(css(".verdict")) == 0 and tab.count(css(".rainbow")) == 0
  tab.click("Skip to the end")
  tab.texts(css(".verdict h2, .verdict p")).join(" ")
}

test "a wet street earns nothing" {
  tab = open_tab("/")
  expect verdict_after_storm(tab)
    == "Ay bo! {215 + 204} drops on the goods. 1 of 3 stalls stayed dry. See what happened below."
  expect stars_on_tabs(tab) == 0 and not tab.is_visible("Next street")
}

test "a single drop on the goods costs the star" {
  tab = open_tab("/")
  tab.click("Bombay Street")
  take_every_hint(tab)
  tab.click(role(:button, "Zainab"))
  tab.type("Slope", "0")
  expect verdict_after_storm(tab)
    == "Ay bo! 1 drop on the goods. 3 of 4 stalls stayed dry. See what happened below."
  expect stars_on_tabs(tab) == 0 and tab.count(css(".rainbow")) == 0
  expect tab.texts(css(".ledger .wet")) == ["1"]
}

test "leaving a dry storm early gives its star to its own street" {
  tab = mended()
  tab.click("Let the rain come")
  expect stars_on_tabs(tab) == 0
  tab.click("Dove Cot")
  expect tab.stored(:local, "records") == `{"least":{"sani_abacha":77}}`
  expect stars_on_tabs(tab) == 1 and tab.count(css("[aria-selected=true] .earned")) == 0
}

test "a star that another tab wins during a storm is kept beside this one's" {
  tab = mended()
  tab.click("Let the rain come")
  tab.store(:local, "records", `{"least":{"dove_cot":54}}`)
  tab.click("Skip to the end")
  tab.reload()
  expect stars_on_tabs(tab) == 1 + 2
}

test "a storm is judged by the rig that it began with, whatever another tab does" {
  tab = mended()
  tab.click("Let the rain come")
  open_tab("/").type("Reach", "5")
  tab.click("Skip to the end")
  expect stars_on_tabs(tab) == 1 and tab.count(css(".verdict .earned")) == 1
  expect tab.is_visible("This storm was before your latest changes.")
}

test "a dry street earns a star that's kept, and leads to the next street" {
  tab = mended()
  expect tab.texts(css(".canvas-used")) == ["7.7 m of canvas, 6.8 m for a second star"]
  expect verdict_after_storm(tab)
    == "Tɛnki! Every stall is dry. That took 7.7 m of canvas. Do it with 6.8 m for a second star."
  expect tab.count(css(".rainbow")) == 1
  tab.click("Next street")
  expect tab.is_visible(role(:button, "Kadiatu")) and tab.is_focused("Let the rain come")
  tab.reload()
  expect stars_on_tabs(tab) == 1 and tab.is_visible(role(:button, "Kadiatu"))
}

test "just enough thrift earns a second star, which a later rig can't lose" {
  tab = mended()
  tab.type("Bucket position", "91")
  tab.click(role(:button, "Sorie"))
  tab.type("Reach", "24")
  tab.type("Bucket position", "54")
  tab.click(role(:button, "Fatmata"))
  tab.type("Reach", "23")
  expect verdict_after_storm(tab) == "Tɛnki! Every stall is dry. And with only 6.8 m of canvas."

  tab.click("Back to the rigging")
  tab.type("Reach", "24")
  expect verdict_after_storm(tab).contains("That took 6.9 m")
  expect tab.count(css(".verdict .earned")) == 1 and stars_on_tabs(tab) == 2
}

test "damage to one street's saved stars costs no other street its own" {
  tab = mended()
  tab.store(:local, "records", `{"least":{"dove_cot":54,"bombay":"80"}}`)
  tab.reload()
  expect stars_on_tabs(tab) == 2
  _ = verdict_after_storm(tab)
  tab.reload()
  expect stars_on_tabs(tab) == 1 + 2
}

test "the example in README.md wins the first street" {
  tab = open_tab("/")
  expect storm(tab) == "0 215 204"
  pick(tab, "Sorie")
  tab.type("Bucket height", "180")
  tab.type("Bucket position", "59")
  set_reach(tab, "Isatu", 21)
  expect verdict_after_storm(tab)
    == "Tɛnki! Every stall is dry. That took 7.7 m of canvas. Do it with 6.8 m for a second star."
  expect tab.texts(css(".ledger b")) == ["0", "0", "0"] and stars_on_tabs(tab) == 1
}

test "a made street's dry storm has no stars and no next street" {
  tab = editing()
  tab.click("Rig")
  rig_lean(tab)
  expect verdict_after_storm(tab)
    == "Tɛnki! Every stall is dry. That took 6.7 m of canvas. To share it, set a rig that gets wet."
  expect tab.count(css(".verdict .stars")) == 0 and not tab.is_visible("Next street")
}
