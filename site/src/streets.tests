import test_tabs { BrowserTab, css, open_tab, role }
import ./steps {
  all_saved, best_canvas, delete, editing, enter, listed, make_from, open_own, rig_lean, set_reach,
  sleep_through, storm, watch_to_the_end,
}

with test_tabs

fn make_to_rig(tab: BrowserTab) {
  for button in ["Make a street", "Rig"] { tab.click(button) }
}

test "a made street has the open street's rig and backdrop, and no stars, Hint or Start over" {
  tab = open_tab("/")
  tab.click("Dove Cot")
  tab.type("Reach", "9")
  expect tab.is_visible("Hint") and tab.is_visible("Start over") and not tab.is_visible("Delete")
  tab.click("Make a street")
  tab.reload()
  open_own(tab, 1)
  expect listed(tab) == ["Dove Cot"] and tab.count(css("[role=tab]")) == 6
  expect tab.value("Reach") == "9" and tab.texts(css(".canvas-used")) == ["5.8 m of canvas"]
  expect tab.attribute(css(".backdrop"), "data-market") == "dove_cot"
  expect not tab.screen().contains("Hint") and not tab.is_visible("Start over")
}

test "a made street's best rig is its own, outlasts a reload and Undo, and isn't copied" {
  set_time_limit(120s)
  tab = editing()
  expect storm(tab) == "0 215 204" and best_canvas(tab) == ""
  rig_lean(tab)
  expect storm(tab) == "0 0 0"
  tab.click("Undo")
  expect tab.value("Bucket position") == "95" and best_canvas(tab) == "6.7 m"

  tab.reload()
  expect tab.count(css(".earned")) == 0 and tab.is_disabled("Start over") and best_canvas(tab) == ""
  open_own(tab, 1)
  tab.click("Best rig")
  expect storm(tab) == "0 0 0"
  make_to_rig(tab)
  expect best_canvas(tab) == "" and tab.texts(css(".canvas-used b")) == ["6.7 m"]
}

test "deleting asks first, and making and deleting a street change nothing else that's saved" {
  set_time_limit(120s)
  tab = open_tab("/")
  rig_lean(tab)
  _ = storm(tab)
  tab.click("Make a street")
  before = all_saved(tab)
  make_to_rig(tab)
  set_reach(tab, "Isatu", 22)
  _ = storm(tab)
  tab.click("Delete")
  tab.click("Cancel")
  expect listed(tab).size == 2
  delete(tab)
  expect all_saved(tab) == before and listed(tab).size == 1
  expect tab.is_visible(role(:button, "Kadiatu")) and tab.is_focused("Let the rain come")
}

test "the twenty-first street isn't made, even if the tab slept through the twentieth" {
  set_time_limit(120s)
  tab = open_tab("/")
  for _ in 0..19 { tab.click("Make a street") }
  sleep_through(tab, other => other.click("Make a street"))
  before = all_saved(tab)
  tab.click("Make a street")
  expect tab.is_visible("There’s no room for another street") and all_saved(tab) == before
  tab.click("OK")
  expect Set.of(tab.texts(css(".own-streets small"))).size == 20
}

test "a damaged street is left out, and costs the others nothing" {
  set_time_limit(120s)
  tab = open_tab("/")
  for market in ["Big Market", "Dove Cot", "Bombay Street"] { make_from(tab, market) }
  (key, saved) = all_saved(tab).first_where(it => (it.1 else "").contains("Dove Cot"))
    else panic("it was just saved")
  text = saved else ""
  tab.store(:local, key, each(text[..text.size / 2], text.replace(`"pace":4`, `"pace":0`), "null"))
  tab.reload()
  make_from(tab, "Kroo Town Road")
  tab.reload()
  expect listed(tab) == ["Big Market", "Kroo Town Road", "Bombay Street"]
}

test "a sleeping tab neither loses another's street nor brings back a deleted one" {
  set_time_limit(120s)
  tab = open_tab("/")
  sleep_through(tab, other => make_from(other, "Big Market"))
  make_from(tab, "Dove Cot")
  tab.reload()
  expect listed(tab) == ["Big Market", "Dove Cot"] and listed(open_tab("/")) == listed(tab)

  open_own(tab, 2)
  sleep_through(tab, other => {
    open_own(other, 1)
    delete(other)
  })

  tab.type("Reach", "9")
  tab.click("Edit")
  enter(tab, "Street’s name", "Aberdeen")
  tab.reload()
  open_own(tab, 1)
  expect listed(tab) == ["Aberdeen"] and tab.value("Reach") == "9"
}

test "whatever a sleeping tab does to a street that has been deleted, nothing is saved" {
  set_time_limit(120s)
  tab = open_tab("/")
  make_to_rig(tab)
  rig_lean(tab)
  sleep_through(tab, other => {
    open_own(other, 1)
    delete(other)
  })

  match each("slider", "storm", "Undo", "Make a street") {
    "slider" => tab.type("Reach", "9")
    "storm" => watch_to_the_end(tab)
    button => tab.click(button)
  }

  expect tab.is_visible("That street has gone") and all_saved(tab).is_empty()
}

test "two tabs that are awake see each other's streets and rigs, and Undo can't erase them" {
  set_time_limit(120s)
  (first, second) = (open_tab("/"), open_tab("/"))
  make_to_rig(first)
  first.type("Reach", "25")
  make_from(second, "Dove Cot")
  expect listed(first).size == 2 and first.is_enabled("Undo")
  open_own(second, 1)
  second.type("Height", "250")
  expect first.value("Height") == "250" and first.is_disabled("Undo")

  first.click("Let the rain come")
  delete(second)
  expect first.is_visible("That street has gone") and listed(first) == ["Dove Cot"]
}

test "a street that can't be saved says so, and is saved with its next change" {
  tab = open_tab("/")
  tab.set_storage_full(true)
  make_to_rig(tab)
  tab.type("Reach", "25")
  expect tab.has_text(role(:alert), "wouldn’t save") and tab.value("Reach") == "25"
  tab.set_storage_full(false)
  tab.type("Height", "250")
  expect not tab.screen().contains("wouldn’t save")
  tab.reload()
  open_own(tab, 1)
  expect (tab.value("Reach"), tab.value("Height")) == ("25", "250")
}

test "a new street takes the lowest number that's free, and is listed by it" {
  tab = open_tab("/")
  for _ in 0..3 { tab.click("Make a street") }
  open_own(tab, 2)
  delete(tab)
  expect tab.texts(css(".own-streets small")) == ["No. 1, made here", "No. 3, made here"]
  make_from(tab, "Dove Cot")
  expect tab.texts(css(".own-streets small")) == [1, 2, 3].map(number => "No. {number}, made here")
  expect listed(tab) == ["Sani Abacha Street", "Dove Cot", "Sani Abacha Street"]
}
