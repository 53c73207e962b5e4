// Awnings that reach further than 3.0 m, on a street of the player's own.
import test_tabs { BrowserTab, css, open_tab, role }
import ./rules/link { altered }
import ./steps { all_saved, best_canvas, enter, open_own, refusal, set_reach, share, storm }

with test_tabs

const limits = "The longest reach is 0.5 m to 4.5 m."

fn slider_end(tab: BrowserTab, trader: Str) -> Text? {
  tab.click(role(:button, trader))
  tab.attribute("Reach", "max")
}

fn set_awning(tab: BrowserTab, trader: Str, height: Int, slope: Int, reach: Int) {
  set_reach(tab, trader, reach)
  tab.type("Height", "{height}")
  tab.type("Slope", "{slope}")
}

// Dove Cot's first rig, where Adama's longest reach is 4.5 m.
fn two_tables() -> BrowserTab {
  tab = open_tab("/")
  tab.click("Dove Cot")
  tab.click("Make a street")
  enter(tab, "Street’s name", "Two Tables")
  enter(tab, "Longest reach", "4.5")
  tab
}

// The ticket's long rig, as the present rig and the best.
fn with_long_rig() -> BrowserTab {
  tab = two_tables()
  tab.click("Rig")
  set_awning(tab, "Momoh", 170, 0, 5)
  set_awning(tab, "Finda", 240, -2, 27)
  tab.type("Bucket height", "160")
  set_awning(tab, "Adama", 340, -2, 37)
  expect storm(tab) == "0 0 0" and best_canvas(tab) == "6.9 m"
  tab
}

test "a longest reach of 4.5 m leaves the rig alone, and lengthens only its own stall's slider" {
  tab = two_tables()
  expect refusal(tab) == "" and tab.value("Longest reach") == "4.5"
  expect storm(tab) == "0 1,109 153" and tab.value("Reach") == "25"
  expect slider_end(tab, "Adama") == "45" and slider_end(tab, "Momoh") == "25"
}

test "any other longest reach is refused, giving the limits" {
  tab = two_tables()
  before = all_saved(tab)
  for (text, reason) in [
    ("4.6", limits),
    ("3.55", "Everything moves in steps of 10 cm. {limits}"),
    ("0.4", limits),
    ("", "That needs a number. {limits}"),
  ] {
    enter(tab, "Longest reach", text)
    expect (refusal(tab), tab.value("Longest reach")) == (reason, "4.5")
  }

  expect all_saved(tab) == before
}

test "one long awning keeps two tables dry, and is kept through a reload" {
  set_time_limit(120s)
  tab = with_long_rig()
  tab.reload()
  open_own(tab, 1)
  expect tab.texts(css(".reading"))[..3] == ["3.4 m", "3.7 m", "20% down"]
  expect best_canvas(tab) == "6.9 m" and tab.is_disabled("Best rig")
  set_reach(tab, "Adama", 36)
  expect storm(tab) == "0 1,061 15"
  expect tab.is_visible("1,061 drops ran from Momoh’s awning onto Momoh’s rice.")
}

test "a long awning that slopes back has to reach the far end of the rice" {
  set_time_limit(120s)
  tab = with_long_rig()
  set_awning(tab, "Adama", 230, 3, 36)
  expect storm(tab) == "0 0 15"
  set_reach(tab, "Adama", 35)
  expect storm(tab) == "0 26 15"
}

test "the longest reach can come down to the rigged reach and no further, as one step to undo" {
  set_time_limit(120s)
  tab = with_long_rig()
  tab.click("Edit")
  before = all_saved(tab)
  enter(tab, "Longest reach", "3.6")
  expect refusal(tab) == "Adama’s awning is rigged to 3.7 m, which would be past its longest reach."
  expect all_saved(tab) == before and best_canvas(tab) == "6.9 m"
  enter(tab, "Longest reach", "3.7")
  expect tab.value("Longest reach") == "3.7" and best_canvas(tab) == ""
  tab.click("Undo")
  expect tab.value("Longest reach") == "4.5" and best_canvas(tab) == "6.9 m"
  expect all_saved(tab) == before
}

test "a link and a copy keep the longer reach, and a link with one of 4.6 m is refused" {
  set_time_limit(120s)
  maker = with_long_rig()
  set_reach(maker, "Adama", 36)
  address = share(maker)
  friend = open_tab(address, browser: "friend")
  expect friend.texts(css(".canvas-used")) == ["6.8 m of canvas, 6.9 m for a second star"]
  expect storm(friend) == "0 1,061 15"
  for (reach, canvas, stars) in [(45, "7.7 m", 1), (37, "6.9 m", 2)] {
    set_reach(friend, "Adama", reach)
    expect storm(friend) == "0 0 0" and best_canvas(friend) == canvas
    expect friend.count(css(".own-streets .earned")) == stars
  }

  friend.click("Make a street")
  expect friend.value("Longest reach") == "4.5"

  before = all_saved(friend)
  (start, some(code)) = address.cut('=') else panic("it's a link")
  friend.visit("{start}={altered(code, it => it.stalls[0].longest_reach = 46)}")
  expect friend.has_text(css(".notice"), "breaks the limits") and all_saved(friend) == before
}

test "a long awning stops against a neighbor's, or passes under his roll" {
  set_time_limit(120s)
  tab = open_tab("/")
  tab.click("Make a street")
  enter(tab, "Longest reach", "4.5")
  tab.click("Rig")
  set_reach(tab, "Sorie", 23)
  tab.type("Bucket position", "54")
  tab.type("Bucket height", "180")
  set_reach(tab, "Isatu", 21)
  tab.type("Bucket position", "90")
  set_awning(tab, "Fatmata", 300, 0, 45)
  expect storm(tab) == "0 340 186"
  expect tab.is_visible(
    "Fatmata’s awning stopped against Sorie’s awning, after 3.6 m of its 4.5 m."
  )
  tab.type("Slope", "-1")
  expect storm(tab) == "0 1,395 186" and not tab.has_text(css(".incidents"), "stopped against")
}

test "a long awning that dives stops against the road, as the plan warned" {
  tab = open_tab("/")
  tab.click("Make a street")
  enter(tab, "Width", "0.5")
  enter(tab, "Longest reach", "4.5")
  tab.click("Rig")
  set_awning(tab, "Fatmata", 170, -5, 45)
  expect tab.is_visible("Would run into the road.")
  _ = storm(tab)
  expect tab.is_visible("Fatmata’s awning stopped against the road, after 3.3 m of its 4.5 m.")
}

test "the six streets and a new stall still have their own longest reach" {
  tab = open_tab("/")
  expect slider_end(tab, "Fatmata") == "30" and storm(tab) == "0 215 204"
  tab.click("Make a street")
  enter(tab, "Longest reach", "4.5")
  tab.click("Add a stall")
  expect tab.value("Trader") == "Saidu" and tab.value("Longest reach") == "3.0"
}
