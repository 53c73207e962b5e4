// Awnings that reach further than 3.0 m, on a street of the player's own.
import test_tabs { BrowserTab, css, open_tab, role }
import ./rules/link { altered }
import ./steps {
  all_saved, best_canvas, editing, enter, grab, open_own, pick, picture, refusal, set_reach, share,
  storm, watch_to_the_end,
}

with test_tabs

const limits = "The longest reach is 0.5 m to 4.5 m."

fn slider_end(tab: BrowserTab, trader: Str) -> Text? {
  tab.click(role(:button, trader))
  tab.attribute("Reach", "max")
}

fn set_awning(tab: BrowserTab, trader: Str, height: Int, slope: Int, reach: Int) {
  set_reach(tab, trader, reach)
  tab.type("Height", "{height}")
  tab.type("Slope", "{slope}")
}

// Dove Cot's first rig, where Adama's longest reach is 4.5 m.
fn two_tables() -> BrowserTab {
  tab = editing(market: "Dove Cot")
  enter(tab, "Street’s name", "Two Tables")
  enter(tab, "Longest reach", "4.5")
  tab
}

// Adama's awning covers Momoh's table too. That's the present rig and the best.
fn with_long_rig() -> BrowserTab {
  tab = two_tables()
  tab.click("Rig")
  set_awning(tab, "Momoh", 170, 0, 5)
  set_awning(tab, "Finda", 240, -2, 27)
  tab.type("Bucket height", "160")
  set_awning(tab, "Adama", 340, -2, 37)
  expect storm(tab) == "0 0 0" and best_canvas(tab) == "6.9 m"
  tab
}

test "a longest reach of 4.5 m leaves the rig alone, and lengthens only its own stall's slider" {
  tab = two_tables()
  expect refusal(tab) == "" and tab.value("Longest reach") == "4.5"
  expect storm(tab) == "0 1,109 153" and tab.value("Reach") == "25"
  expect slider_end(tab, "Adama") == "45" and slider_end(tab, "Momoh") == "25"
}

test "any other longest reach is refused, giving the limits" {
  tab = two_tables()
  before = all_saved(tab)
  for (text, reason) in [
    ("4.6", limits),
    ("3.55", "Everything moves in steps of 10 cm. {limits}"),
    ("0.4", limits),
    ("", "That needs a number. {limits}"),
  ] {
    enter(tab, "Longest reach", text)
    expect (refusal(tab), tab.value("Longest reach")) == (reason, "4.5")
  }

  expect all_saved(tab) == before
}

test "one long awning keeps two tables dry, and is kept through a reload" {
  set_time_limit(120s)
  tab = with_long_rig()
  tab.reload()
  open_own(tab, 1)
  expect tab.texts(css(".reading"))[..3] == ["3.4 m", "3.7 m", "20% down"]
  expect best_canvas(tab) == "6.9 m" and tab.is_disabled("Best rig")
  set_reach(tab, "Adama", 36)
  expect storm(tab) == "0 1,061 15"
  expect tab.is_visible("1,061 drops ran from Momoh’s awning onto Momoh’s rice.")
}

test "a long awning that slopes back has to reach the far end of the rice" {
  set_time_limit(120s)
  tab = with_long_rig()
  set_awning(tab, "Adama", 230, 3, 36)
  expect storm(tab) == "0 0 15"
  set_reach(tab, "Adama", 35)
  expect storm(tab) == "0 26 15"
}

test "the longest reach can come down to the rigged reach and no further, as one step to undo" {
  set_time_limit(120s)
  tab = with_long_rig()
  tab.click("Edit")
  before = all_saved(tab)
  enter(tab, "Longest reach", "3.6")
  expect refusal(tab) == "Adama’s awning is rigged to 3.7 m, which would be past its longest reach."
  expect all_saved(tab) == before and best_canvas(tab) == "6.9 m"
  enter(tab, "Longest reach", "3.7")
  expect tab.value("Longest reach") == "3.7" and best_canvas(tab) == ""
  tab.click("Undo")
  expect tab.value("Longest reach") == "4.5" and best_canvas(tab) == "6.9 m"
  expect all_saved(tab) == before
}

test "a link and a copy keep the longer reach, and a link with one of 4.6 m is refused" {
  set_time_limit(120s)
  maker = with_long_rig()
  set_reach(maker, "Adama", 36)
  address = share(maker)
  friend = open_tab(address, browser: "friend")
  expect friend.texts(css(".canvas-used")) == ["6.8 m of canvas, 6.9 m for a second star"]
  expect storm(friend) == "0 1,061 15"
  for (reach, canvas, stars) in [(45, "7.7 m", 1), (37, "6.9 m", 2)] {
    set_reach(friend, "Adama", reach)
    expect storm(friend) == "0 0 0" and best_canvas(friend) == canvas
    expect friend.count(css(".own-streets .earned")) == stars
  }

  friend.click("Make a street")
  expect friend.value("Longest reach") == "4.5"

  before = all_saved(friend)
  (start, some(code)) = address.cut('=') else panic("it's a link")
  friend.visit("{start}={altered(code, it => it.stalls[0].longest_reach = 46)}")
  expect friend.has_text(css(".notice"), "breaks the limits") and all_saved(friend) == before
}

test "a long awning stops against a neighbor's, or passes under his roll" {
  set_time_limit(120s)
  tab = editing()
  enter(tab, "Longest reach", "4.5")
  tab.click("Rig")
  set_reach(tab, "Sorie", 23)
  tab.type("Bucket position", "54")
  tab.type("Bucket height", "180")
  set_reach(tab, "Isatu", 21)
  tab.type("Bucket position", "90")
  set_awning(tab, "Fatmata", 300, 0, 45)
  expect storm(tab) == "0 340 186"
  expect tab.is_visible(
    "Fatmata’s awning stopped against Sorie’s awning, after 3.6 m of its 4.5 m."
  )
  tab.type("Slope", "-1")
  expect storm(tab) == "0 1,395 186" and not tab.has_text(css(".incidents"), "stopped against")
}

test "a long awning that dives stops against the road, as the plan warned" {
  tab = editing()
  enter(tab, "Width", "0.5")
  enter(tab, "Longest reach", "4.5")
  tab.click("Rig")
  set_awning(tab, "Fatmata", 170, -5, 45)
  expect tab.is_visible("Would run into the road.")
  _ = storm(tab)
  expect tab.is_visible("Fatmata’s awning stopped against the road, after 3.3 m of its 4.5 m.")
}

test "the six streets and a new stall still have their own longest reach" {
  tab = open_tab("/")
  expect slider_end(tab, "Fatmata") == "30" and storm(tab) == "0 215 204"
  tab.click("Make a street")
  enter(tab, "Longest reach", "4.5")
  tab.click("Add a stall")
  expect tab.value("Trader") == "Saidu" and tab.value("Longest reach") == "3.0"
}

// Sani Abacha Street, where Fatmata has the highest post and the longest reach.
fn tallest() -> BrowserTab {
  tab = editing()
  enter(tab, "Post’s height", "4.0")
  enter(tab, "Longest reach", "4.5")
  tab
}

fn is_inside(tab: BrowserTab, inner: Str, outer: Str) -> Bool {
  (part, whole) = (tab.bounding_box(css(inner)), tab.bounding_box(css(outer)))
  whole.y <= part.y and part.y + part.height <= whole.y + whole.height
}

test "only a street with a long awning has the taller picture" {
  tab = tallest()
  expect tab.attribute(picture, "viewBox") == "0 -640 1400 710"
  enter(tab, "Longest reach", "3.0")
  expect tab.attribute(picture, "viewBox") == "0 -560 1400 630"
  expect tab.attribute(css(".overview"), "viewBox") == "0 -450 1400 480"
}

test "in a wide window, the taller picture moves no control, and it fits a phone" {
  tab = tallest()
  tab.resize(1366, 800)
  panel = tab.bounding_box(css(".panel"))
  enter(tab, "Longest reach", "3.0")
  gap = tab.bounding_box(css(".panel")).y - panel.y
  expect gap.abs() < 1.0
  tab.click("Undo")
  tab.resize(390, 800)
  expect not tab.overflows_horizontally(css("html"))
}

test "the tip goes as far as the longest reach, by dragging and by the arrow keys" {
  set_time_limit(120s)
  tab = tallest()
  tab.click("Rig")
  set_awning(tab, "Fatmata", 400, 5, 43)
  for _ in 0..3 { tab.press_in(role(:button, "Fatmata’s awning tip"), "right") }
  expect tab.value("Reach") == "45"

  // The tip starts as high as any can be, in column 76.
  for (x, height, readings) in [(565.0, 397.0, "2.5 m, level"), (900.0, 177.0, "4.5 m, 50% down")] {
    grab(tab, "Fatmata’s awning tip")
    tab.point_at(picture, x, -height)
    tab.pointer_up()
    expect tab.texts(css(".reading"))[1..3].join(", ") == readings
  }
}

test "the highest and the lowest tips show in the plan and in the small picture" {
  set_time_limit(120s)
  tab = tallest()
  tab.click("Rig")
  tab.resize(800, 800)
  (height, slope) = each((400, 5), (170, -5))
  set_awning(tab, "Fatmata", height, slope, 45)
  expect is_inside(tab, ".stall-0 .planned", ".street")
  expect is_inside(tab, ".overview .stall-0", ".overview")
  tip = tab.bounding_box(css(".grip-tip.stall-0"))
  street = tab.bounding_box(css(".street"))
  expect street.y + 8.0 < tip.y + tip.height / 2.0 < street.y + street.height - 8.0
}

test "awnings that meet in the cloud show in the replay, with their label" {
  set_time_limit(120s)
  tab = tallest()
  pick(tab, "Isatu")
  enter(tab, "From", "10.0")
  tab.type("Post", "at right")
  for (field, text) in [("Post’s height", "4.0"), ("Longest reach", "4.5"), ("Mark", "1")] {
    enter(tab, field, text)
  }

  tab.click("Rig")
  for trader in ["Isatu", "Fatmata"] { set_awning(tab, trader, 400, 5, 45) }
  watch_to_the_end(tab)
  tab.click(
    css(
      ".sentence",
      text: "Isatu’s awning stopped against Fatmata’s awning, after 4.3 m of its 4.5 m.",
    )
  )
  expect tab.texts(css(".callout text")).has("Blocked")
  top = tab.bounding_box(css(".street")).y
  expect tab.bounding_boxes(css(".awning, .callout rect")).all(it => it.y >= top)
}

test "in the taller picture, a sign lands where it's dropped and has its handle there" {
  tab = tallest()
  grab(tab, "Add a sign")
  tab.point_at(picture, 900.0, -400.0)
  tab.pointer_up()
  expect (tab.value("From"), tab.value("Top")) == ("8.5", "4.0")
  (handle, sign) = (tab.bounding_box(css(".hold-whole.chosen")), tab.bounding_box(css(".sign")))
  expect (handle.y + handle.height / 2.0 - sign.y - sign.height / 2.0).abs() < 2.0
}
