import test_tabs { BrowserTab, css, open_blank_tab, open_tab, role, wait }
import ./steps { best_canvas, rig_lean, stars_on_tabs, take_every_hint, watch_to_the_end }

with test_tabs

// Each stall's height, reach, slope, bucket position and bucket height, on Sani Abacha Street.
const first_rig = "300 28 -3 27 300, 300 28 -3 64 250, 300 14 -3 95 180"
const lean_rig = "300 23 -3 27 300, 300 23 -3 54 180, 300 21 -3 90 180"
const hinted_rig = "300 28 -3 27 300, 300 28 -3 59 180, 300 24 -3 95 180"

fn slider_values(tab: BrowserTab) -> Text {
  var stalls = List<Text>()
  for trader in ["Fatmata", "Sorie", "Isatu"] {
    tab.click(role(:button, trader))
    sliders = ["Height", "Reach", "Slope", "Bucket position", "Bucket height"]
    stalls.push(sliders.map(slider => tab.value(slider)).join(" "))
  }

  stalls.join(", ")
}

// Runs a storm to its end, goes back to the rigging, and returns the verdict's heading.
fn verdict_heading(tab: BrowserTab) -> Text {
  watch_to_the_end(tab)
  heading = tab.texts(css(".verdict h2")).join("")
  tab.click("Back to the rigging")
  heading
}

fn win(tab: BrowserTab) { expect verdict_heading(tab) == "Tɛnki! Every stall is dry." }

// After a reload, the page opens at a street that has no star.
fn reload(tab: BrowserTab) {
  tab.reload()
  tab.click(css("[role=tab]:first-child"))
}

test "there's no best rig at first, or after a wet storm" {
  tab = open_tab("/")
  expect tab.is_disabled("Best rig")
  expect verdict_heading(tab) == "Ay bo! 419 drops on the goods."
  expect tab.is_disabled("Best rig") and best_canvas(tab) == ""
  tab.type("Reach", "25")
  expect tab.is_disabled("Best rig")
}

test "the best rig outlasts Start over, another street and a reload, and is one step to undo" {
  set_time_limit(120s)
  tab = open_tab("/")
  take_every_hint(tab)
  win(tab)
  expect stars_on_tabs(tab) == 1 and tab.is_visible("Your best rig uses 8.0 m")
  rig_lean(tab)
  win(tab)
  expect (stars_on_tabs(tab), best_canvas(tab)) == (2, "6.7 m") and tab.is_disabled("Best rig")

  tab.click("Start over")
  tab.click("Big Market")
  expect tab.is_disabled("Best rig") and best_canvas(tab) == ""
  reload(tab)
  expect best_canvas(tab) == "6.7 m"
  tab.click("Best rig")
  expect slider_values(tab) == lean_rig and tab.is_disabled("Best rig")
  tab.click("Undo")
  expect slider_values(tab) == first_rig and tab.is_disabled("Undo")
}

test "more canvas, a wet storm and a tie each leave the best rig as it was" {
  set_time_limit(120s)
  tab = open_tab("/")
  rig_lean(tab)
  win(tab)
  for (slider, value, verdict) in [
    ("Reach", "22", "Tɛnki! Every stall is dry."),
    ("Reach", "14", "Ay bo! 232 drops on the goods."),
    ("Height", "290", "Tɛnki! Every stall is dry."),
  ] {
    tab.type(slider, value)
    expect verdict_heading(tab) == verdict
    tab.click("Best rig")
    expect slider_values(tab) == lean_rig
  }
}

test "a street with stars from before gets its next dry rig as its best, and keeps the stars" {
  tab = open_blank_tab()
  tab.store(:local, "records", `{"least":{"sani_abacha":67}}`)
  tab.visit("/")
  tab.click(css("[role=tab]:first-child"))
  expect stars_on_tabs(tab) == 2 and tab.is_disabled("Best rig")
  take_every_hint(tab)
  win(tab)
  expect (stars_on_tabs(tab), best_canvas(tab)) == (2, "8.0 m")
  tab.click("Start over")
  tab.click("Best rig")
  expect slider_values(tab) == hinted_rig
}

test "the best rig is saved with the star, when the first showing ends or is left" {
  set_time_limit(120s)
  tab = open_tab("/")
  tab.set_frame_rate(4)
  rig_lean(tab)
  tab.click("Let the rain come")
  expect tab.stored(:local, "best") is none
  match each("3×", "Back to the rigging", "Dove Cot") {
    "3×" => {
      tab.click("3×")
      wait(8s)
    }
    way_out => tab.click(way_out)
  }

  reload(tab)
  expect (stars_on_tabs(tab), best_canvas(tab)) == (2, "6.7 m")
}

test "of two tabs' storms at once, the leaner rig is kept, whichever ends first" {
  set_time_limit(120s)
  (lean, hinted) = (open_tab("/"), open_tab("/"))
  rig_lean(lean)
  lean.click("Let the rain come")
  take_every_hint(hinted)
  hinted.click("Let the rain come")
  for tab in each([lean, hinted], [hinted, lean]) { tab.click("Skip to the end") }
  for tab in [lean, hinted] {
    reload(tab)
    expect (stars_on_tabs(tab), best_canvas(tab)) == (2, "6.7 m")
  }

  hinted.click("Best rig")
  expect slider_values(lean) == lean_rig
}

// Saves what another tab would on winning with the lean rig, without this one hearing of it.
fn sleep_through_a_lean_win(tab: BrowserTab) {
  other = open_tab("/", browser: "other")
  rig_lean(other)
  win(other)
  for key in other.stored_keys(:local) {
    tab.store(:local, key, other.stored(:local, key), is_heard: false)
  }
}

test "a tab that slept through a leaner win doesn't replace it" {
  set_time_limit(120s)
  tab = open_tab("/")
  sleep_through_a_lean_win(tab)
  take_every_hint(tab)
  win(tab)
  reload(tab)
  tab.click("Best rig")
  expect slider_values(tab) == lean_rig and stars_on_tabs(tab) == 2
}

test "a tab that slept through a leaner win puts that one back" {
  set_time_limit(120s)
  tab = open_tab("/")
  take_every_hint(tab)
  win(tab)
  tab.click("Start over")
  sleep_through_a_lean_win(tab)
  tab.click("Best rig")
  expect slider_values(tab) == lean_rig and best_canvas(tab) == "6.7 m"
}

test "a best rig that can't be saved lasts for the session" {
  tab = open_tab("/")
  tab.set_storage_full(true)
  rig_lean(tab)
  win(tab)
  tab.click("Start over")
  tab.click("Best rig")
  expect slider_values(tab) == lean_rig
}

test "a damaged best rig counts as none, costs no stars, and gives way to the next dry one" {
  set_time_limit(120s)
  tab = open_tab("/")
  rig_lean(tab)
  win(tab)
  text = tab.stored(:local, "best") else panic("it was just saved")

  // The last of these fits, but leaves Isatu's rice in the rain.
  tab.store(
    :local,
    "best",
    text.replace(`"reach":21`, each(`"reach":`, `"reach":2.1`, `"reach":99`, `"reach":14`)),
  )
  reload(tab)
  take_every_hint(tab)
  expect (stars_on_tabs(tab), best_canvas(tab)) == (2, "") and tab.is_disabled("Best rig")
  win(tab)
  expect (stars_on_tabs(tab), best_canvas(tab)) == (2, "8.0 m")
}

test "a win that couldn't be saved doesn't later replace another tab's leaner one" {
  set_time_limit(120s)
  tab = open_tab("/")
  take_every_hint(tab)
  tab.set_storage_full(true)
  win(tab)
  tab.set_storage_full(false)
  sleep_through_a_lean_win(tab)
  take_every_hint(tab)
  win(tab)
  reload(tab)
  expect (stars_on_tabs(tab), best_canvas(tab)) == (2, "6.7 m")
}
