import test_tabs { BrowserTab, css, open_tab, role, wait }
import ./steps { grab, picture }

with test_tabs

test "the keys start the storm, step through it and go back" {
  tab = open_tab("/")
  for key in ["r", ",", ".", ".", ".", ","] { tab.press(key) }
  expect tab.value("Time") == "2"
  tab.press("p")
  expect tab.is_visible("Pause")
  tab.press("r")
  expect tab.is_visible("Let the rain come")
}

test "the key for Undo does nothing while a storm is showing" {
  tab = open_tab("/")
  tab.type("Reach", "25")
  for key in ["r", "ctrl+z", "r"] { tab.press(key) }
  expect tab.value("Reach") == "25"
  tab.press("ctrl+z")
  expect tab.value("Reach") == "28"
}

test "a storm that starts in the middle of a drag drops the drag" {
  tab = open_tab("/")
  grab(tab, "Sorie’s bucket")
  tab.point_at(picture, 595.0, -165.0)
  expect tab.value("Bucket position") == "59"
  tab.press("r")
  tab.pointer_up()
  tab.press("r")
  expect tab.value("Bucket position") == "64" and tab.count(css(".cord-range")) == 0
}

test "a storm that starts in the middle of a slide ends the slide" {
  tab = open_tab("/")
  tab.fire_event("Bucket height", "pointerdown")
  tab.type("Bucket height", "340")
  for key in ["r", "r"] { tab.press(key) }
  expect tab.value("Bucket height") == "380"
  tab.type("Bucket height", "370")
  expect tab.value("Bucket height") == "330"
}

test "the help opens by its button or its key, and closes again" {
  tab = open_tab("/")
  tab.click("How to play")
  tab.click("Got it")
  expect not tab.is_visible("Got it")
  tab.press("?")
  expect tab.is_visible("Got it")
}

fn hold_key(tab: BrowserTab, key: Str, repeats: Int) {
  tab.key_down(key)
  for _ in 0..repeats { tab.key_repeat(key) }
  tab.key_up(key)
}

test "holding R starts one storm, and holding P pauses it" {
  tab = open_tab("/")
  tab.set_frame_rate(10)
  hold_key(tab, "r", 3)
  wait(1s)
  expect tab.is_visible("Pause") and tab.value("Time") != "0"
  hold_key(tab, "p", 3)
  paused_at = tab.value("Time")
  wait(1s)
  expect tab.is_visible("Play") and tab.value("Time") == paused_at
}

// Whether the storm is showing, whether it's playing, and whether the help is open.
fn modes(tab: BrowserTab) -> List<Bool> {
  ["Back to the rigging", "Pause", "Got it"].map(button => tab.is_visible(button))
}

test "no shortcut switches a mode by being held" {
  set_time_limit(120s)
  tab = open_tab("/")
  if each(false, true) { tab.press("r") }
  keys = each(all).keys.replace("mod", "ctrl").split('+').list()
  for key in keys { tab.key_down(key) }
  pressed = modes(tab)
  for _ in 0..3 {
    tab.key_repeat(keys[keys.size - 1])
    expect modes(tab) == pressed
  }
}

test "the arrow keys, Undo, Redo, the comma and the full stop all repeat" {
  tab = open_tab("/")
  tab.focus(role(:button, "Fatmata’s awning tip"))
  hold_key(tab, "left", 4)
  expect tab.value("Reach") == "23"
  tab.key_down("ctrl")
  hold_key(tab, "z", 3)
  expect tab.value("Reach") == "27"
  tab.key_down("shift")
  hold_key(tab, "z", 2)
  expect tab.value("Reach") == "24"
  for key in ["shift", "ctrl"] { tab.key_up(key) }

  tab.press("r")
  hold_key(tab, ".", 5)
  hold_key(tab, ",", 1)
  expect tab.value("Time") == "4"
}
