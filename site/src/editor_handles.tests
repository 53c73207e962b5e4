import test_tabs { BrowserTab, css, role }
import ./steps {
  advice, all_saved, best_canvas, editing, editing_won_street, enter, grab, open_own, open_phone,
  pick, picture, refusal, sleep_through, things,
}

with test_tabs

// Takes hold of a handle, and moves it by this many centimeters without letting go.
fn pull(tab: BrowserTab, handle: Str, right: F64, up: F64) {
  size = tab.bounding_box(role(:button, handle))
  scale = tab.bounding_box(picture).width / 1400.0
  from = tab.bounding_box(css(".street"))
  (x, y) = (size.x + size.width / 2.0 - from.x, size.y + size.height / 2.0 - from.y)
  grab(tab, handle)
  for part in [0.5, 1.0] {
    tab.point_at(css(".street"), x + right * scale * part, y - up * scale * part)
  }
}

fn move(tab: BrowserTab, handle: Str, right: F64, up: F64) {
  pull(tab, handle, right, up)
  tab.pointer_up()
}

test "dragging moves and resizes a stall, its post and a gutter, each as one step to undo" {
  tab = editing()
  before = all_saved(tab)
  move(tab, "Isatu’s stall, position", 50.0, 30.0)
  expect advice(tab) == "Isatu’s stall is from 11.2 m to 12.8 m."
  move(tab, "Isatu’s stall, left end", 30.0, 0.0)
  move(tab, "Isatu’s stall, right end", 40.0, 0.0)
  move(tab, "Isatu’s stall, post’s top", 0.0, 60.0)
  expect advice(tab) == "Isatu’s stall is from 11.5 m to 13.2 m."
    and tab.value("Post’s height") == "4.0"
  expect tab.attribute(css(".stall-2 .bucket"), "transform") == "translate(1035 -180)"

  move(tab, "Gutter, position", 300.0, 50.0)
  move(tab, "Gutter, left end", -100.0, 0.0)
  move(tab, "Gutter, right end", 200.0, 0.0)
  expect advice(tab) == "Gutter is from 3.2 m to 7.7 m." and tab.value("Top") == "4.1"
  for _ in 0..7 { tab.click("Undo") }
  expect all_saved(tab) == before and tab.is_disabled("Undo")
}

test "a stall that's dragged past the others stays in hand" {
  tab = editing()
  move(tab, "Fatmata’s stall, position", 540.0, 0.0)
  expect things(tab) == ["Sorie", "Fatmata", "Isatu", "Gutter"]
  tab.press("right")
  expect advice(tab) == "Fatmata’s stall is from 9.0 m to 10.6 m."
  expect tab.is_focused(role(:button, "Fatmata’s stall, position"))
}

test "a drag that ends where it's refused, or is interrupted, changes nothing" {
  tab = editing()
  before = all_saved(tab)
  pull(tab, "Sorie’s stall, position", 300.0, 0.0)
  reason = "There’s no room: Isatu’s rice would overlap Sorie’s gara cloth."
  expect refusal(tab) == reason
  key = each("", "escape", "r")
  if key != "" {
    tab.point_at(picture, 845.0, -50.0)
    expect advice(tab) == "Sorie’s stall is from 7.6 m to 9.2 m."
    tab.press(key)
  }

  tab.pointer_up()
  if key == "r" { tab.click("Edit") }
  expect all_saved(tab) == before and tab.is_disabled("Undo")
  expect refusal(tab) == if key == "" { reason } else { "" }
  expect tab.attribute(css(".stall-1 .bucket"), "transform") == "translate(645 -250)"
}

test "a drag is dropped if the tab slept through another's edit during it" {
  tab = editing()
  pull(tab, "Isatu’s stall, position", 50.0, 0.0)
  sleep_through(tab, other => {
    open_own(other, 1)
    for button in ["Edit", "Remove"] { other.click(button) }
  })

  before = all_saved(tab)
  tab.pointer_up()
  expect all_saved(tab) == before and things(tab) == ["Sorie", "Isatu", "Gutter"]
}

test "things are added by dragging them in, and removed by dragging them out" {
  tab = editing()
  for (kind, x, height) in [
    ("sign", 1000.0, 420.0), ("stall", 1320.0, 50.0), ("gutter", 600.0, 400.0),
  ] {
    grab(tab, "Add a {kind}")
    tab.point_at(picture, x, -height)
    expect advice(tab).lower_ascii().contains(kind)
    tab.pointer_up()
  }

  expect things(tab) == ["Fatmata", "Sorie", "Isatu", "Saidu", "Gutter 1", "Gutter 2", "OPEN sign"]
  expect advice(tab) == "Gutter 2 is from 5.2 m to 6.7 m." and tab.value("Top") == "4.0"

  // One that's dropped outside the picture isn't added.
  tab.drag("Add a sign", css("h1"))
  tab.drag(role(:button, "Sorie’s stall, position"), "Remove")
  tab.drag(role(:button, "Gutter 1, position"), "Remove")
  expect things(tab) == ["Fatmata", "Isatu", "Saidu", "Gutter", "OPEN sign"]
}

test "the keyboard alone adds, moves, resizes and removes" {
  tab = editing()
  tab.focus("Let the rain come")
  for key in ["tab", "right", "right", "tab", "left", "tab", "left", "tab", "up"] { tab.press(key) }
  expect advice(tab) == "Fatmata’s stall is from 3.6 m to 5.2 m."
    and tab.value("Post’s height") == "3.5"
  for key in ["tab", "delete"] { tab.press(key) }
  expect things(tab) == ["Fatmata", "Isatu", "Gutter"]
    and tab.is_focused(role(:button, "Isatu’s stall, position"))

  // The sign passes over the gutter, and so comes before it.
  tab.press_in("Add a sign", "enter")
  enter(tab, "Top", "4.3")
  enter(tab, "From", "1.4")
  tab.focus(role(:button, "Gutter, position"))
  for key in ["right", "right", "right", "right", "up"] { tab.press(key) }
  expect things(tab)[2..] == ["OPEN sign", "Gutter"] and tab.value("Top") == "3.7"
  expect advice(tab) == "Gutter is from 1.6 m to 3.1 m."
  for _ in 0..3 { tab.press("up") }
  expect refusal(tab) == "There’s no room: the gutter would overlap the OPEN sign."
}

test "on a phone a finger moves a stall, and a tap doesn't lose what was being typed" {
  tab = open_phone()
  tab.click("Make a street")
  tab.type("Trader", "Sia")
  tab.tap(role(:button, "Gutter, position"))
  expect things(tab)[0] == "Sia" and advice(tab) == "Gutter is from 1.2 m to 2.7 m."

  handle = role(:button, "Sia’s stall, position")
  tab.finger_down(handle, 20.0, 20.0)
  tab.finger_move(handle, 51.0, 20.0)
  tab.finger_up()
  expect advice(tab) == "Sia’s stall is from 4.0 m to 5.6 m."
  expect not tab.overflows_horizontally(css("html"))
}

test "choosing an incident while editing shows the replay, and nothing can be edited" {
  set_time_limit(120s)
  tab = editing_won_street()
  before = all_saved(tab)
  tab.click(role(:button, "Sorie’s stall, position"))
  expect tab.count(css(".holds button")) == 15 and tab.has_text(css(".banner"), "Drag")
  tab.click(css(".incidents li:nth-child(2) button"))
  expect tab.texts(css(".clock")) == ["6.3 s"]
  expect tab.count(css(".holds button")) == 0 and not tab.has_text(css(".banner"), "Drag")

  tab.point_at(picture, 795.0, -50.0)
  tab.pointer_down()
  tab.point_at(picture, 845.0, -50.0)
  tab.pointer_up()
  for key in ["right", "delete"] { tab.press(key) }
  expect all_saved(tab) == before

  tab.click("Edit")
  expect things(tab) == ["Fatmata", "Sorie", "Isatu", "Gutter"] and best_canvas(tab) == "6.7 m"
  expect advice(tab) == "Sorie’s stall is from 7.1 m to 8.7 m."
}

test "undoing a move past a neighbor leaves the same thing chosen, and in hand" {
  tab = editing()
  enter(tab, "From", "9.0")
  tab.click("Undo")
  expect advice(tab) == "Fatmata’s stall is from 3.5 m to 5.1 m."

  tab.click("Add a sign")
  enter(tab, "Top", "2.0")
  enter(tab, "From", "1.2")
  tab.focus(role(:button, "OPEN sign, position"))
  for key in ["right", "ctrl+z", "down"] { tab.press(key) }
  expect advice(tab) == "OPEN sign is from 1.2 m to 2.1 m." and tab.value("Top") == "1.9"
}

test "Escape takes back a gutter that's being dragged in" {
  tab = editing()
  before = all_saved(tab)
  grab(tab, "Add a gutter")
  tab.point_at(picture, 900.0, -400.0)
  expect advice(tab) == "Gutter 2 is from 8.2 m to 9.7 m."
  tab.press("escape")
  tab.pointer_up()
  expect things(tab) == ["Fatmata", "Sorie", "Isatu", "Gutter"]
  expect all_saved(tab) == before and tab.is_disabled("Undo")
}

test "a drop on Remove takes what was dragged or nothing, if the tab slept through a removal" {
  (dragged, removed) = (each("Fatmata", "Gutter"), each("Fatmata", "Sorie", "Gutter"))
  tab = editing()
  grab(tab, if dragged == "Gutter" { "Gutter, position" } else { "Fatmata’s stall, position" })
  tab.hover("Remove")
  sleep_through(tab, other => {
    open_own(other, 1)
    other.click("Edit")
    pick(other, removed)
    other.click("Remove")
  })

  before = things(tab)
  tab.pointer_up()
  expect things(tab) == before.filter(it => it != removed and it != dragged)
}
