import test_tabs { BrowserTab, css, open_tab, role }
import ./rules/markets { Market }
import ./steps { grab, open_narrow_window, open_phone, open_touch_screen, picture }

with test_tabs

fn point(tab: BrowserTab, x: F64, height: F64) { tab.point_at(picture, x, -height) }

fn readings(tab: BrowserTab) -> Text { tab.texts(css(".reading")).join(", ") }

test "the bucket, the tip and the roll each follow the pointer" {
  tab = open_tab("/")
  grab(tab, "Sorie’s bucket")
  point(tab, 595.0, 165.0)
  expect tab.attribute(css(".cord-range"), "x") == "530"
  tab.pointer_up()
  expect readings(tab) == "3.0 m, 2.8 m, 30% down, 5.9 m, 1.8 m"

  grab(tab, "Sorie’s awning tip")
  point(tab, 885.0, 337.0)
  tab.pointer_up()
  grab(tab, "Sorie’s awning roll")
  point(tab, 700.0, 247.0)
  tab.pointer_up()
  expect readings(tab) == "2.5 m, 2.1 m, 20% up, 5.9 m, 1.8 m"
}

test "a bucket stops at the end of its cord, and won't go into the goods" {
  tab = open_tab("/")
  grab(tab, "Sorie’s bucket")
  point(tab, 100.0, 385.0)
  point(tab, 780.0, 60.0)
  tab.pointer_up()
  expect readings(tab) == "3.0 m, 2.8 m, 30% down, 5.4 m, 4.0 m"
}

test "a whole drag is one step to undo" {
  tab = open_tab("/")
  grab(tab, "Sorie’s bucket")
  point(tab, 615.0, 195.0)
  point(tab, 595.0, 165.0)
  tab.pointer_up()
  tab.click("Undo")
  expect readings(tab) == "3.0 m, 2.8 m, 30% down, 6.4 m, 2.5 m" and tab.is_disabled("Undo")
}

test "Escape puts back what's being dragged" {
  tab = open_tab("/")
  grab(tab, "Sorie’s bucket")
  point(tab, 595.0, 165.0)
  tab.press("escape")
  point(tab, 585.0, 165.0)
  tab.pointer_up()
  expect readings(tab) == "3.0 m, 2.8 m, 30% down, 6.4 m, 2.5 m"
}

test "a finger drags a bucket" {
  tab = open_phone()
  tab.finger_down(role(:button, "Fatmata’s bucket"), 15.0, 15.0)
  tab.finger_move(picture, 205.0, -185.0)
  tab.finger_up()
  expect readings(tab) == "3.0 m, 2.8 m, 30% down, 2.0 m, 2.0 m"
}

test "a second finger neither moves nor drops what the first is dragging" {
  tab = open_touch_screen()
  tab.finger_down(role(:button, "Fatmata’s bucket"), 15.0, 15.0)
  tab.finger_down(role(:button, "Sorie’s bucket"), 15.0, 15.0, finger: 2)
  tab.finger_move(picture, 205.0, -185.0, finger: 2)
  tab.finger_up(finger: 2)
  expect readings(tab) == "3.0 m, 2.8 m, 30% down, 2.7 m, 3.0 m"
  expect tab.count(css(".cord-range")) == 1
}

test "the arrow keys move a handle the way that they point" {
  tab = open_tab("/")
  tab.click("Big Market")

  // Yeabu's awning opens to the left.
  tab.press_in(role(:button, "Yeabu’s awning tip"), "left")
  tab.press("up")
  tab.press_in(role(:button, "Yeabu’s awning roll"), "down")
  tab.press("left")
  tab.press_in(role(:button, "Yeabu’s bucket"), "right")
  tab.press("down")
  expect readings(tab) == "2.4 m, 1.9 m, 10% down, 11.5 m, 1.7 m"
}

fn is_focus_in_view(tab: BrowserTab) -> Bool {
  (handle, stage) = (tab.bounding_box(css(":focus")), tab.bounding_box(css(".stage")))
  stage.x - 1.0 <= handle.x and handle.x + handle.width <= stage.x + stage.width + 1.0
}

test "in a narrow window, the street scrolls after a bucket that the arrow keys are moving" {
  tab = open_narrow_window()
  tab.click("Bombay Street")
  tab.focus(role(:button, "Brima’s bucket"))
  for _ in 0..23 { tab.press("left") }
  expect tab.value("Bucket position") == "12" and is_focus_in_view(tab)
}

test "in a narrow window, every handle shows when Tab reaches it and when a key moves it" {
  set_time_limit(120s)
  tab = open_narrow_window()
  tab.click(each(Market.all).title)
  tab.focus("Let the rain come")
  for _ in 0..tab.count(css(".handles button")) {
    for key in ["tab", "left"] {
      tab.press(key)
      expect is_focus_in_view(tab)
    }
  }
}
