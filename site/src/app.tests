import test_tabs { css, open_tab, role }
import ./steps { open_narrow_window, watch_to_the_end }

with test_tabs

test "each street shows its own buckets, with their marks" {
  tab = open_tab("/")
  expect tab.texts(css(".bucket")) == ["40", "45", "45"]
  expect tab.attribute(css(".stall-1 .bucket"), "transform") == "translate(645 -250)"
  tab.click("Kroo Town Road")
  expect tab.texts(css(".bucket")) == ["15", "55", "50", "70"]
}

test "on a phone nothing is cut off, and the street scrolls to the chosen stall" {
  tab = open_narrow_window()
  tab.click("King Jimmy Wharf")
  tab.click(role(:button, "Mabinty"))
  expect 0.0 < tab.bounding_box(role(:button, "Mabinty’s bucket")).x < 360.0
  expect not tab.overflows_horizontally(css("html"))

  watch_to_the_end(tab)
  last_heading = tab.bounding_box(css("th:last-child"))
  expect last_heading.x + last_heading.width <= 370.0
  expect not tab.overflows_horizontally(css("html"))
}

test "choosing the street that's already open loses nothing" {
  tab = open_tab("/")
  tab.type("Reach", "25")
  tab.click("Sani Abacha Street")
  expect not tab.is_disabled("Undo")
}

test "random clicks and keys never make the page panic" {
  set_time_limit(5m)
  open_tab("/").run_random_steps(150)
}
