import test_tabs { BrowserTab, css, open_tab, role, wait }
import ./steps { open_phone }

with test_tabs

const small_picture = role(:img, "The whole street")

fn wharf_on_a_phone() -> BrowserTab {
  tab = open_phone()
  tab.click("King Jimmy Wharf")
  tab
}

fn tap_at(tab: BrowserTab, x: F64) {
  tab.finger_down(small_picture, x, -200.0)
  tab.finger_up()
}

fn is_in_view(tab: BrowserTab, stall: Int) -> Bool {
  goods = tab.bounding_box(css(".street .stall-{stall} rect.cloth"))
  10.0 <= goods.x and goods.x + goods.width <= 380.0
}

test "on a phone, the small picture shows all five stalls, and scrolls to where it's tapped" {
  tab = wharf_on_a_phone()
  goods = tab.bounding_boxes(css(".overview .goods"))
  expect goods.size == 5 and goods.all(it => 0.0 < it.x and it.x + it.width < 390.0)
  expect is_in_view(tab, 0) and not is_in_view(tab, 4)

  tap_at(tab, 1380.0)
  expect is_in_view(tab, 4) and not is_in_view(tab, 0)
  wait(100ms)
  expect tab.attribute(css(".overview .window"), "x")?.to_float() is some(x) and 790.0 < x < 805.0
  marked = tab.bounding_box(css(".overview .window"))
  expect goods.map(it => it.overlaps(marked)) == [false, false, true, true, true]
  expect (marked.x + marked.width - 195.0 - 152.0).abs() < 4.0
  tap_at(tab, 800.0)
  expect is_in_view(tab, 2) and not is_in_view(tab, 4)
}

test "a tap holds its place against the storm's front, until the storm is next played" {
  tab = wharf_on_a_phone()
  tab.set_frame_rate(4)
  tab.click("Let the rain come")
  tap_at(tab, 1380.0)
  wait(1s)
  expect is_in_view(tab, 4)
  for button in ["Pause", "Play"] { tab.click(button) }
  wait(500ms)
  expect is_in_view(tab, 0)
}

test "the small picture shows only where the street scrolls" {
  tab = open_tab("/")
  width = each(320, 880, 920, 1280)
  tab.resize(width, 800)
  expect tab.is_visible(small_picture) == (width < 900)
  expect tab.overflows_horizontally(css(".stage")) == (width < 900)
}
