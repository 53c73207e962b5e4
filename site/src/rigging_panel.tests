import test_tabs { BrowserTab, css, open_tab, role, wait }
import ./rules/markets { Market }
import ./steps { watch_to_the_end }

with test_tabs

test "taking every stall's hint, from left to right, wins each street" {
  set_time_limit(120s)
  market = each(Market.all)
  tab = open_tab("/")
  tab.click(market.title)
  for stall in market.puzzle().street.stalls {
    tab.click(role(:button, stall.trader))
    tab.click("Hint")
  }

  watch_to_the_end(tab)
  expect tab.is_visible("Tɛnki! Every stall is dry.")
  expect tab.is_visible("Next street") == (market != :king_jimmy)
}

test "a hint that won't fit says so, and changes nothing" {
  tab = open_tab("/")
  tab.click("Dove Cot")
  tab.click(role(:button, "Momoh"))
  tab.click("Hint")
  expect tab.is_visible("Another stall’s bucket or roll is in Momoh’s way. Move it, and ask again.")
  expect tab.is_disabled("Undo")
}

fn hinted(trader: Str) -> Text {
  "That’s how {trader} would rig this stall. The neighbors have to match it."
}

fn refused(trader: Str) -> Text {
  "Another stall’s bucket or roll is in {trader}’s way. Move it, and ask again."
}

test "after two quick hints only the second's message shows, and no control is under it" {
  tab = open_tab("/")
  tab.resize(each(1280, 390), 800)
  tab.click("Hint")
  expect tab.is_visible(hinted("Fatmata"))
  tab.click(role(:button, "Sorie"))
  tab.click("Hint")
  expect not tab.is_visible(hinted("Fatmata"))

  message = tab.bounding_boxes(css("main *", text: hinted("Sorie")))[0]
  expect 0.0 <= message.y and message.y + message.height <= 800.0
  expect not tab.bounding_boxes(css("button, input")).any(control => control.overlaps(message))
}

test "a hint's message goes five seconds after the newest hint, or with its street" {
  tab = open_tab("/")
  for _ in 0..2 {
    tab.click("Hint")
    wait(4s)
    expect tab.is_visible(hinted("Fatmata"))
  }

  if each(true, false) { wait(1s) } else { tab.click("Big Market") }
  expect not tab.is_visible(hinted("Fatmata"))
}

// Where each control of the panel is, wherever the page has scrolled to.
fn layout(tab: BrowserTab) -> List<(F64, F64)> {
  top = tab.bounding_box(css("h1")).y
  tab.bounding_boxes(css(".panel button, .panel input")).map(it => (it.x, (it.y - top).round()))
}

test "in any window, a hint's message shows alone and whole, and covers or moves no control" {
  set_time_limit(120s)
  (width, height) = each((320, 568), (390, 800), (800, 390), (1024, 768), (1280, 800))

  // One has the hint that won't fit, and the other has the most stalls.
  market = each(Market.dove_cot, :king_jimmy)
  tab = open_tab("/")
  tab.resize(width, height)
  tab.click(market.title)
  before = layout(tab)
  stalls = market.puzzle().street.stalls
  for stall in reverse stalls {
    tab.click(role(:button, stall.trader))
    tab.click("Hint")
    messages = stalls
      .flat_map(it => [hinted(it.trader), refused(it.trader)])
      .filter(it => tab.is_visible(it))
    expect messages.size == 1 and messages[0].contains(stall.trader)

    message = tab.bounding_boxes(css("main *", text: messages[0]))[0]
    expect 0.0 <= message.x and message.x + message.width <= F64(width)
    expect 0.0 <= message.y and message.y + message.height <= F64(height)
    expect not tab.bounding_boxes(css("button, input")).any(control => control.overlaps(message))
    expect layout(tab) == before
  }
}
