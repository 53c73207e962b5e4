import test_tabs { css, open_tab, role }
import ./rules/markets { Market }

with test_tabs

test "taking every stall's hint, from left to right, wins each street" {
  set_time_limit(120s)
  market = each(Market.all)
  tab = open_tab("/")
  tab.click(market.title)
  for stall in market.puzzle().street.stalls {
    tab.click(role(:button, stall.trader))
    tab.click("Hint")
  }

  tab.click("Let the rain come")
  tab.click("Skip to the end")
  expect tab.is_visible("Tɛnki! Every stall is dry.")
  expect tab.is_visible("Next street") == (market != :king_jimmy)
}

test "a hint that won't fit says so, and changes nothing" {
  tab = open_tab("/")
  tab.click("Dove Cot")
  tab.click(role(:button, "Momoh"))
  tab.click("Hint")
  expect tab.is_visible("Another stall’s bucket or roll is in Momoh’s way. Move it, and ask again.")
  expect tab.is_disabled("Undo")
}

fn hinted(trader: Str) -> Text {
  "That’s how {trader} would rig this stall. The neighbors have to match it."
}

test "after two quick hints only the second's message shows, and no control is under it" {
  tab = open_tab("/")
  tab.resize(each(1280, 390), 800)
  tab.click("Hint")
  expect tab.is_visible(hinted("Fatmata"))
  tab.click(role(:button, "Sorie"))
  tab.click("Hint")
  expect not tab.is_visible(hinted("Fatmata"))

  message = tab.bounding_box(css("main *", text: hinted("Sorie")))
  expect 0.0 <= message.y and message.y + message.height <= 800.0
  expect not tab.bounding_boxes(css("button, input")).any(control => control.overlaps(message))
}
