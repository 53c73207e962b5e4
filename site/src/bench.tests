import test_tabs { open_tab, role }
import ./rules/markets { Market }

with test_tabs

test "taking every stall's hint, from left to right, wins each street" {
  set_time_limit(120s)
  market = each(Market.all)
  tab = open_tab("/")
  tab.click(market.title)
  for stall in market.puzzle().street.stalls {
    tab.click(role(:button, stall.trader))
    tab.click("Hint")
  }

  tab.click("Let the rain come")
  tab.click("Skip to the end")
  expect tab.is_visible("Tɛnki! Every stall is dry.")
  expect tab.is_visible("Next street") == (market != :king_jimmy)
}

test "a hint that won't fit says so, and changes nothing" {
  tab = open_tab("/")
  tab.click("Dove Cot")
  tab.click(role(:button, "Momoh"))
  tab.click("Hint")
  expect tab.is_visible("Another stall’s bucket or roll is in Momoh’s way. Move it, and ask again.")
  expect tab.is_disabled("Undo")
}
