import test_tabs { BrowserTab, css, open_tab }

with test_tabs

// Where each piece of a path begins, across the picture.
fn starts(tab: BrowserTab, selector: Str) -> List<Int> {
  path = tab.attribute(css(selector), "d") else panic("it isn't a path")
  path.split('M').list().filter_map(piece => piece.cut(' ').0.to_int())
}

test "a planned awning is drawn from its own post, as far as its reach" {
  tab = open_tab("/")
  expect starts(tab, ".stall-2 .planned .pale") == [1050, 1070, 1090, 1110, 1130, 1150, 1170]
}

test "rain is drawn behind the front, and runoff gets ahead of it" {
  tab = open_tab("/")
  tab.click("Let the rain come")
  tab.type("Time", "220")

  // The front is at 550, and Fatmata's awning drips at 595.
  expect starts(tab, ".rain").max() is some(x) and 500 < x < 550
  expect starts(tab, ".runoff").max() is some(tip) and 590 < tip < 610
}

test "wet goods are drawn soaked, and a bucket shows how full it got" {
  tab = open_tab("/")
  tab.click("Kroo Town Road")
  tab.click("Let the rain come")
  tab.click("Skip to the end")
  expect tab.count(css(".stall-0 .soaked")) == 0 and tab.count(css(".stall-1 .soaked")) == 3

  // 47 drops of 70 fill 20 cm of a bucket that's 30 deep.
  expect (tab.attribute(css(".stall-3 .water"), "d") else "").contains(" 10 H")
  expect tab.count(css(".rainbow")) == 0
}
