import test_tabs { BrowserTab, css, open_tab }
import ./rules/markets { Market }
import ./steps { after_storm }

with test_tabs

fn path(tab: BrowserTab, selector: Str) -> Text {
  tab.attribute(css(selector), "d") else panic("it isn't a path")
}

// Where each piece of a path begins, across the picture.
fn starts(tab: BrowserTab, selector: Str) -> List<Int> {
  path(tab, selector).split('M').list().filter_map(piece => piece.cut(' ').0.to_int())
}

test "a planned awning is drawn from its own post, as far as its reach" {
  tab = open_tab("/")
  expect starts(tab, ".stall-2 .planned .pale") == [1050, 1070, 1090, 1110, 1130, 1150, 1170]
}

test "rain is drawn behind the front, and runoff gets ahead of it" {
  tab = open_tab("/")
  tab.click("Let the rain come")
  tab.type("Time", "220")

  // The front is at 550, and Fatmata's awning drips at 595.
  expect starts(tab, ".rain").max() is some(x) and 500 < x < 550
  expect starts(tab, ".runoff").max() is some(tip) and 590 < tip < 610
}

test "wet goods are drawn soaked, and a bucket shows how full it got" {
  tab = after_storm(:kroo_town)
  expect tab.count(css(".stall-0 .soaked")) == 0 and tab.count(css(".stall-1 .soaked")) == 3

  // 47 drops of 70 fill 20 cm of a bucket that's 30 deep.
  expect (tab.attribute(css(".stall-3 .water"), "d") else "").contains(" 10 H")
  expect tab.count(css(".rainbow")) == 0
}

fn kroo_town_at(tick: Int) -> BrowserTab {
  tab = open_tab("/")
  tab.click("Kroo Town Road")
  tab.click("Let the rain come")
  tab.type("Time", "{tick}")
  tab
}

test "the roof, a sign, goods and canvas are drawn where the rain meets them" {
  tab = kroo_town_at(300)

  // The roof falls 3 cm in each of columns 0 to 12, and the sign is over columns 59 to 70.
  expect path(tab, ".solid.roof") == "M0 -421.5 l130 39 v8 l-130 -39 z"
  expect path(tab, ".solid.sign") == "M590 -320 l120 0 v40 l-120 0 z"

  // Alusine's rice is in columns 50 to 64.
  expect tab.attribute(css(`.stall-1 [transform="translate(500 0)"] > .cloth`), "width") == "150"

  // His roll is 320 cm up in column 47, and his canvas falls 1 cm a column.
  expect tab.attribute(css(".stall-1 .awning > g"), "transform") == "translate(475 -317)"
  stripes = path(tab, ".stall-1 .awning > path.pale")
  expect stripes.starts_with("M470 -320.5 l10 1 ") and stripes.contains("M570 -310.5 l10 1 ")
}

test "only a released cord sags, and a bucket that has poured is drawn empty" {
  tab = kroo_town_at(0)
  taut = [0, 1, 2].map(stall => path(tab, ".stall-{stall} .cord"))
  empty = path(tab, ".stall-0 .water")
  tab.click("Skip to the end")
  expect [0, 1, 2].filter(stall => path(tab, ".stall-{stall} .cord") != taut[stall]) == [0, 1]
  expect path(tab, ".stall-0 .water") == empty
}

test "goods are shown wet from their very first drop, and not before" {
  // Hawa's first drop lands in column 80, and its splash starts 8 cm to the left.
  tab = kroo_town_at(363)
  expect tab.texts(css(".wetness"))[2] == "dry"
  expect tab.count(css(".stall-2 .soaked")) == 0 and not starts(tab, ".splashes").has(805 - 8)
  tab.type("Time", "364")
  expect tab.texts(css(".wetness"))[2] == "1 drop"
  expect tab.count(css(".stall-2 .soaked")) == 3 and starts(tab, ".splashes").has(805 - 8)
}

test "the tip of the highest canvas shows in front of the cloud" {
  tab = open_tab("/")
  tab.click("King Jimmy Wharf")
  for (slider, value) in [("Height", "400"), ("Slope", "5"), ("Reach", "30")] {
    tab.type(slider, value)
  }

  tab.click("Let the rain come")
  tab.type("Time", "300")

  // The tip is in column 41. Pointing at it fails if something else is in front.
  expect starts(tab, ".stall-0 .awning > path.pale").last() == 410
  canvas = css(".stall-0 .awning > path.pale")
  tab.point_at(canvas, tab.bounding_box(canvas).width - 4.0, 5.0)
}

test "no cloud or shadow is drawn over any awning or bucket" {
  tab = kroo_town_at(300)
  expect tab.count(css(":has(.awning, .bucket) ~ .overcast")) == 0
  expect tab.count(css(".overcast ~ * :is(.awning, .bucket)")) == 2 * 4
}

fn are_labels_whole(tab: BrowserTab) -> Bool {
  whole = tab.bounding_box(css(".street"))
  tab.bounding_boxes(css(".callout :is(rect, text)"))
    .all(label => whole.x <= label.x and label.x + label.width <= whole.x + whole.width)
}

test "the label of a release at the very end of the street isn't cut off" {
  tab = after_storm(:king_jimmy, settings: Market.king_jimmy.puzzle().answer)
  tab.click(css(".sentence", text: "Mabinty’s bucket reached its mark of 45."))
  expect are_labels_whole(tab)
}

test "every incident's label is whole, in every street" {
  set_time_limit(120s)
  market = each(Market.all)
  tab = after_storm(market, settings: each(market.puzzle().start, market.puzzle().answer))
  for row in 1..=tab.count(css(".incidents li")) {
    tab.click(css(".incidents li:nth-child({row}) button"))
    expect are_labels_whole(tab)
  }
}

test "no two streets have the same sky, or the same things under it" {
  tab = open_tab("/")
  var skies = Set<Text?>(), shapes = Set<Int>()
  for market in Market.all {
    tab.click(market.title)
    expect tab.attribute(css(".backdrop"), "data-market") == market.name
    skies.add(tab.attribute(css("#sky :first-child"), "stop-color"))
    shapes.add(tab.count(css(".backdrop *")))
  }

  expect (skies.size, shapes.size) == (6, 6)
}
