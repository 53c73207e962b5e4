import test_tabs { css, open_tab, role }
import ./steps { chosen, watch_to_the_end }

with test_tabs

test "the sliders show and change only the chosen stall" {
  tab = open_tab("/")
  tab.click(role(:button, "Isatu"))
  expect tab.texts(css(".reading")) == ["3.0 m", "1.4 m", "30% down", "9.5 m", "1.8 m"]
  expect tab.value("Bucket position") == "95"
  tab.type("Height", "250")
  tab.type("Slope", "2")
  expect tab.texts(css(".reading")) == ["2.5 m", "1.4 m", "20% up", "9.5 m", "1.8 m"]
  tab.click(role(:button, "Sorie"))
  expect tab.texts(css(".reading")) == ["3.0 m", "2.8 m", "30% down", "6.4 m", "2.5 m"]
}

test "following the first street's advice keeps everyone dry" {
  tab = open_tab("/")
  tab.click(role(:button, "Sorie"))
  expect tab.is_visible("Releases at 45 drops. Nothing drips into it.")
  tab.type("Bucket height", "180")
  tab.type("Bucket position", "59")
  expect tab.is_visible("Releases at 45 drops. Fed by Fatmata’s awning.")

  tab.click(role(:button, "Isatu"))
  expect tab.is_visible("Fully open, it drips on Isatu’s rice.")

  // The tip is 13 columns from the post, so its underside is at 300 - 13 * 3 - 6.
  expect tab.attribute(css(".on-goods .fall"), "d") == "M1175 -255 V-100"
  tab.type("Reach", "21")
  expect tab.is_visible("Fully open, it drips on the road.") and tab.count(css(".on-goods")) == 0

  watch_to_the_end(tab)
  expect tab.texts(css(".wetness")) == ["dry", "dry", "dry"]
}

test "a tip that's buried in the goods isn't said to drip on the road" {
  tab = open_tab("/")
  lines = tab.count(css(".drip"))
  tab.type("Height", "170")
  tab.type("Slope", "-5")
  tab.type("Reach", "19")
  expect tab.texts(css(".note"))[0] == "Would run into Fatmata’s peppers."
  expect tab.count(css(".drip")) == lines - 1
}

test "a slider springs back if its bucket would be inside the goods" {
  tab = open_tab("/")
  tab.type("Bucket position", "40")
  tab.type("Bucket height", "100")
  expect tab.value("Bucket height") == "300"
}

test "a street with fewer stalls can be opened while the last one is chosen" {
  tab = open_tab("/")
  tab.click("King Jimmy Wharf")
  tab.click(role(:button, "Mabinty"))
  tab.click("Big Market")
  expect chosen(tab) == ["Mariama"]
}

test "a bucket that's slid slowly through a gutter crosses it once" {
  tab = open_tab("/")
  track = tab.bounding_box("Bucket height").width
  var heights = List<Text>()
  for hundredth in 71..=85 {
    tab.point_at("Bucket height", track * F64(hundredth) / 100.0, 8.0)
    if heights.is_empty() { tab.pointer_down() }
    if heights.last() != tab.value("Bucket height") { heights.push(tab.value("Bucket height")) }
  }

  expect heights == ["330", "380"]
}

// Between them, these pass through gutters, a bucket, a roll and a sign.
test "a slider never moves against the pointer, whatever is in its way" {
  set_time_limit(120s)
  (market, trader, slider, step) = each(
    ("Dove Cot", "Momoh", "Bucket height", 10),
    ("Sani Abacha Street", "Fatmata", "Bucket position", 1),
    ("Bombay Street", "Brima", "Bucket position", 1),
    ("Bombay Street", "Tamba", "Bucket height", 10),
  )

  tab = open_tab("/")
  tab.click(market)
  tab.click(role(:button, trader))
  (name, way) = each(("min", -1), ("max", 1))
  limit = tab.attribute(slider, name)?.to_int() else panic("it's a slider")
  start = tab.value(slider).to_int() else panic("it's a slider")

  tab.fire_event(slider, "pointerdown")
  var before = start
  for steps in 1..=(limit - start).abs() / step {
    tab.type(slider, "{start + way * steps * step}")
    now = tab.value(slider).to_int() else panic("it's a slider")
    expect way * (now - before) >= 0
    before = now
  }

  expect before != start
}

test "a tip that's inside something is warned of when the awning slopes up, too" {
  tab = open_tab("/")
  tab.click("Kroo Town Road")
  tab.click(role(:button, "Alusine"))
  (sign, road) = ("Would run into the COOKERY sign.", "Fully open, it drips on the road.")
  for (height, slope, reach, note) in [
    (260, 2, 22, sign),
    (280, 1, 22, sign),
    (240, 2, 22, sign),
    (230, 2, 22, road),
    (170, 1, 22, "Would run into Hawa’s bucket."),
    (260, 2, 24, sign),
    (260, 2, 25, road),
  ] {
    tab.type("Height", "{height}")
    tab.type("Slope", "{slope}")
    tab.type("Reach", "{reach}")
    expect tab.texts(css(".note"))[0] == note
  }

  // That last tip is past the sign, so only the storm shows that the canvas meets it.
  watch_to_the_end(tab)
  expect tab.is_visible(
    "Alusine’s awning stopped against the COOKERY sign, after 1.2 m of its 2.5 m."
  )
  expect tab.texts(css(".ledger b")) == ["0", "0", "270", "161"]
}
