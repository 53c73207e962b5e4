import test_tabs { BrowserTab, css, open_tab, wait }

with test_tabs

fn watching() -> BrowserTab {
  tab = open_tab("/")
  tab.set_frame_rate(10)
  tab.click("Let the rain come")
  tab
}

fn shown_tick(tab: BrowserTab) -> Int { tab.value("Time").to_int() else panic("it's a slider") }

test "the storm plays in real time, and can be paused or hurried" {
  tab = watching()
  wait(2s)
  tab.click("Pause")
  paused_at = shown_tick(tab)

  // The first frame only starts the clock.
  expect 76 <= paused_at <= 80
  wait(1s)
  expect shown_tick(tab) == paused_at

  tab.click("3×")
  tab.click("Play")
  wait(1s)
  expect 108 <= shown_tick(tab) - paused_at <= 120
}

test "slow motion shows every tick in turn" {
  tab = open_tab("/")
  tab.set_frame_rate(20)
  tab.click("Let the rain come")
  tab.type("Time", "100")
  tab.click("¼×")
  tab.click("Play")

  // Two seconds are 20 ticks, with two frames for each.
  var ticks: List<Int> = [100]
  for _ in 0..40 {
    wait(50ms)
    if ticks.last() != shown_tick(tab) { ticks.push(shown_tick(tab)) }
  }

  expect ticks == List.filled_by(21, i => 100 + i)
}

test "dragging the timeline shows the street as it was then" {
  tab = watching()
  tab.type("Time", "200")
  expect tab.texts(css(".clock")) == ["5.0 s"] and tab.is_visible("Play")
  expect tab.texts(css(".bucket.released")) == ["40"]
  expect tab.texts(css(".wetness")) == ["dry", "dry", "dry"]

  // The first drop leaves the cloud over column 0 at tick 16.
  tab.type("Time", "16")
  expect tab.count(css(".bucket.released")) == 0
  expect (tab.attribute(css(".rain"), "d") else "").contains("M5 -564v")
}

test "a moment that's played to looks the same as one that's scrubbed to" {
  played = watching()
  wait(6s)
  played.click("Pause")
  scrubbed = watching()
  scrubbed.type("Time", "{shown_tick(played)}")
  for water in [".rain", ".runoff"] {
    expect played.attribute(css(water), "d") is some(path) and not path.is_empty()
    expect played.attribute(css(water), "d") == scrubbed.attribute(css(water), "d")
  }
}

test "a long gap between frames doesn't skip the storm" {
  tab = open_tab("/")
  tab.set_frame_rate(1)
  tab.click("Let the rain come")
  wait(3s)
  before = shown_tick(tab)
  wait(1s)
  expect shown_tick(tab) == before + 10
}

test "watching to the end and skipping to it give the same wetness" {
  tab = watching()
  tab.click("3×")
  wait(8s)
  expect tab.texts(css(".wetness")) == ["dry", "215 drops", "204 drops"]
  tab.click("Replay")
  expect tab.texts(css(".wetness")) == ["dry", "dry", "dry"]
  tab.click("Skip to the end")
  expect tab.texts(css(".wetness")) == ["dry", "215 drops", "204 drops"]
}

test "leaving in the middle of a storm stops it" {
  tab = watching()
  wait(4s)
  tab.click(each("Back to the rigging", "King Jimmy Wharf"))
  wait(1s)
  expect tab.is_visible("Let the rain come") and tab.attribute(css(".rain"), "d") == ""
}
