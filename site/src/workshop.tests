import test_tabs { BrowserTab, css, open_tab, role }
import ./rules/rig { Dial }

with test_tabs

test "a slide is one step to undo, and another slider is another" {
  tab = open_tab("/")
  expect tab.is_disabled("Undo") and tab.is_disabled("Start over")
  for reach in ["27", "26", "25"] { tab.type("Reach", reach) }
  tab.type("Height", "250")
  tab.click("Undo")
  expect (tab.value("Reach"), tab.value("Height")) == ("25", "300")
  tab.click("Undo")
  expect tab.value("Reach") == "28" and tab.is_disabled("Undo")
  tab.click("Redo")
  expect tab.value("Reach") == "25"

  tab.type("Reach", "20")
  expect tab.is_disabled("Redo")
  tab.click("Undo")
  expect tab.value("Reach") == "25"
}

test "the same slider is a new step after an Undo, or on another stall" {
  tab = open_tab("/")
  tab.type("Reach", "25")
  tab.click("Undo")
  tab.type("Reach", "24")
  tab.click(role(:button, "Sorie"))
  tab.type("Reach", "20")
  tab.click("Undo")
  expect tab.value("Reach") == "28"
  tab.click(role(:button, "Fatmata"))
  expect tab.value("Reach") == "24"
  tab.click("Undo")
  expect tab.value("Reach") == "28"
}

test "an arrow key and a hint are each a step to undo" {
  tab = open_tab("/")
  tab.press_in(role(:button, "Isatu’s awning tip"), "right")
  tab.click("Hint")
  for reach in ["24", "15"] {
    expect tab.value("Reach") == reach
    tab.click("Undo")
  }

  expect tab.value("Reach") == "14" and tab.is_disabled("Undo")
}

test "a handle that's only clicked chooses its stall, and leaves nothing to undo" {
  tab = open_tab("/")
  tab.click(role(:button, "Isatu’s bucket"))
  expect tab.value("Reach") == "14" and tab.is_disabled("Undo")
}

test "starting over can be undone" {
  tab = open_tab("/")
  tab.type("Reach", "25")
  tab.click("Start over")
  expect tab.value("Reach") == "28"
  tab.click("Undo")
  expect tab.value("Reach") == "25"
}

test "each street keeps its own rig through a reload, and Undo never crosses streets" {
  tab = open_tab("/")
  tab.type("Reach", "25")
  tab.click("Big Market")
  expect tab.value("Reach") == "20" and tab.is_disabled("Undo")
  tab.type("Reach", "9")
  tab.reload()
  expect tab.value("Reach") == "25"
  tab.click("Big Market")
  expect tab.value("Reach") == "9"
}

test "a second tab's change shows in the first, whose Undo can't erase it" {
  first = open_tab("/")
  first.type("Reach", "25")
  open_tab("/").type("Height", "250")
  expect first.value("Height") == "250" and first.is_disabled("Undo")
}

test "a saved rig that's damaged or doesn't fit gives way to the first one" {
  tab = open_tab("/")
  tab.type("Reach", "25")
  text = tab.stored(:local, "rigs") else panic("it was just saved")
  tab.store(:local, "rigs", each("nonsense", text.replace(`"reach":25`, `"reach":99`)))
  tab.reload()
  expect tab.value("Reach") == "28"
}

test "the rigging still works when nothing can be saved" {
  tab = open_tab("/")
  tab.set_storage_full(true)
  tab.type("Reach", "25")
  tab.type("Height", "250")
  expect tab.texts(css(".reading"))[..2] == ["2.5 m", "2.5 m"]
}

test "Undo brings back the rig that the last storm met" {
  tab = open_tab("/")
  tab.type("Reach", "25")
  tab.click("Let the rain come")
  tab.click("Back to the rigging")
  tab.type("Reach", "20")
  tab.click("Undo")
  expect tab.value("Reach") == "25"
}

// One thing that a player does, from pressing to letting go.
type Gesture = set(Dial, notch: u8) | arrow(is_up: Bool) | hint | start_over | choose(u8) | watch

fn make(tab: BrowserTab, gesture: Gesture) {
  match gesture {
    :set(dial, notch) => {
      slider = ["Height", "Reach", "Slope", "Bucket position", "Bucket height"][Int(dial)]
      least = tab.attribute(slider, "min")?.to_int() else panic("it's a slider")
      tab.type(slider, "{least + Int(notch) % 11 * dial.step}")
    }
    :arrow(is_up) =>
      tab.press_in(role(:button, "Sorie’s bucket"), if is_up { "up" } else { "down" })
    :hint => tab.click("Hint")
    :start_over => if tab.is_enabled("Start over") { tab.click("Start over") }
    :choose(stall) => tab.click(css(".picker .stall-{stall % 3}"))
    :watch => {
      tab.click("Let the rain come")
      tab.click("Back to the rigging")
    }
  }
}

// Where every roll, tip and bucket is drawn.
fn rigging(tab: BrowserTab) -> List<Text?> {
  [0, 1, 2].flat_map(stall => [
    tab.attribute(css(".stall-{stall} .planned .pale"), "d"),
    tab.attribute(css(".stall-{stall} .planned > :first-child"), "d"),
    tab.attribute(css(".stall-{stall} .bucket"), "transform"),
  ])
}

test "Undo goes back through every rig that the player left standing" (gestures: [Gesture; 8]) {
  set_time_limit(120s)
  tab = open_tab("/")
  var rigs: List<List<Text?>> = [rigging(tab)]
  for gesture in gestures {
    make(tab, gesture)
    if rigs.last() != rigging(tab) { rigs.push(rigging(tab)) }
  }

  for earlier in reverse rigs[..rigs.size - 1] {
    tab.click("Undo")
    expect rigging(tab) == earlier
  }

  expect tab.is_disabled("Undo")
}
