import random
import test_tabs { BrowserTab, css, open_tab, role }
import ./rules/rig { Dial }
import ./steps { open_touch_screen }

with test_tabs

// Drags the Reach slider through these values, and lets go below it.
fn slide_reach(tab: BrowserTab, reaches: [Int]) {
  (thumb, track) = (16.0, tab.bounding_box("Reach").width)
  for at, reach in reaches {
    x = thumb / 2.0 + (track - thumb) * F64(reach - 5) / 25.0
    tab.point_at("Reach", x, if at == 0 { 8.0 } else { 40.0 })
    if at == 0 { tab.pointer_down() }
  }

  tab.pointer_up()
}

test "a slide is one step to undo, and another slider is another" {
  tab = open_tab("/")
  expect tab.is_disabled("Undo") and tab.is_disabled("Start over")
  slide_reach(tab, [27, 26, 25])
  tab.type("Height", "250")
  tab.click("Undo")
  expect (tab.value("Reach"), tab.value("Height")) == ("25", "300")
  tab.click("Undo")
  expect tab.value("Reach") == "28" and tab.is_disabled("Undo")
  tab.click("Redo")
  expect tab.value("Reach") == "25"

  tab.type("Reach", "20")
  expect tab.is_disabled("Redo")
  tab.click("Undo")
  expect tab.value("Reach") == "25"
}

test "a finger's slide is one step to undo too" {
  tab = open_touch_screen()
  track = tab.bounding_box("Reach").width
  tab.finger_down("Reach", track * 0.9, 8.0)
  tab.finger_move("Reach", 0.0, 8.0)
  tab.finger_up()
  expect tab.value("Reach") == "5"
  tab.click("Undo")
  expect tab.value("Reach") == "28" and tab.is_disabled("Undo")
}

test "a slide ends when the pointer lets go" {
  tab = open_tab("/")
  slide_reach(tab, [27, 25])
  slide_reach(tab, [22, 20])
  tab.press_in("Reach", "left")
  for reach in ["19", "20", "25"] {
    expect tab.value("Reach") == reach
    tab.click("Undo")
  }

  expect tab.value("Reach") == "28" and tab.is_disabled("Undo")
}

test "the same slider is a new step after an Undo, or on another stall" {
  tab = open_tab("/")
  tab.type("Reach", "25")
  tab.click("Undo")
  tab.type("Reach", "24")
  tab.click(role(:button, "Sorie"))
  tab.type("Reach", "20")
  tab.click("Undo")
  expect tab.value("Reach") == "28"
  tab.click(role(:button, "Fatmata"))
  expect tab.value("Reach") == "24"
  tab.click("Undo")
  expect tab.value("Reach") == "28"
}

test "an arrow key and a hint are each a step to undo" {
  tab = open_tab("/")
  tab.press_in(role(:button, "Isatu’s awning tip"), "right")
  tab.click("Hint")
  for reach in ["24", "15"] {
    expect tab.value("Reach") == reach
    tab.click("Undo")
  }

  expect tab.value("Reach") == "14" and tab.is_disabled("Undo")
}

test "a handle that's only clicked chooses its stall, and leaves nothing to undo" {
  tab = open_tab("/")
  tab.click(role(:button, "Isatu’s bucket"))
  expect tab.value("Reach") == "14" and tab.is_disabled("Undo")
}

test "starting over can be undone" {
  tab = open_tab("/")
  tab.type("Reach", "25")
  tab.click("Start over")
  expect tab.value("Reach") == "28"
  tab.click("Undo")
  expect tab.value("Reach") == "25"
}

test "each street keeps its own rig through a reload, and Undo never crosses streets" {
  tab = open_tab("/")
  tab.type("Reach", "25")
  tab.click("Big Market")
  expect tab.value("Reach") == "20" and tab.is_disabled("Undo")
  tab.type("Reach", "9")
  tab.reload()
  expect tab.value("Reach") == "25"
  tab.click("Big Market")
  expect tab.value("Reach") == "9"
}

test "a second tab's change shows in the first, whose Undo can't erase it" {
  first = open_tab("/")
  first.type("Reach", "25")
  open_tab("/").type("Height", "250")
  expect first.value("Height") == "250" and first.is_disabled("Undo")
}

test "a saved rig that's damaged or doesn't fit gives way to the first one" {
  tab = open_tab("/")
  tab.type("Reach", "25")
  text = tab.stored(:local, "rigs") else panic("it was just saved")
  tab.store(:local, "rigs", each("nonsense", text.replace(`"reach":25`, `"reach":99`)))
  tab.reload()
  expect tab.value("Reach") == "28"
}

test "the rigging still works when nothing can be saved" {
  tab = open_tab("/")
  tab.set_storage_full(true)
  tab.type("Reach", "25")
  tab.type("Height", "250")
  expect tab.texts(css(".reading"))[..2] == ["2.5 m", "2.5 m"]
}

test "Undo brings back the rig that the last storm met" {
  tab = open_tab("/")
  tab.type("Reach", "25")
  tab.click("Let the rain come")
  tab.click("Back to the rigging")
  tab.type("Reach", "20")
  tab.click("Undo")
  expect tab.value("Reach") == "25"
}

// Does one thing that a player might, from pressing to letting go.
fn make_gesture(tab: BrowserTab, kind: Int, amount: Int) {
  match kind {
    0 => tab.press_in(role(:button, "Sorie’s bucket"), ["up", "down"][amount % 2])
    1 => tab.click("Hint")
    2 => if tab.is_enabled("Start over") { tab.click("Start over") }
    3 => tab.click(css(".picker .stall-{amount % 3}"))
    4 => {
      tab.click("Let the rain come")
      tab.click("Back to the rigging")
    }
    else => {
      slider = ["Height", "Reach", "Slope", "Bucket position", "Bucket height"][kind % 5]
      least = tab.attribute(slider, "min")?.to_int() else panic("it's a slider")
      tab.type(slider, "{least + amount * Dial.all[kind % 5].step}")
    }
  }
}

// Where every roll, tip and bucket is drawn.
fn drawn_rig(tab: BrowserTab) -> List<Text?> {
  [0, 1, 2].flat_map(stall => [
    tab.attribute(css(".stall-{stall} .planned .pale"), "d"),
    tab.attribute(css(".stall-{stall} .planned > :first-child"), "d"),
    tab.attribute(css(".stall-{stall} .bucket"), "transform"),
  ])
}

test "Undo goes back through every rig that the player left standing" {
  set_time_limit(120s)
  tab = open_tab("/")
  var rng = random.new(u64(each(0..4)))
  var rigs: List<List<Text?>> = [drawn_rig(tab)]
  for _ in 0..60 {
    make_gesture(tab, rng.below(15), rng.below(11))
    if rigs.last() != drawn_rig(tab) { rigs.push(drawn_rig(tab)) }
  }

  for earlier in reverse rigs[..rigs.size - 1] {
    tab.click("Undo")
    expect drawn_rig(tab) == earlier
  }

  expect tab.is_disabled("Undo")
}

// A tab that's frozen, or in the back/forward cache, hears nothing of what the others save.
test "a tab that slept through another's change doesn't erase it" {
  tab = open_tab("/")
  tab.type("Reach", "25")
  text = tab.stored(:local, "rigs") else panic("it was just saved")
  tab.store(:local, "rigs", text.replace(`"reach":14`, `"reach":22`), is_heard: false)
  tab.type("Height", "250")
  tab.reload()
  expect tab.value("Height") == "250"
  tab.click(role(:button, "Isatu"))
  expect tab.value("Reach") == "22"
}

test "no control changes a stall that it wasn't meant to, however out of date its tab is" {
  tab = open_tab("/")
  for reach in ["25", "24"] { tab.type("Reach", reach) }
  tab.click("Undo")
  text = tab.stored(:local, "rigs") else panic("it was just saved")
  tab.store(:local, "rigs", text.replace(`"reach":14`, `"reach":22`), is_heard: false)

  match each("slide", "arrow", "drag", "Hint", "Undo", "Redo", "Start over") {
    "slide" => slide_reach(tab, [22, 20])
    "arrow" => tab.press_in(role(:button, "Fatmata’s bucket"), "down")
    "drag" => tab.drag(role(:button, "Fatmata’s bucket"), role(:button, "Fatmata’s awning tip"))
    "Start over" => {
      tab.click("Start over")
      tab.click("Undo")
    }
    button => tab.click(button)
  }

  expect (tab.stored(:local, "rigs") else "").contains(`"reach":22,"slope":-3,"bucket_column":95`)
}

test "changes that couldn't be saved aren't dropped for an older save" {
  tab = open_tab("/")
  tab.type("Reach", "26")
  tab.set_storage_full(true)
  tab.type("Reach", "25")
  tab.type("Height", "250")
  tab.click("Undo")
  expect tab.texts(css(".reading"))[..2] == ["3.0 m", "2.5 m"]
}

test "damage to Mariama's saved rig resets her street, and no other" {
  tab = open_tab("/")
  tab.type("Reach", "25")
  tab.click("Big Market")
  tab.type("Reach", "9")
  text = tab.stored(:local, "rigs") else panic("it was just saved")
  damaged = each(`"height":250,"reach":9,"slope":9`, `"height":293,"reach":9,"slope":-2`)
  tab.store(:local, "rigs", text.replace(`"height":250,"reach":9,"slope":-2`, damaged))
  tab.reload()
  expect tab.value("Reach") == "25"
  tab.click("Big Market")
  expect tab.value("Reach") == "20"

  tab.type("Reach", "10")
  tab.reload()
  expect tab.value("Reach") == "25"
  tab.click("Big Market")
  expect tab.value("Reach") == "10"
}

test "a saved height that no control can set isn't accepted" {
  tab = open_tab("/")
  tab.type("Height", "290")
  text = tab.stored(:local, "rigs") else panic("it was just saved")
  tab.store(:local, "rigs", text.replace(`"height":290`, `"height":293`))
  tab.reload()
  expect tab.texts(css(".reading"))[0] == "3.0 m"
}
