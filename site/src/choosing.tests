// An edit only ever goes to the thing that was chosen, whatever has happened since.
import random
import test_tabs { BrowserTab, open_tab, role }
import ./steps { chosen, editing, enter, open_own, pick, things }

with test_tabs

// Each thing has two places, and most moves between them pass a neighbor.
const movers: List<(Text, Text, Text)> = [
  ("Fatmata", "3.5", "9.0"),
  ("Sorie", "7.1", "5.3"),
  ("Gutter", "1.2", "1.5"),
  ("OPEN sign", "1.3", "12.5"),
]

fn move_one(tab: BrowserTab, edit rng: random.Rng) -> Text {
  (thing, here, there) = movers[rng.below(movers.size)]
  pick(tab, thing)
  enter(tab, "From", if tab.value(role(:field, "From")) == here { there } else { here })
  thing
}

test "a thing stays chosen through any moves, Undo, Redo and another tab's moves" {
  set_time_limit(120s)
  var rng = random.new(u64(each(0..6)))
  tab = open_tab("/")
  for button in ["Make a street", "Add a sign"] { tab.click(button) }
  enter(tab, "Top", "4.3")
  enter(tab, "From", "1.3")
  other = open_tab("/")
  open_own(other, 1)
  other.click("Edit")
  enter(other, "Pace", "3")

  var thing: Text = "OPEN sign"
  for _ in 0..40 {
    match rng.below(10) {
      0 => _ = move_one(other, edit rng)
      1 | 2 | 3 => thing = move_one(tab, edit rng)
      4 => {
        thing = movers[rng.below(movers.size)].0
        pick(tab, thing)
      }
      step => {
        button = if step < 8 { "Undo" } else { "Redo" }
        if tab.is_enabled(button) { tab.click(button) }
      }
    }

    expect chosen(tab) == [thing]
  }
}

test "the sliders and the arrow keys stay with their stall when Undo takes it past another" {
  tab = editing()
  enter(tab, "From", "9.0")
  tab.click("Rig")
  tab.focus(role(:button, "Fatmata’s awning tip"))
  for key in ["ctrl+z", "left"] { tab.press(key) }
  expect chosen(tab) == ["Fatmata"] and tab.value("Reach") == "27"
}

test "a stall stands in for a chosen thing that goes, and stays chosen if that comes back" {
  tab = editing()
  tab.press_in(role(:button, "Isatu’s stall, position"), "backspace")
  expect things(tab) == ["Fatmata", "Sorie", "Gutter"] and chosen(tab) == ["Sorie"]
  tab.click("Undo")
  expect things(tab).has("Isatu") and chosen(tab) == ["Sorie"]

  pick(tab, "Isatu")
  tab.click("Add a sign")
  expect chosen(tab) == ["OPEN sign"]
  tab.click("Undo")
  expect not things(tab).has("OPEN sign") and chosen(tab) == ["Isatu"]
  tab.click("Redo")
  expect things(tab).has("OPEN sign") and chosen(tab) == ["Isatu"]
}
