// An edit only ever goes to the thing that was chosen, whatever has happened since.
import random
import test_tabs { BrowserTab, css, open_tab, role }
import ./steps { enter, open_own }

with test_tabs

// Each thing has two places, and most moves between them pass a neighbor.
const things: List<(Text, Text, Text)> = [
  ("Fatmata", "3.5", "9.0"),
  ("Sorie", "7.1", "5.3"),
  ("Gutter", "1.2", "1.5"),
  ("OPEN sign", "1.3", "12.5"),
]

fn pick(tab: BrowserTab, thing: Str) { tab.click(css(".picker button", text: thing)) }

fn chosen(tab: BrowserTab) -> List<Text> { tab.texts(css(".picker [aria-pressed=true]")) }

fn move_one(tab: BrowserTab, edit rng: random.Rng) -> Text {
  (thing, here, there) = things[rng.below(things.size)]
  pick(tab, thing)
  enter(tab, "From", if tab.value(role(:field, "From")) == here { there } else { here })
  thing
}

test "a thing stays chosen through any moves, Undo, Redo and another tab's moves" {
  set_time_limit(120s)
  var rng = random.new(u64(each(0..6)))
  tab = open_tab("/")
  for button in ["Make a street", "Add a sign"] { tab.click(button) }
  enter(tab, "Top", "4.3")
  enter(tab, "From", "1.3")
  other = open_tab("/")
  open_own(other, 1)
  other.click("Edit")
  enter(other, "Pace", "3")

  var thing: Text = "OPEN sign"
  for _ in 0..40 {
    match rng.below(10) {
      0 => _ = move_one(other, edit rng)
      1 | 2 | 3 => thing = move_one(tab, edit rng)
      4 => {
        thing = things[rng.below(things.size)].0
        pick(tab, thing)
      }
      step => {
        button = if step < 8 { "Undo" } else { "Redo" }
        if tab.is_enabled(button) { tab.click(button) }
      }
    }

    expect chosen(tab) == [thing]
  }
}

test "the sliders and the arrow keys stay with their stall when Undo takes it past another" {
  tab = open_tab("/")
  tab.click("Make a street")
  enter(tab, "From", "9.0")
  tab.click("Rig")
  tab.focus(role(:button, "Fatmata’s awning tip"))
  for key in ["ctrl+z", "left"] { tab.press(key) }
  expect chosen(tab) == ["Fatmata"] and tab.value("Reach") == "27"
}
