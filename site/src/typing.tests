// Leaving a field by pressing something, with no Enter.
import test_tabs { BrowserTab, css, open_tab, role }
import ./steps {
  advice, all_saved, best_canvas, button_for, chosen, editing, editing_won_street, enter, open_own,
  open_phone, pick, picture, refusal, set_reach, share, storm, things,
}

with test_tabs

type Pointer = mouse | finger

fn editing_by(pointer: Pointer, browser: Str = "tab") -> BrowserTab {
  tab = if pointer == :finger {
    open_phone(browser: browser)
  } else {
    open_tab("/", browser: browser)
  }

  if pointer == :mouse { tab.resize(1280, 800) }
  tab.click("Make a street")
  tab
}

fn press(tab: BrowserTab, pointer: Pointer, target: Str) {
  if pointer == :finger { tab.tap(target) } else { tab.click(target) }
}

fn marks(tab: BrowserTab) -> Text { tab.texts(css(".bucket")).join(" ") }

test "a new name moves the buttons, and the one that was pressed is still chosen" {
  (pointer, name) = (each(Pointer.all), each("Fatmata Kamara", "Bi"))
  tab = editing_by(pointer)
  tab.type("Trader", name)
  press(tab, pointer, button_for("Sorie"))
  expect chosen(tab) == ["Sorie"]
  enter(tab, "Mark", "99")
  expect (things(tab)[0], marks(tab)) == (name, "40 99 45")
  tab.click("Undo")
  expect (things(tab)[0], marks(tab)) == (name, "40 45 45")
  tab.click("Undo")
  expect things(tab)[0] == "Fatmata" and tab.is_disabled("Undo")
}

test "a new position reorders the buttons, and Remove takes the one that was pressed" {
  pointer = each(Pointer.all)
  tab = editing_by(pointer)
  tab.type(role(:field, "From"), "9.0")
  press(tab, pointer, button_for("Sorie"))
  press(tab, pointer, "Remove")
  expect things(tab) == ["Fatmata", "Isatu", "Gutter"]
  press(tab, pointer, button_for("Fatmata"))
  expect advice(tab) == "Fatmata’s stall is from 9.0 m to 10.6 m."
}

// Coordinates are as for `point_at`.
fn drag(tab: BrowserTab, pointer: Pointer, from: Str, to: Str, x: F64, y: F64) {
  if pointer == :finger {
    tab.finger_down(from, 20.0, 15.0)
    tab.finger_move(to, x, y)
    tab.finger_up()
  } else {
    tab.point_at(from, 20.0, 15.0)
    tab.pointer_down()
    tab.point_at(to, x, y)
    tab.pointer_up()
  }
}

type Gesture =
  | choose_stall
  | choose_gutter
  | choose_by_handle
  | drag_stall
  | drag_in
  | add
  | remove
  | undo
  | another_field
  | incident
  | rain
  | another_street
  | make_a_street

fn perform(tab: BrowserTab, pointer: Pointer, gesture: Gesture) {
  handle = role(:button, "Sorie’s stall, position")
  match gesture {
    :choose_stall => press(tab, pointer, button_for("Sorie"))
    :choose_gutter => press(tab, pointer, button_for("Gutter"))
    :choose_by_handle => {
      // On a phone the street scrolls to the stall as it's chosen, which `tap` would call a miss.
      drag(tab, pointer, handle, handle, 20.0, 15.0)
      tab.press("left")
    }
    :drag_stall => drag(tab, pointer, handle, handle, 2.0, 15.0)
    :drag_in => drag(tab, pointer, "Add a sign", picture, 710.0, -420.0)
    :add => press(tab, pointer, "Add a sign")
    :remove => press(tab, pointer, "Remove")
    :undo => press(tab, pointer, "Undo")
    :another_field => {
      press(tab, pointer, role(:field, "Cord"))
      for key in ["up", "up"] { tab.press(key) }
    }
    :incident => press(tab, pointer, css(".incidents li:nth-child(2) button"))
    :rain => {
      press(tab, pointer, "Let the rain come")
      tab.click("Skip to the end")
    }
    :another_street => press(tab, pointer, css(".own-streets button:nth-of-type(2)"))
    :make_a_street => press(tab, pointer, "Make a street")
  }
}

// What shows and what's saved after typing and a gesture, with or without Enter between them.
fn outcome(
  pointer: Pointer,
  field: Str,
  text: Str,
  gesture: Gesture,
  with_enter: Bool,
) -> (Text, List<Text?>) {
  tab = editing_by(pointer, browser: "Enter {with_enter}")
  tab.click("Make a street")
  tab.click(css(".own-streets button:nth-of-type(1)"))
  tab.type("Reach", "27")
  if gesture == :incident { _ = storm(tab) }

  // The place for the drop has to be on the screen, wherever the street would have scrolled to.
  if gesture == :drag_in { tab.resize(1280, 800) }
  tab.click("Edit")

  tab.type(role(:field, field), text)
  if with_enter { tab.press("enter") }
  perform(tab, pointer, gesture)
  shown = tab.screen()
  saved = all_saved(tab).map(it => it.1).sorted_by(it => it else "")
  tab.close()
  (shown, saved)
}

test "whatever is typed and whatever is pressed next, it all goes as it does after Enter" {
  set_time_limit(120s)
  (pointer, gesture) = (each(Pointer.all), each(Gesture.all))
  (field, text) = each(("Trader", "Fatmata Kamara Sesay"), ("From", "9.0"), ("Street’s name", "Bo"))
  expect outcome(pointer, field, text, gesture, false)
    == outcome(pointer, field, text, gesture, true)
}

test "typing stays in its field during a press, and counts wherever the press ends" {
  tab = editing_by(:mouse)
  tab.type(role(:field, "Mark"), "7")
  tab.hover(button_for("Sorie"))
  tab.pointer_down()
  expect (tab.value(role(:field, "Mark")), marks(tab)) == ("7", "40 45 45")
  box = tab.bounding_box(each(css("h1"), css("html"), "Redo"))
  tab.point_at(css("html"), box.x + 9.0, box.y + 9.0)
  tab.pointer_up()
  expect marks(tab) == "7 45 45" and advice(tab).starts_with("Fatmata")
}

test "a press in the field that's being typed in doesn't enter half a name" {
  tab = editing_by(:mouse)
  tab.type("Trader", "Si")
  tab.click(role(:field, "Trader"))
  expect things(tab)[0] == "Fatmata"
  tab.press("a")
  tab.press("tab")
  expect things(tab)[0] == "Sia"
}

test "typing follows its stall if another tab moves it, and goes to no other if it's removed" {
  tab = editing()
  other = open_tab("/")
  open_own(other, 1)
  other.click("Edit")
  tab.type(role(:field, "Mark"), "7")
  is_removed = each(false, true)
  if is_removed { other.click("Remove") } else { enter(other, "From", "9.0") }
  tab.press("enter")
  expect marks(tab) == if is_removed { "45 45" } else { "45 7 45" }
  expect refusal(tab).starts_with("Another tab") == is_removed
}

test "wares that are chosen straight after a new position go to the stall that moved" {
  tab = editing()
  tab.type(role(:field, "From"), "9.0")
  tab.click("Wares")
  tab.type("Wares", "gari")
  expect things(tab) == ["Sorie", "Fatmata", "Isatu", "Gutter"] and chosen(tab) == ["Fatmata"]
  expect advice(tab) == "Fatmata’s stall is from 9.0 m to 10.6 m." and tab.value("Wares") == "gari"
  pick(tab, "Sorie")
  expect tab.value("Wares") == "gara"
}

test "a mark that's typed just before Share drops the best rig first, until it's undone" {
  set_time_limit(120s)
  tab = editing_won_street()
  tab.click("Rig")
  set_reach(tab, "Isatu", 14)
  tab.click("Edit")
  tab.type(role(:field, "Mark"), "46")
  tab.click("Share")
  expect tab.has_text(css(".notice"), "has to be kept dry first")
  for button in ["OK", "Undo"] { tab.click(button) }
  expect share(tab).starts_with("/#street=") and best_canvas(tab) == "6.7 m"
}

test "Delete asks about a street by the name that has just been typed" {
  tab = editing()
  tab.type("Street’s name", "Aberdeen")
  tab.click("Delete")
  expect tab.is_visible("Delete Aberdeen?")
  tab.click("Cancel")
  expect tab.texts(css(".own-streets :is(.name, small)")) == ["Aberdeen", "No. 1, made here"]
}
