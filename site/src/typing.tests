// Leaving a field by pressing something, with no Enter.
import test_tabs { BrowserTab, css, open_blank_tab, role }
import ./steps { advice, enter }

with test_tabs

type Pointer = mouse | finger

fn editing(pointer: Pointer) -> BrowserTab {
  tab = open_blank_tab()
  if pointer == :finger { tab.add_touch_screen() }
  tab.visit("/")
  tab.resize(if pointer == :finger { 390 } else { 1280 }, 800)
  tab.click("Make a street")
  tab
}

fn press(tab: BrowserTab, pointer: Pointer, target: Str) {
  if pointer == :finger { tab.tap(target) } else { tab.click(target) }
}

fn button(thing: Str) -> Text { css(".picker button", text: thing) }

fn things(tab: BrowserTab) -> List<Text> { tab.texts(css(".picker button")) }

fn marks(tab: BrowserTab) -> Text { tab.texts(css(".bucket")).join(" ") }

test "a new name moves the buttons, and the one that was pressed is still chosen" {
  (pointer, name) = (each(Pointer.all), each("Fatmata Kamara", "Bi"))
  tab = editing(pointer)
  tab.type("Trader", name)
  press(tab, pointer, button("Sorie"))
  expect tab.texts(css(".picker [aria-pressed=true]")) == ["Sorie"]
  enter(tab, "Mark", "99")
  expect (things(tab)[0], marks(tab)) == (name, "40 99 45")
  tab.click("Undo")
  expect (things(tab)[0], marks(tab)) == (name, "40 45 45")
  tab.click("Undo")
  expect things(tab)[0] == "Fatmata" and tab.is_disabled("Undo")
}

test "a new position reorders the buttons, and Remove takes the one that was pressed" {
  pointer = each(Pointer.all)
  tab = editing(pointer)
  tab.type(role(:field, "From"), "9.0")
  press(tab, pointer, button("Sorie"))
  press(tab, pointer, "Remove")
  expect things(tab) == ["Fatmata", "Isatu", "Gutter"]
  press(tab, pointer, button("Fatmata"))
  expect advice(tab) == "Fatmata’s stall is from 9.0 m to 10.6 m."
}
