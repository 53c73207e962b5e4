import random
import test_tabs { css, open_tab, role }
import ./steps {
  advice, all_saved, best_canvas, editing, editing_won_street, enter, listed, open_own, pick,
  refusal, sleep_through, storm, things, watch_to_the_end,
}

with test_tabs

test "new names and wares keep the best rig, and so does undoing them" {
  set_time_limit(120s)
  tab = editing_won_street()
  pick(tab, "Isatu")
  enter(tab, "Trader", "Sorie")
  tab.type("Wares", "gari")
  expect best_canvas(tab) == "6.7 m" and storm(tab) == "0 0 0"
  expect tab.texts(css(".ledger .swatch")) == ["Fatmata", "Sorie", "Sorie"]

  // Two edits, six turns of the sliders, and the street's name.
  for _ in 0..2 { tab.click("Undo") }
  expect things(tab) == ["Fatmata", "Sorie", "Isatu"] and listed(tab) == ["Lumley"]
  for _ in 0..7 { tab.click("Undo") }
  expect listed(tab) == ["Sani Abacha Street"] and tab.is_disabled("Undo")
  expect best_canvas(tab) == "6.7 m"
}

test "an edit to the layout changes the storm, and drops the best rig until it's undone" {
  set_time_limit(120s)
  tab = editing_won_street()
  before = all_saved(tab)
  for (thing, field, text, drops, sentence) in [
    ("Isatu", "Mark", "150", "0 0 15", "Isatu’s bucket reached its mark of 150."),
    ("Isatu", "Pace", "2", "2 6 14", "Fatmata’s bucket reached its mark of 40."),
    ("Gutter", "Runs", "left", "495 177 94", "Fatmata’s bucket caught 33 of its 40"),
    ("Isatu", "From", "11.2", "0 0 171", "Isatu’s bucket"),
  ] {
    pick(tab, thing)
    if field == "Runs" { tab.type(field, text) } else { enter(tab, field, text) }
    expect best_canvas(tab) == "" and storm(tab) == drops
    expect tab.has_text(css(".incidents"), sentence)
    expect tab.value("Bucket position") == if field == "From" { "95" } else { "90" }
    tab.click("Undo")
    expect best_canvas(tab) == "6.7 m" and all_saved(tab) == before
    expect tab.is_visible("This storm was before your latest changes.")
    tab.click("Edit")
  }

  tab.click("Add a sign")
  for (field, text) in [("Length", "0.5"), ("From", "4.5"), ("Top", "2.8")] {
    enter(tab, field, text)
  }

  expect advice(tab) == "OPEN sign is from 4.5 m to 4.9 m."
  expect best_canvas(tab) == "" and storm(tab) == "590 177 94"
  expect tab.is_visible("Fatmata’s awning stopped against the OPEN sign, after 1.3 m of its 2.3 m.")
  for _ in 0..4 { tab.click("Undo") }
  expect best_canvas(tab) == "6.7 m" and all_saved(tab) == before
}

test "Undo and Redo each bring back the best rig that was won on their version of the street" {
  set_time_limit(120s)
  tab = editing_won_street()
  enter(tab, "Pace", "5")
  tab.click("Rig")
  tab.type("Reach", "22")
  expect storm(tab) == "0 0 0"
  for (button, canvas) in [("Undo", "6.8 m"), ("Undo", "6.7 m"), ("Redo", "6.8 m")] {
    tab.click(button)
    expect best_canvas(tab) == canvas
  }
}

test "a refused edit says why, and leaves the street, its best rig and Undo as they were" {
  set_time_limit(120s)
  tab = editing_won_street()
  tab.click("Add a sign")
  for (field, text) in [("Length", "0.5"), ("From", "2.5"), ("Top", "1.5")] {
    enter(tab, field, text)
  }

  expect storm(tab) == "0 0 0"
  tab.click("Edit")
  enter(tab, "Street’s name", "Aberdeen")
  tab.click("Undo")

  before = all_saved(tab)
  for (thing, field, text, reason) in [
    ("OPEN sign", "Top", "3.0", "There’s no room: the OPEN sign would overlap Fatmata’s bucket."),
    ("OPEN sign", "Top", "4.4", "The top of a gutter or a sign is 1.2 m to 4.3 m high."),
    ("OPEN sign", "Words", "", "Names and words have 1 to 20 characters."),
    ("Gutter", "From", "12.5", "That would leave the street."),
    (
      "Sorie",
      "Longest reach",
      "2.2",
      "Sorie’s awning is rigged to 2.3 m, which would be past its longest reach.",
    ),
    ("Sorie", "Cord", "1.3", "Sorie’s bucket would be beyond its cord."),
    ("Sorie", "From", "1.7", "Sorie’s bucket would leave the street."),
    ("Sorie", "From", "9.1", "There’s no room: Isatu’s rice would overlap Sorie’s gara cloth."),
    (
      "Fatmata",
      "Post’s height",
      "2.9",
      "Fatmata’s roll is at 3.0 m, which would be above the post.",
    ),
    ("Fatmata", "Post’s height", "3.45", "Everything moves in steps of 10 cm."),
    ("Fatmata", "Width", "1e30", "Goods are 0.5 m to 2.5 m wide."),
    ("Fatmata", "Mark", "", "That needs a number."),
    ("Fatmata", "Pace", "0", "The storm’s pace is 2 to 6 ticks a column."),
  ] {
    pick(tab, thing)
    shown = tab.value(role(:field, field))
    enter(tab, field, text)
    expect (refusal(tab), tab.value(role(:field, field))) == (reason, shown)
  }

  expect all_saved(tab) == before and best_canvas(tab) == "6.7 m"
  tab.click("Redo")
  expect listed(tab) == ["Aberdeen"] and refusal(tab) == ""
}

test "a street has one to six stalls, each in its own color, and six gutters and signs at most" {
  set_time_limit(120s)
  tab = editing()
  for _ in 0..4 { tab.click("Add a stall") }
  expect refusal(tab) == "A street can’t have more than 6 stalls."
  expect [0, 1, 2, 3, 4, 5].all(color => tab.count(css(".picker .stall-{color}")) == 1)
  for _ in 0..3 {
    for kind in ["gutter", "sign"] { tab.click("Add a {kind}") }
  }

  expect refusal(tab) == "A street can’t have more than 6 gutters and signs in all."
  expect things(tab).size == 12

  for _ in 0..6 {
    tab.click(css(".picker button:last-child"))
    tab.click("Remove")
  }

  for _ in 0..6 { tab.click("Remove") }
  expect refusal(tab) == "A street needs a stall, so its only one can’t be removed."
  expect things(tab).size == 1 and tab.count(css(".solid")) == 1
}

test "a stall that's removed and added again is still the one on the left" {
  set_time_limit(120s)
  tab = open_tab("/")
  tab.click("Dove Cot")
  drops = storm(tab)
  told = tab.texts(css(".when, .sentence"))
  tab.click("Make a street")
  tab.click("Remove")
  expect things(tab)[..2] == ["Momoh", "Finda"] and tab.count(css(".picker .stall-0")) == 0
  tab.click("Add a stall")
  tab.type("Wares", "peppers")
  tab.type("Post", "at left")
  for (field, text) in [("Trader", "Adama"), ("From", "2.7"), ("Width", "1.6"), ("Mark", "15")] {
    enter(tab, field, text)
  }

  tab.click("Rig")
  for (slider, value) in [
    ("Height", "280"), ("Reach", "25"), ("Slope", "0"), ("Bucket height", "330"),
    ("Bucket position", "19"),
  ] {
    tab.type(slider, value)
  }

  expect storm(tab) == drops and drops == "0 1,109 153"
  expect tab.texts(css(".when, .sentence")) == told
  expect told.has("715 drops ran from Adama’s awning onto Momoh’s rice.")
    and told.has("394 drops ran from Momoh’s awning onto Momoh’s rice.")
  watch_to_the_end(tab)

  // Each stripe is a column of canvas.
  stripes = [0, 1].map(
    color => ["first-child", "nth-child(2)"].sum(
      it => (tab.attribute(css(".stall-{color} .awning > :{it}"), "d") else "").bytes.count(
        c => c == 'M'
      )
    )
  )
  expect stripes == [23, 15]
}

test "a name that's typed goes to its own trader, even if another is chosen next" {
  tab = editing()
  tab.type("Trader", "Sia")
  pick(tab, "Sorie")
  expect things(tab) == ["Sia", "Sorie", "Isatu", "Gutter"] and tab.value("Trader") == "Sorie"
}

test "a sleeping tab's edit is made to the newest street, and never to the wrong stall" {
  set_time_limit(120s)
  tab = editing()
  pick(tab, "Sorie")
  sleep_through(tab, other => {
    open_own(other, 1)
    other.click("Edit")
    enter(other, "Pace", "3")
  })

  enter(tab, "Mark", "7")
  expect (tab.value("Pace"), tab.texts(css(".bucket")).join(" ")) == ("3", "40 7 45")

  sleep_through(tab, other => {
    open_own(other, 1)
    for button in ["Edit", "Remove"] { other.click(button) }
  })

  if each(true, false) {
    enter(tab, "Mark", "8")
    expect refusal(tab).starts_with("Another tab")
  } else {
    tab.click("Rig")
    tab.type("Reach", "9")
  }

  tab.click("Rig")
  expect tab.texts(css(".bucket, .canvas-used b")) == ["7", "45", "4.2 m"]
}

test "a dry storm isn't the best rig of a street that another tab has edited meanwhile" {
  set_time_limit(120s)
  tab = editing_won_street()
  tab.click("Let the rain come")
  other = open_tab("/")
  open_own(other, 1)
  other.click("Edit")
  enter(other, "Pace", "2")
  tab.click("Skip to the end")
  tab.click("Edit")
  expect best_canvas(tab) == "" and best_canvas(other) == ""
}

test "rigging one of the six in another tab doesn't cost an edit its Undo" {
  tab = editing(market: "Big Market")
  enter(tab, "Pace", "3")
  open_tab("/").type("Reach", "9")
  tab.click("Undo")
  expect tab.value("Pace") == "4"
}

// The claim in stage.stet is checked after each of these presses too.
test "whatever is pressed, the editor's handles only show along with its fields" {
  set_time_limit(120s)
  var rng = random.new(u64(each(0..6)))
  tab = editing()
  _ = storm(tab)
  tab.click("Edit")
  buttons = [
    css(".incidents li:first-child button"),
    css(".segmented button", text: "Edit"),
    css(".segmented button", text: "Rig"),
    css("#mode"),
    css("#remove"),
    css(".transport .play"),
    css(".own-streets button"),
    css("[role=tab]:first-child"),
  ]
  for _ in 0..25 {
    showing = buttons.filter(button => tab.count(button) == 1)
    tab.click(showing[rng.below(showing.size)])
    expect tab.count(css(".holds")) == tab.count(css(".fields"))
  }
}

test "a fraction of a drop, a stall off either end and a gutter in another are each refused" {
  tab = editing()
  enter(tab, "Mark", "4.5")
  expect (refusal(tab), tab.value(role(:field, "Mark"))) == ("That needs a whole number.", "40")
  enter(tab, "From", "0.2")
  expect refusal(tab) == "Fatmata’s post would leave the street."
  pick(tab, "Isatu")
  enter(tab, "From", "12.4")
  expect refusal(tab) == "Isatu’s goods would leave the street." and tab.is_disabled("Undo")

  tab.click("Add a gutter")
  expect advice(tab) == "Gutter 2 is from 6.2 m to 7.7 m."
  enter(tab, "Top", "3.6")
  enter(tab, "From", "1.2")
  expect refusal(tab) == "There’s no room: the gutter would overlap another."
}
