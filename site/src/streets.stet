// Going to a street, and making and deleting the player's own.
import page
import widgets/dialog
import ./choice
import ./history
import ./mode
import ./notice
import ./playback
import ./records
import ./rules/design { Design }
import ./rules/draft { Draft }
import ./rules/kept { Entry, Holding, room }
import ./rules/place { Place }
import ./shelf
import ./shown
import ./workshop

pub fn go_to(place: Place) {
  if place.key() == workshop.place.key() { return }
  mode.rig()
  playback.forget()
  workshop.open(place)
  choice.choose(:stall(0))
  history.forget()
}

// For when the button that was pressed goes with its street, so that the focus needs a new place.
pub fn move_on(place: Place) {
  go_to(place)
  Window.focus("mode")
}

pub fn make() {
  workshop.catch_up()
  if workshop.is_lost { return }
  design = match workshop.place {
    :market(market) => Design.of(market)
    :own(_, entry) => entry.design()
  }

  draft = Draft.of(design, shown.rig.settings) catch _ { panic("an open street keeps the limits") }

  if add(page.uuid(), :made(draft)) { mode.edit_street() }
}

// Returns false if there's no room.
pub fn add(key: Str, holding: Holding) -> Bool {
  place = shelf.add(key, holding) else {
    notice.show(
      "There’s no room for another street",
      "You can keep {room} made and received streets in all. Delete one, and try again.",
    )
    return false
  }

  go_to(place)
  true
}

pub action ask_to_delete(key: Text, entry: Entry) {
  skip if running

  is_sure = await dialog.confirm(
    "Delete {entry.design().name}?",
    detail: "Its rigs and any stars go with it, and this can’t be undone.",
    accept: "Delete it",
    is_destructive: true,
  )
  if not is_sure { return }
  if workshop.place.key() == key { move_on(:market(records.first_unwon())) }
  shelf.remove(key)
  if entry.holding is :received(_) {
    workshop.forget_rig(key)
    records.forget(key)
  }
}

task leave_a_lost_street {
  run while workshop.is_lost

  move_on(:market(records.first_unwon()))
  notice.show("That street has gone", "Another tab deleted it, or what was saved of it is damaged.")
}
