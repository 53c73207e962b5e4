// Choosing a thing by its button or its handle. Those stand for positions, and typing that counts
// between a press and its click may move things about. So the click goes to what was pressed.
import ./choice
import ./rules/edits { Piece }
import ./rules/sighting { Sighting }

var pressed: Sighting? = none

pub fn press(piece: Piece) { @pressed = choice.sight(piece) }

pub fn click(event: PointerEvent, piece: Piece) {
  // A click that comes from the keyboard has had no press.
  if @pressed.take() is some(seen) and event.click_count > 0 {
    choice.choose_seen(seen)
  } else {
    choice.choose(piece)
  }
}
