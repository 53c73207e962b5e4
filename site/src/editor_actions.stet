// What the editor's buttons, menus and keys do. Any typing that's waiting came before them, so each
// lets that count first.
import ./choice
import ./editor
import ./rules/additions { Kind }
import ./rules/design { FixtureDesign, StallDesign }
import ./rules/hold { Hold }
import ./rules/sighting { Sighting }
import ./typing
import ./workshop

pub fn change_stall(seen: Sighting, change: fn(edit StallDesign)) {
  typing.finish()
  editor.change_stall(seen, change)
}

pub fn change_fixture(seen: Sighting, change: fn(edit FixtureDesign)) {
  typing.finish()
  editor.change_fixture(seen, change)
}

pub fn add(kind: Kind) {
  typing.finish()
  draft = workshop.newest_draft() else return
  change =
    kind.somewhere(draft) else return editor.refuse("There’s no room for another {kind.name}.")
  editor.apply(change)
}

pub fn remove() {
  seen = choice.sight(choice.piece) else return
  typing.finish()
  if editor.newest_with(seen) is some((_, piece)) { editor.apply(:remove(piece)) }
}

pub fn nudge(hold: Hold, right: Int, up: Int) {
  seen = choice.sight(choice.piece) else return
  typing.finish()
  (design, piece) = editor.newest_with(seen) else return
  editor.apply(hold.moved(design, piece, right, up))
}
