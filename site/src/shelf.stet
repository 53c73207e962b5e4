// The player's own streets, as they're kept in the browser. A tab that was asleep may have missed
// another's saves, so every change reads them again first.
import storage
import ./history
import ./rules/draft { Draft }
import ./rules/kept { Entry, Holding, Shelf }
import ./rules/place { Place }

const prefix = "street/"

var shelf = first_reading()

live other_tabs = storage.watch(prefix, on.outside_change: read_again())

pub live places = @shelf.entries
  .map((key, entry) => (entry.number, Place.own(key, entry)))
  .sorted_by(it => it.0)
  .map(it => it.1)

// The streets whose latest change the browser wouldn't save. They last until the tab is closed.
var unsaved = Set<Text>()

pub live has_unsaved = @shelf.entries.any((key, _) => @unsaved.has(key))

pub fn find(key: Str) -> Place? { Place.own(key, try @shelf.entries.get(key)) }

fn stored() -> Map<Text, Text> {
  var texts = Map<Text, Text>()
  for name in Storage.keys(:local) {
    key = name.strip_prefix(prefix) else continue
    if Storage.get(:local, name) is some(text) { texts[key] = text }
  }

  texts
}

fn first_reading() -> Shelf {
  var first = Shelf()
  first.catch_up(stored())
  first
}

pub fn read_again() {
  texts = stored()
  if texts == @shelf.seen { return }
  changed = @shelf.entries.keys().filter(key => texts.get(key) != @shelf.seen.get(key))
  @shelf.catch_up(texts)
  for key in changed {
    _ = @unsaved.swap_remove(key)
    history.hear_of_own_street(key)
  }
}

// Returns none if there's no room.
pub fn add(key: Str, holding: Holding) -> Place? {
  read_again()
  if not @shelf.add(key, holding) { return none }
  save(key)
  find(key)
}

pub fn change_draft(key: Str, change: fn(edit Draft)) {
  read_again()
  var draft = find(key)?.draft() else return
  change(edit draft)
  @shelf.put_draft(key, draft)
  save(key)
}

pub fn remove(key: Str) {
  @shelf.remove(key)
  save(key)
}

fn save(key: Str) {
  // Saving or deleting one street writes nothing but its own text.
  claim before Storage.set(_, name, _) { name == prefix + key }

  text = @shelf.entries.get(key).map(entry => entry.text())
  if Storage.set(:local, prefix + key, text) {
    @shelf.note_saved(key, text)
    _ = @unsaved.swap_remove(key)
  } else {
    _ = @unsaved.add(key)
  }
}
