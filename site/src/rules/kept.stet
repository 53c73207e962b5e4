// The player's own streets. Each is saved as a text of its own, under its own key, so that neither
// damage to one nor another tab's save of one can touch the rest.
import json { Json }
import ./design { Design }
import ./draft { Draft }
import ./link { Challenge }
import ./rig { Setting }

pub const room = 20

pub type Holding = made(Draft) | received(Challenge)

// The number tells two streets with one name apart.
pub type Number = Int where 1 <= it <= room
pub data Entry { number: Number, holding: Holding }

type SavedHolding =
  | made(design: Design, settings: List<Setting>)
  // Its rig, stars and best rig are saved with those of the six.
  | received(design: Design, start: List<Setting>, target: Int)

data Saved is Json { number: Number, street: SavedHolding, best: List<Setting>? = none }
data SavedWithoutBest is Json { number: Number, street: SavedHolding }

pub fn Entry.design(self) -> Design {
  match @holding {
    :made(draft) => draft.design
    :received(challenge) => challenge.design
  }
}

pub fn Entry.text(self) -> Text {
  number = @number
  json.encode(match @holding {
    :made(it) => Saved { number, street: :made(it.design, it.rig.settings), best: it.best }
    :received(it) => Saved {
      number,
      street: :received(it.design, it.first_rig.settings, it.target),
    }
  })
}

// Returns none if the street is damaged. Damage to its best rig only costs it that.
fn Entry.read(key: Str, text: Str) -> Entry? {
  saved = json.decode_saved<Saved>(text) catch _ {
    rest = try json.try_decode<SavedWithoutBest>(text)
    Saved { number: rest.number, street: rest.street }
  }

  holding = match saved.street {
    :made(design, settings) =>
      Holding.made(Draft.of(design, settings, best: saved.best) catch _ { return none })
    :received(design, start, target) => {
      // The key shows that it's still the puzzle whose solution was checked, at the cost of no
      // storm.
      challenge = try Challenge.of(design, start, target)
      if challenge.key() != key { return none }
      Holding.received(challenge)
    }
  }

  Entry { number: saved.number, holding }
}

pub type Shelf {
  pub readonly entries: Map<Text, Entry> = Map(),
  // What the browser held when this tab last read or saved. An entry is newer than its text if it
  // couldn't be saved.
  pub readonly seen: Map<Text, Text> = Map(),
}

pub fn Shelf.new() -> Shelf { Shelf {} }

// Takes in what other tabs have done, given all that the browser now holds.
pub fn Shelf.catch_up(edit self, stored: Map<Text, Text>) {
  // What becomes of a street depends on its own text alone. One that was deleted goes, and one
  // whose text hasn't changed stays as it is.
  claim every key: Text {
    @entries.get(key)
      == if stored.get(key) == (old @seen).get(key) {
        (old @entries).get(key)
      } else if stored.get(key) is some(text) {
        Entry.read(key, text)
      } else {
        none
      }
  }

  claim @seen == stored

  seen = replace(edit @seen, stored)
  @entries.retain((key, _) => stored.get(key) == seen.get(key))
  for key, text in stored {
    if seen.get(key) != stored.get(key) and Entry.read(key, text) is some(entry) {
      @entries[key] = entry
    }
  }
}

// Returns false if there's no room. A key that's already there keeps the street that it has.
pub fn Shelf.add(edit self, key: Str, holding: Holding) -> Bool {
  claim result == ((old @entries).has(key) or (old @entries).size < 20)
  claim if result and not (old @entries).has(key) {
    @entries.get(key)?.holding == holding
  } else {
    identical(self, old self)
  }

  claim every other: Text {
    other == key or @entries.get(other) == (old @entries).get(other)
  }

  if @entries.has(key) { return true }
  if @entries.size >= room { return false }
  var number = 1
  while @entries.any((_, entry) => entry.number == number) { number += 1 }
  @entries[key] = Entry { number, holding }
  true
}

// Does nothing if the street has been deleted, or was received.
pub fn Shelf.put_draft(edit self, key: Str, draft: Draft) {
  claim every other: Text {
    other == key or @entries.get(other) == (old @entries).get(other)
  }

  claim @entries.has(key) == (old @entries).has(key)

  if edit @entries.get(key) is some(entry) and entry.holding is :made(_) {
    entry.holding = :made(draft)
  }
}

pub fn Shelf.remove(edit self, key: Str) {
  claim not @entries.has(key)
  claim every other: Text {
    other == key or @entries.get(other) == (old @entries).get(other)
  }

  _ = @entries.swap_remove(key)
}

// Notes that the browser now holds this text under the key, or nothing.
pub fn Shelf.note_saved(edit self, key: Str, text: Text?) {
  match text {
    some(written) => @seen[key] = written
    none => _ = @seen.swap_remove(key)
  }
}
