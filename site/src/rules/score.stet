// Which storms earn stars, and the least canvas that has kept each street dry.
import json { Json, RawJson }
import ./markets { Puzzle }
import ./saved
import ./storm { Storm }

// Each street is under its key. The field is private, so only `note` can give a new star.
pub type Records { least: Map<Text, Int> = Map() }

pub Records is Json

pub fn Records.new() -> Records {
  claim every key: Text {
    every puzzle: Puzzle { result.stars(key, puzzle) == 0 }
  }

  Records {}
}

data UnreadRecords is Json { least: Map<Text, RawJson> = Map() }

// Returns none if the text can't be read as a whole.
pub fn Records.read(text: Str) -> Records? {
  json.decode_saved<Records>(text) catch _ {
    unread = try json.try_decode<UnreadRecords>(text)
    Records { least: saved.readable<Int>(unread.least) }
  }
}

pub fn Records.stars(self, key: Str, puzzle: Puzzle) -> Int {
  @least.get(key).map(canvas => puzzle.stars(canvas)) else 0
}

// One star for keeping every stall dry, and another if the reaches add up to little enough.
spec fn earned(puzzle: Puzzle, end: Storm) -> Int {
  if any stall: Int { end.wetness(stall) > 0 } { return 0 }
  if end.rig.settings.sum(setting => setting.reach) <= puzzle.thrifty { 2 } else { 1 }
}

pub fn Records.note(edit self, key: Str, puzzle: Puzzle, end: Storm) {
  // Every street is dry before the rain has got there.
  require end.is_over() and end.rig.street == puzzle.street

  // A street keeps the most stars that it has earned, and no other street's change.
  claim @stars(key, puzzle) == max(old @stars(key, puzzle), earned(puzzle, end))
  claim every other: Text {
    every theirs: Puzzle {
      other == key or @stars(other, theirs) == old @stars(other, theirs)
    }
  }

  if not end.is_dry() { return }
  canvas = end.rig.total_reach()
  @least[key] = min(canvas, @least.get(key) else canvas)
}

pub fn Records.forget(edit self, key: Str) {
  claim every other: Text {
    every theirs: Puzzle {
      @stars(other, theirs) == if other == key { 0 } else { old @stars(other, theirs) }
    }
  }

  _ = @least.swap_remove(key)
}
