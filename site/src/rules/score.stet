// Which storms earn stars, and the least canvas that has kept each street dry.
import json { Json, RawJson }
import ./markets { Market }
import ./saved
import ./storm { Storm }

// Each street is under its name. The field is private, so only `note` can give a new star.
pub type Records { least: Map<Text, Int> = Map() }

pub Records is Json

pub fn Records.new() -> Records {
  claim every market: Market { result.stars(market) == 0 }

  Records {}
}

data UnreadRecords is Json { least: Map<Text, RawJson> = Map() }

// Returns none if the text can't be read as a whole.
pub fn Records.read(text: Str) -> Records? {
  json.decode_saved<Records>(text) catch _ {
    unread = try json.try_decode<UnreadRecords>(text)
    Records { least: saved.readable<Int>(unread.least) }
  }
}

pub fn Records.stars(self, market: Market) -> Int {
  @least.get(market.name).map(canvas => market.puzzle().stars(canvas)) else 0
}

// One star for keeping every stall dry, and another if the reaches add up to little enough.
spec fn earned(market: Market, end: Storm) -> Int {
  if any stall: Int { end.wetness(stall) > 0 } { return 0 }
  if end.rig.settings.sum(setting => setting.reach) <= market.puzzle().thrifty { 2 } else { 1 }
}

pub fn Records.note(edit self, market: Market, end: Storm) {
  // Every street is dry before the rain has got there.
  require end.is_over() and end.rig.street == market.puzzle().street

  // A street keeps the most stars that it has earned, and no other street's change.
  claim @stars(market) == max(old @stars(market), earned(market, end))
  claim every other: Market { other == market or @stars(other) == old @stars(other) }

  if not end.is_dry() { return }
  canvas = end.rig.total_reach()
  @least[market.name] = min(canvas, @least.get(market.name) else canvas)
}
