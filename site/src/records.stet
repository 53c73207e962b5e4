// The least canvas that has kept each street dry.
import json { Json }
import storage
import ./rules/markets { Market }
import ./rules/storm { Storm }

// Each street is under its name.
data Records { least: Map<Text, Int> = Map() }

Records is Json

live saved = storage.slot("records", Records {})

pub fn stars(market: Market) -> Int {
  @saved.value.least.get(market.name).map(canvas => market.puzzle().stars(canvas)) else 0
}

pub fn note(market: Market, end: Storm) {
  if not end.hits.is_empty() { return }
  canvas = end.rig.total_reach()
  @saved.change(it => it.least[market.name] = min(canvas, it.least.get(market.name) else canvas))
}
