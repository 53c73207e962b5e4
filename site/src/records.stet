// The least canvas that has kept each street dry.
import storage
import ./rules/markets { Market }
import ./rules/storm { Storm }

live saved = storage.slot("records", Map<Text, Int>())

pub fn stars(market: Market) -> Int {
  @saved.value.get(market.name).map(canvas => market.puzzle().stars(canvas)) else 0
}

pub fn note(market: Market, end: Storm) {
  if not end.hits.is_empty() { return }
  canvas = end.rig.total_reach()
  @saved.change(it => it[market.name] = min(canvas, it.get(market.name) else canvas))
}
