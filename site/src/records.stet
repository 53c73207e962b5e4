// The stars that are kept in the browser.
import storage
import ./rules/markets { Market }
import ./rules/score { Records }
import ./rules/storm { Storm }

live saved = storage.slot("records", Records(), from_text: Records.read)

pub fn stars(market: Market) -> Int { @saved.value.stars(market) }

pub fn note(market: Market, end: Storm) {
  // allow(slow-guard): it compares two small streets, once for each storm.
  @saved.change(it => it.note(market, end))
}
