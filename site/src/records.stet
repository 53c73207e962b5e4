// The stars and the best rigs that are kept in the browser.
import storage
import ./rules/best
import ./rules/markets { Market }
import ./rules/rig { Rig, Setting }
import ./rules/saved { read_settings }
import ./rules/score { Records }
import ./rules/storm { Storm }

live saved = storage.slot("records", Records(), from_text: Records.read)

// These have a slot of their own, so that no damage to them can cost a star.
live best_rigs = storage.slot("best", Map<Text, List<Setting>>(), from_text: read_settings)

pub fn stars(market: Market) -> Int { @saved.value.stars(market.name, market.puzzle()) }

// This runs a whole storm, so keep its answer in a live value.
pub fn best_rig(market: Market) -> Rig? { best.rig(@best_rigs.value, market.name, market.puzzle().street) }

pub fn read_best_rigs_again() { @best_rigs.read_again() }

pub fn note(market: Market, end: Storm) {
  // allow(slow-guard): it compares two small streets, once for each storm.
  @saved.change(it => it.note(market.name, market.puzzle(), end))
  if end.is_dry() {
    @best_rigs.change(it => best.offer(edit it, market.name, end.rig.street, end.rig.settings))
  }
}
