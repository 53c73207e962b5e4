// Each street's best rig: of those that kept it wholly dry, the one with the least canvas.
// Their settings are saved under the streets' names.
import ./markets { Market }
import ./replay { Replay }
import ./rig { Rig, Setting }

spec fn keeps_dry(rig: Rig) -> Bool {
  every stall: Int { Replay.of(rig).end.wetness(stall) == 0 }
}

spec fn canvas(rig: Rig) -> Int { rig.settings.sum(setting => setting.reach) }

// Returns none unless the settings fit the street and keep it dry.
fn winning_rig(market: Market, settings: List<Setting>) -> Rig? {
  spec fitted = Rig.of(market.puzzle().street, settings)
  claim result == if fitted is some(rig) and keeps_dry(rig) { fitted } else { none }

  rig = try Rig.of(market.puzzle().street, settings)
  if Replay.of(rig).end.is_dry() { rig } else { none }
}

// Damage can leave a rig that fits but lets the rain in, so this runs its storm again.
pub fn rig(saved: Map<Text, List<Setting>>, market: Market) -> Rig? {
  claim if result is some(best) { best.street == market.puzzle().street and keeps_dry(best) }

  winning_rig(market, try saved.get(market.name))
}

pub fn offer(edit saved: Map<Text, List<Setting>>, market: Market, settings: List<Setting>) {
  spec before = rig(old saved, market)

  // A dry rig becomes the best if there was none, or if it uses less canvas. Nothing else does.
  claim if winning_rig(market, settings) is some(offered)
      and (before is none or before is some(best) and canvas(offered) < canvas(best)) {
    rig(saved, market) == some(offered)
  } else {
    identical(saved, old saved)
  }

  // No street ever loses its best rig, except to a dry one for that street with less canvas.
  claim every street: Market {
    if rig(old saved, street) is some(had) {
      rig(saved, street) is some(has)
        and (has == had or (street == market and keeps_dry(has) and canvas(has) < canvas(had)))
    }
  }

  claim every other: Market {
    other == market or saved.get(other.name) == (old saved).get(other.name)
  }

  offered = winning_rig(market, settings) else return
  if rig(saved, market) is some(best) and best.total_reach() <= offered.total_reach() { return }
  saved[market.name] = settings
}
