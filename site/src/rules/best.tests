import ./markets { Market }
import ./samples { lean_rig }

const sani = Market.sani_abacha

// Rigs for Sani Abacha Street, with their canvas and whether they keep it dry.
table Attempt | canvas: Int | is_dry: Bool {
  first       | 70          | false
  hinted      | 80          | true
  lean        | 67          | true
  longer      | 68          | true
  shorter     | 60          | false
  lower       | 67          | true
}

fn Attempt.settings(self) -> List<Setting> {
  var lean = lean_rig()
  match self {
    :first => return sani.puzzle().start
    :hinted => return sani.puzzle().answer
    :lean => {}
    :longer => lean[2].reach = 22
    :shorter => lean[2].reach = 14
    :lower => lean[2].height = 290
  }

  lean
}

fn best_of(market: Market, saved: Map<Text, List<Setting>>) -> Rig? {
  checked_rig(market.puzzle().street, saved.get(market.name))
}

test "of any three rigs, the best is the earliest dry one with the least canvas" {
  attempts = [each(Attempt.all), each(Attempt.all), each(Attempt.all)]
  var saved = Map<Text, List<Setting>>()
  for attempt in attempts {
    offer(edit saved, sani.name, sani.puzzle().street, attempt.settings())
  }

  ranked = attempts.filter(it => it.is_dry).sorted_by(it => it.canvas)
  expect best_of(sani, saved)?.settings == ranked.first()?.settings()
}

test "a saved rig that lets the rain in counts as none, and any dry one replaces it" {
  var saved = Map<Text, List<Setting>>()
  saved[sani.name] = Attempt.shorter.settings()
  expect best_of(sani, saved) is none
  offer(edit saved, sani.name, sani.puzzle().street, Attempt.hinted.settings())
  expect best_of(sani, saved)?.total_reach() == 80
}

test "every street keeps a best rig of its own" {
  var saved = Map<Text, List<Setting>>()
  for market in Market.all {
    expect best_of(market, saved) is none
    offer(edit saved, market.name, market.puzzle().street, market.puzzle().answer)
  }

  for market in Market.all {
    expect best_of(market, saved)?.settings == market.puzzle().answer
  }
}
