// The street that's open, and how the player has rigged it.
import ./rules/markets { Market }
import ./rules/plan
import ./rules/rig { Dial }

pub var market = Market.sani_abacha

// The stall that the sliders belong to.
pub var selected = 0
pub var rig = Market.sani_abacha.puzzle().first_rig()

pub live puzzle = @market.puzzle()
pub live drips = plan.drips(@rig)

pub fn open(market: Market) {
  @market = market
  @selected = 0
  @rig = @puzzle.first_rig()
}

pub fn select(stall: Int) { @selected = stall }

pub fn turn(dial: Dial, wanted: Int) {
  if @rig.turned(@selected, dial, wanted) is some(turned) { @rig = turned }
}
