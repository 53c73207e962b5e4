// The street that's open, and how the player has rigged it.
import ./rules/markets { Market }

pub var market = Market.sani_abacha

pub live puzzle = @market.puzzle()
pub live rig = @puzzle.first_rig()

pub fn open(market: Market) { @market = market }
