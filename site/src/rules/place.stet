// Any street that can be open: one of the six, or one of the player's own.
import ./draft { Draft }
import ./kept { Entry }
import ./markets { Market, Puzzle }

pub type Place = market(Market) | own(key: Text, entry: Entry)

pub fn Place.key(self) -> Text {
  match self {
    :market(market) => market.name
    :own(key, _) => key
  }
}

pub fn Place.as_market(self) -> Market? {
  if self is :market(market) { market } else { none }
}

// A street has either a puzzle, which is played for stars, or a draft, which can be edited.
pub fn Place.puzzle(self) -> Puzzle? {
  match self {
    :market(market) => market.puzzle()
    :own(_, entry) => if entry.holding is :received(challenge) { challenge.puzzle() } else { none }
  }
}

pub fn Place.draft(self) -> Draft? {
  if self is :own(_, entry) and entry.holding is :made(draft) { draft } else { none }
}

pub fn Place.backdrop(self) -> Market {
  match self {
    :market(market) => market
    :own(_, entry) => entry.design().market
  }
}
