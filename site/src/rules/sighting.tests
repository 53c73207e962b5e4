import ./design { Design, FixtureDesign }
import ./markets { Market }

const gutter = FixtureDesign { shape: :gutter(:right), left: 12, length: 16, top: 360 }
const sign = FixtureDesign { shape: :sign("OPEN"), left: 20, length: 10, top: 200 }

fn street(fixtures: List<FixtureDesign>) -> Design {
  Design { ..Design.of(Market.sani_abacha), fixtures }
}

test "a sign is followed past its neighbor, but not once it's gone or in doubt" {
  seen = Sighting { design: street([gutter, sign]), piece: :fixture(1) }
  (moved, raised) = (FixtureDesign { ..sign, left: 5 }, FixtureDesign { ..gutter, top: 400 })
  expect seen.find_in(street([moved, gutter])) == Piece.fixture(0)
  expect seen.find_in(street([sign])) == Piece.fixture(0)
  for fixtures in [[gutter].list(), [moved].list(), [moved, raised].list()] {
    expect seen.find_in(street(fixtures)) is none
  }
}
