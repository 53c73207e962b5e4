// A market street: all that a puzzle gives, and that the player can't move.
import ./bucket { Mark }
import ./solid { Depth, Side, Slope, Solid }

pub const columns = 140
pub const goods_height = 100

// Rain starts here, so it has to be above the highest canvas that can be rigged.
pub const sky_height = 564

pub table Wares | label: Str {
  rice          | "rice"
  peppers       | "peppers"
  gara          | "gara cloth"
  bonga         | "smoked bonga"
  gari          | "gari"
  bread         | "Fula bread"
}

pub data Stall {
  trader: Text,
  wears_cap: Bool = false,
  wares: Wares,
  // The first and last columns of its goods.
  left: Int,
  right: Int,
  // Its awning is rolled up on a post in this column, and unrolls to one side.
  post: Int,
  opens: Side = :right,
  post_height: Int = 340,
  longest_reach: Int = 30,
  // How many columns from the post its bucket can hang.
  cord: Int = 14,
  mark: Mark,
}

pub type FixtureKind = roof | gutter | sign(words: Text)

// Something that's part of the street, and that water runs along.
pub data Fixture {
  kind: FixtureKind,
  left: Int,
  right: Int,
  left_top: Int,
  slope: Slope,
  depth: Depth = 8,
}

pub data Street {
  stalls: List<Stall>,
  fixtures: List<Fixture> = [],
  // The ticks that the storm takes to advance by one column. It comes from the left.
  pace: Int = 4,
}

pub fn Fixture.solid(self, index: Int) -> Solid {
  Solid {
    part: :fixture(index),
    left: @left,
    right: @right,
    left_top: @left_top,
    slope: @slope,
    depth: @depth,
  }
}

fn Stall.goods(self, index: Int) -> Solid {
  Solid {
    part: :goods(index),
    left: @left,
    right: @right,
    left_top: goods_height,
    depth: goods_height,
  }
}

pub fn Street.solids(self) -> List<Solid> {
  var solids = List<Solid>()
  for index, stall in @stalls { solids.push(stall.goods(index)) }
  for index, fixture in @fixtures { solids.push(fixture.solid(index)) }

  // The road goes on past both ends of the street, since an awning may drip there.
  solids.push(Solid { part: :road, left: -columns, right: 2 * columns, left_top: 0 })
  solids
}
