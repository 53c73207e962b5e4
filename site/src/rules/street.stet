// A market street: all that a puzzle gives, and that the player can't move.
import ./bucket { Mark }
import ./solid { Depth, Side, Slope, Solid }

pub const columns = 140
pub const goods_height = 100

// Rain starts here, unless a long awning is higher still. Every storm's timing depends on it, so it
// can't change without spoiling links and best rigs.
pub const sky_height = 564

pub table Wares | label: Str {
  rice          | "rice"
  peppers       | "peppers"
  gara          | "gara cloth"
  bonga         | "smoked bonga"
  gari          | "gari"
  bread         | "Fula bread"
}

pub data Stall {
  trader: Text,
  wears_cap: Bool = false,
  // Which of the page's colors it has. It keeps that if it's moved past another stall.
  color: Int = 0,
  wares: Wares,
  // The first and last columns of its goods.
  left: Int,
  right: Int,
  // Its awning is rolled up on a post in this column, and unrolls to one side.
  post: Int,
  opens: Side = :right,
  post_height: Int = 340,
  longest_reach: Int = 30,
  // How many columns from the post its bucket can hang.
  cord: Int = 14,
  mark: Mark,
}

pub type FixtureKind = roof | gutter | sign(words: Text)

// Something that's part of the street, and that water runs along.
pub data Fixture {
  kind: FixtureKind,
  left: Int,
  right: Int,
  left_top: Int,
  slope: Slope,
  depth: Depth = 8,
} where left_top <= sky_height and left_top + slope * (right - left) <= sky_height

// The ticks that the storm takes to advance by one column. It comes from the left.
pub type Pace = Int where it >= 1

pub data Street { stalls: List<Stall>, fixtures: List<Fixture> = [], pace: Pace = 4 }

pub fn Fixture.solid(self, index: Int) -> Solid {
  Solid {
    part: :fixture(index),
    left: @left,
    right: @right,
    left_top: @left_top,
    slope: @slope,
    depth: @depth,
  }
}

fn Stall.goods(self, index: Int) -> Solid {
  Solid {
    part: :goods(index),
    left: @left,
    right: @right,
    left_top: goods_height,
    depth: goods_height,
  }
}

spec fn is_goods(solid: Solid, stall: Stall, index: Int) -> Bool {
  solid.part is :goods(number)
    and number == index
    and (solid.left, solid.right) == (stall.left, stall.right)
    and solid.left_top == goods_height
    and solid.slope == 0
    and solid.depth == goods_height
}

spec fn is_fixture(solid: Solid, fixture: Fixture, index: Int) -> Bool {
  solid.part is :fixture(number)
    and number == index
    and (solid.left, solid.right) == (fixture.left, fixture.right)
    and (solid.left_top, solid.slope, solid.depth)
      == (fixture.left_top, fixture.slope, fixture.depth)
}

spec fn is_road(solid: Solid) -> Bool {
  solid.part == :road
    and solid.left <= 0
    and solid.right >= columns
    and solid.left_top == 0
    and solid.slope == 0
}

// From position `first` on, the solids are the goods, the fixtures and the road, and nothing else.
pub spec fn ends_with_street(solids: [Solid], first: Int, street: Street) -> Bool {
  (stalls, fixtures) = (street.stalls, street.fixtures)
  solids.size == first + stalls.size + fixtures.size + 1 and every at in first..solids.size {
    i = at - first
    if i < stalls.size {
      is_goods(solids[at], stalls[i], i)
    } else if i - stalls.size < fixtures.size {
      is_fixture(solids[at], fixtures[i - stalls.size], i - stalls.size)
    } else {
      is_road(solids[at])
    }
  }
}

pub fn Street.solids(self) -> List<Solid> {
  claim ends_with_street(result, 0, self)

  var solids = List<Solid>()
  for index, stall in @stalls { solids.push(stall.goods(index)) }
  for index, fixture in @fixtures { solids.push(fixture.solid(index)) }

  // The road goes on past both ends of the street, since an awning may drip there. It's deep
  // enough that no tip can be planned under it.
  solids.push(Solid { part: :road, left: -columns, right: 2 * columns, left_top: 0, depth: 100 })
  solids
}
