// A street as its maker describes it. A design can say anything, since it may have come from a
// link, so it only becomes a street by way of `rigged`, which checks every limit.
import ./markets { Market }
import ./rig { Misfit, Rig, Setting, misfit }
import ./solid { Side }
import ./street { Fixture, Stall, Street, Wares, columns }

pub const most_stalls = 6
pub const most_fixtures = 6
pub const longest_name = 20
const post_gap = 3
pub const sign_depth = 40

pub data StallDesign {
  trader: Text,
  wears_cap: Bool,
  color: Int,
  wares: Wares,
  // The first column of its goods, and how many they fill.
  left: Int,
  width: Int,
  // Its post is at the other end.
  opens: Side,
  mark: Int,
  post_height: Int,
  longest_reach: Int,
  cord: Int,
}

pub type Shape = gutter(runs: Side) | sign(words: Text)

// `top` is the height of its highest point.
pub data FixtureDesign { shape: Shape, left: Int, length: Int, top: Int }

pub data Design {
  name: Text,
  // The one of the six whose backdrop and shop it has.
  market: Market,
  pace: Int,
  stalls: List<StallDesign>,
  fixtures: List<FixtureDesign>,
}

// Heights are in centimeters, and lengths in columns.
pub table Measure | least: Int | most: Int | step: Int {
  pace            | 2          | 6         | 1
  width           | 5          | 25        | 1
  mark            | 1          | 300       | 1
  post_height     | 170        | 400       | 10
  longest_reach   | 5          | 45        | 1
  cord            | 5          | 44        | 1
  length          | 5          | 60        | 1
  top             | 120        | 430       | 10
}

pub type Flaw =
  | name_size
  | no_stalls
  | too_many_stalls
  | too_many_fixtures
  | beyond(Measure)
  | goods_outside(trader: Text)
  | post_outside(trader: Text)
  | fixture_outside
  | misfit(street: Street, why: Misfit)
  // No edit causes this: things are out of order, or a color is unknown or taken.
  | jumbled

pub fn Design.of(market: Market) -> Design {
  street = market.puzzle().street
  Design {
    name: market.title,
    market,
    pace: street.pace,
    stalls: street.stalls.map(stall => StallDesign {
      trader: stall.trader,
      wears_cap: stall.wears_cap,
      color: stall.color,
      wares: stall.wares,
      left: stall.left,
      width: stall.right - stall.left + 1,
      opens: stall.opens,
      mark: stall.mark,
      post_height: stall.post_height,
      longest_reach: stall.longest_reach,
      cord: stall.cord,
    }),
    fixtures: street.fixtures.filter_map(design_of),
  }
}

// All the gutters in the six run to the right.
fn design_of(fixture: Fixture) -> FixtureDesign? {
  shape = match fixture.kind {
    :roof => return none
    :gutter => Shape.gutter(:right)
    :sign(words) => Shape.sign(words)
  }

  length = fixture.right - fixture.left + 1
  FixtureDesign { shape, left: fixture.left, length, top: fixture.left_top }
}

pub fn StallDesign.post(self) -> Int {
  if @opens == :right { @left - post_gap } else { @left + @width - 1 + post_gap }
}

fn StallDesign.built(self) -> Stall {
  Stall {
    trader: @trader,
    wears_cap: @wears_cap,
    color: @color,
    wares: @wares,
    left: @left,
    right: @left + @width - 1,
    post: @post(),
    opens: @opens,
    post_height: @post_height,
    longest_reach: @longest_reach,
    cord: @cord,
    mark: @mark,
  }
}

fn FixtureDesign.built(self) -> Fixture {
  (left, right) = (@left, @left + @length - 1)
  match @shape {
    :gutter(:right) => Fixture { kind: :gutter, left, right, left_top: @top, slope: -1 }
    :gutter(:left) => Fixture {
      kind: :gutter,
      left,
      right,
      left_top: @top - (right - left),
      slope: 1,
    }
    :sign(words) => Fixture {
      kind: :sign(words),
      left,
      right,
      left_top: @top,
      slope: 0,
      depth: sign_depth,
    }
  }
}

// No two fixtures that are apart have the same rank, so their order never depends on who built
// them.
pub fn FixtureDesign.rank(self) -> (Int, Int, Int) { (@left, @top, @length) }

pub fn Design.street(self) -> Street {
  roof = @market.puzzle().street.fixtures[0]
  Street {
    stalls: @stalls.map(stall => stall.built()),
    fixtures: [roof] + @fixtures.map(fixture => fixture.built()),
    pace: @pace,
  }
}

spec fn is_name(text: Str) -> Bool { 1 <= text.char_count() <= 20 }

spec fn is_fair_stall(stall: StallDesign) -> Bool {
  post = if stall.opens == :right { stall.left - 3 } else { stall.left + stall.width + 2 }
  is_name(stall.trader)
    and 5 <= stall.width <= 25
    and 1 <= stall.mark <= 300
    and 170 <= stall.post_height <= 400
    and stall.post_height % 10 == 0
    and 5 <= stall.longest_reach <= 45
    and 5 <= stall.cord <= 44
    and 0 <= stall.left
    and stall.left + stall.width <= 140
    and 0 <= post < 140
    and 0 <= stall.color < 6
}

spec fn is_fair_fixture(fixture: FixtureDesign) -> Bool {
  (if fixture.shape is :sign(words) { is_name(words) })
    and 5 <= fixture.length <= 60
    and 120 <= fixture.top <= 430
    and fixture.top % 10 == 0
    and 0 <= fixture.left
    and fixture.left + fixture.length <= 140
}

// The storm breaks ties by position in these lists, so they have to go from left to right.
spec fn is_orderly(design: Design) -> Bool {
  (stalls, fixtures) = (design.stalls, design.fixtures)
  (every j in 0..stalls.size {
    every i in 0..j {
      stalls[i].left <= stalls[j].left and stalls[i].color != stalls[j].color
    }
  }) and every j in 1..fixtures.size { fixtures[j - 1].rank() <= fixtures[j].rank() }
}

pub spec fn keeps_limits(design: Design) -> Bool {
  is_name(design.name)
    and 2 <= design.pace <= 6
    and 1 <= design.stalls.size <= 6
    and design.fixtures.size <= 6
    and (every stall in design.stalls { is_fair_stall(stall) })
    and (every fixture in design.fixtures { is_fair_fixture(fixture) })
    and is_orderly(design)
}

pub fn Design.rigged(self, settings: List<Setting>) -> Rig {
  claim succeeds == (keeps_limits(self) and Rig.of(@street(), settings) is not none)
  claim if succeeds { Rig.of(@street(), settings) == some(result) }

  @check_limits()
  street = @street()
  Rig.of(street, settings) else fail Flaw.misfit(street, misfit(street, settings))
}

fn Design.check_limits(self) {
  claim succeeds == keeps_limits(self)

  check_name(@name)
  Measure.pace.check(@pace)
  if @stalls.is_empty() { fail Flaw.no_stalls }
  if @stalls.size > most_stalls { fail Flaw.too_many_stalls }
  if @fixtures.size > most_fixtures { fail Flaw.too_many_fixtures }
  for stall in @stalls { stall.check() }
  for fixture in @fixtures { fixture.check() }
  if not @is_in_order() { fail Flaw.jumbled }
}

fn Design.is_in_order(self) -> Bool {
  claim result == is_orderly(self)

  for at, stall in @stalls {
    for earlier in @stalls[..at] {
      if earlier.left > stall.left or earlier.color == stall.color { return false }
    }
  }

  for at in 1..@fixtures.size {
    if @fixtures[at - 1].rank() > @fixtures[at].rank() { return false }
  }

  true
}

fn StallDesign.check(self) {
  claim succeeds == is_fair_stall(self)

  check_name(@trader)
  Measure.width.check(@width)
  Measure.mark.check(@mark)
  Measure.post_height.check(@post_height)
  Measure.longest_reach.check(@longest_reach)
  Measure.cord.check(@cord)
  if not 0 <= @left <= columns - @width { fail Flaw.goods_outside(@trader) }
  if not 0 <= @post() < columns { fail Flaw.post_outside(@trader) }
  if not 0 <= @color < most_stalls { fail Flaw.jumbled }
}

fn FixtureDesign.check(self) {
  claim succeeds == is_fair_fixture(self)

  if @shape is :sign(words) { check_name(words) }
  Measure.length.check(@length)
  Measure.top.check(@top)
  if not 0 <= @left <= columns - @length { fail Flaw.fixture_outside }
}

fn Measure.check(self, value: Int) {
  if value < @least or value > @most or value % @step != 0 { fail Flaw.beyond(self) }
}

fn check_name(name: Str) {
  if not 1 <= name.char_count() <= longest_name { fail Flaw.name_size }
}
