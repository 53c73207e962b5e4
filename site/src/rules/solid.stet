// The shape of everything that rain can land on. The street is seen from the side, and is cut into
// columns. Heights are whole centimeters above the road, so no rule depends on rounding.

pub const column_cm = 10
pub const steepest = 5
pub const thinnest = 6

// Centimeters of rise for each column.
pub type Slope = Int where -steepest <= it <= steepest
pub type Depth = Int where it >= thinnest

pub table Side | step: Int {
  left         | -1
  right        | 1
}

// An awning, a bucket and goods have their stall's number, and a fixture has its own.
pub type Part = awning(Int) | bucket(Int) | goods(Int) | fixture(Int) | road

// A straight strip that fills the columns from `left` to `right`, both included.
pub data Solid {
  part: Part,
  left: Int,
  right: Int,
  left_top: Int,
  slope: Slope = 0,
  depth: Depth = thinnest,
  // Where water goes if the strip is level.
  leans: Side = :right,
}

// Claims measure a strip with these two, and not with the code's own methods, so that a slip in a
// method can't change a claim along with it.
pub spec fn covers(solid: Solid, column: Int) -> Bool { solid.left <= column <= solid.right }

pub spec fn top_at(solid: Solid, column: Int) -> Int {
  solid.left_top + solid.slope * (column - solid.left)
}

pub fn Solid.spans(self, column: Int) -> Bool { @left <= column <= @right }

pub fn Solid.width(self) -> Int { @right - @left + 1 }

pub fn Solid.top(self, column: Int) -> Int { @left_top + @slope * (column - @left) }

pub fn Solid.bottom(self, column: Int) -> Int { @top(column) - @depth }

// The way that water runs along it.
pub fn Solid.flow(self) -> Side {
  // Water never runs uphill.
  claim @slope * result.step <= 0

  if @slope > 0 { :left } else if @slope < 0 { :right } else { @leans }
}

// The column from which its water drips.
pub fn Solid.lip(self) -> Int {
  // It's the low end, or on a level strip, the end that it leans to.
  claim result == @left or result == @right
  claim every column in @left..=@right { top_at(self, result) <= top_at(self, column) }
  claim if @slope == 0 {
    result == if @leans == :left { @left } else { @right }
  }

  if @flow() == :left { @left } else { @right }
}

pub fn Solid.meets_in(self, other: Solid, column: Int) -> Bool {
  @bottom(column) < other.top(column) and other.bottom(column) < @top(column)
}

pub spec fn is_over(upper: Solid, lower: Solid, column: Int) -> Bool {
  top_at(upper, column) - upper.depth >= top_at(lower, column)
}

pub spec fn are_apart(a: Solid, b: Solid) -> Bool {
  every column: Int {
    if covers(a, column) and covers(b, column) { is_over(a, b, column) or is_over(b, a, column) }
  }
}

pub fn Solid.overlaps(self, other: Solid) -> Bool {
  claim result == not are_apart(self, other)

  for column in max(@left, other.left)..=min(@right, other.right) {
    prove covers(self, column) and covers(other, column)
    if @meets_in(other, column) { return true }
  }

  false
}

// Overlaps are only looked for in whole columns. That's enough, since no strip is so thin or so
// steep that it could be over another in one column and under it in the next.
pub proof fn strips_never_cross(a: Solid, b: Solid, column: Int, next: Int) {
  require next == column + 1 and are_apart(a, b)
  require covers(a, column) and covers(b, column) and covers(a, next) and covers(b, next)
  claim (top_at(a, column) > top_at(b, column)) == (top_at(a, next) > top_at(b, next))
}
