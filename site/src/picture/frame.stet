// The picture is measured in centimeters. The road is at y = 0, so a height h is drawn at y = -h.
import ../rules/solid { Solid, column_cm }
import ../rules/street

pub const width: Int = street.columns * column_cm
pub const top = -560
pub const height = 630

// The line across the street, from which the buckets hang.
pub const line_y = -462

pub fn left_x(column: Int) -> Int { column * column_cm }

pub fn middle_x(column: Int) -> Int { column * column_cm + column_cm / 2 }

// A solid's heights are those of its columns' middles, so its edge is half a step further on.
pub fn edge_y(solid: Solid, column: Int) -> F64 { F64(solid.slope) / 2.0 - F64(solid.top(column)) }

pub fn outline(solid: Solid) -> Text {
  run = solid.width() * column_cm
  rise = solid.width() * solid.slope
  "M{left_x(solid.left)} {edge_y(solid, solid.left)} l{run} {-rise} v{solid.depth} l{-run} {rise} z"
}

expect outline(Solid { part: :road, left: 2, right: 5, left_top: 100, slope: -3 })
  == "M20 -101.5 l40 12 v6 l-40 -12 z"
