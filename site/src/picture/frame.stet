// The picture is measured in centimeters. The road is at y = 0, so a height h is drawn at y = -h.
import ../rules/solid { Solid, column_cm }
import ../rules/street { Street, columns }

pub const width: Int = columns * column_cm
pub const bottom = 70

// A tip can be 545 cm up with a reach of 3.0 m, and 620 cm with the longest. This goes by neither
// the rig nor the posts, so that the picture never moves under a drag.
pub fn is_tall(street: Street) -> Bool { street.stalls.any(stall => stall.longest_reach > 30) }

// A dragged gutter's height is counted from here, so it has to be a multiple of 10.
pub fn top(street: Street) -> Int {
  if is_tall(street) { -640 } else { -560 }
}

pub fn height(street: Street) -> Int { bottom - top(street) }

pub fn percent_of_width(centimeters: Int) -> F64 { 100.0 * F64(centimeters) / F64(width) }

pub fn percent_of_height(centimeters: Int, street: Street) -> F64 {
  100.0 * F64(centimeters) / F64(height(street))
}

// A distance on the screen, to the nearest unit, when the picture is `picture_pixels` wide.
pub fn from_pixels(pixels: F64, picture_pixels: F64, unit_cm: Int = 1) -> Int {
  (pixels * F64(width / unit_cm) / picture_pixels).round().to_int_clamped(-width, width)
}

// The line across the street, from which the buckets hang.
pub const line_y = -462

pub fn left_x(column: Int) -> Int { column * column_cm }

pub fn middle_x(column: Int) -> Int { column * column_cm + column_cm / 2 }

// A solid's heights are those of its columns' middles, so its edge is half a step further on.
pub fn edge_y(solid: Solid, column: Int) -> F64 { F64(solid.slope) / 2.0 - F64(solid.top(column)) }

pub fn outline(solid: Solid) -> Text {
  run = solid.width() * column_cm
  rise = solid.width() * solid.slope
  "M{left_x(solid.left)} {edge_y(solid, solid.left)} l{run} {-rise} v{solid.depth} l{-run} {rise} z"
}

expect outline(Solid { part: :road, left: 2, right: 5, left_top: 100, slope: -3 })
  == "M20 -101.5 l40 12 v6 l-40 -12 z"
