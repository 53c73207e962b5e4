// What happens to one drop of water in one tick.
import ./scene { first_under, is_under }
import ./solid { Part, Solid, column_cm, covers, top_at }

// Speeds are in centimeters for each tick.
pub const fall_speed = 12

pub data Drop {
  column: Int,
  height: Int,
  // How far it has run from the middle of its column. It's 0 in the air.
  drift: Int = 0,
  // The last thing that it touched. Rain has touched nothing yet, and all other water is runoff.
  source: Part? = none,
}

pub type Fate = falls(Drop) | runs(Drop) | fills(stall: Int) | wets(stall: Int) | drains

// What the drop touched in this tick.
spec fn touched(fate: Fate) -> Part? {
  match fate {
    :falls(_) => none
    :runs(drop) => drop.source
    :fills(stall) => some(Part.bucket(stall))
    :wets(stall) => some(Part.goods(stall))
    :drains => some(Part.road)
  }
}

spec fn is_in_path(solid: Solid, drop: Drop) -> Bool {
  covers(solid, drop.column)
    and drop.height - fall_speed <= top_at(solid, drop.column) <= drop.height
}

spec fn is_first_in_path(first: Solid, drop: Drop, solids: [Solid]) -> Bool {
  is_in_path(first, drop) and every other in solids {
    if is_in_path(other, drop) { top_at(other, drop.column) <= top_at(first, drop.column) }
  }
}

// A running drop stays on top of its surface and gets further toward the lip, by a column at most.
// From the lip, and from nowhere else, it may drip off the underside.
spec fn runs_on(surface: Solid, drop: Drop, next: Drop) -> Bool {
  lip = surface.lip()
  if next.height != top_at(surface, next.column) {
    drop.column == lip
      and next.column == lip
      and next.height == top_at(surface, lip) - surface.depth
  } else if next.column == drop.column {
    drop.drift.abs() < next.drift.abs() < column_cm
  } else {
    drop.column != lip and next.column == drop.column + if lip < drop.column { -1 } else { 1 }
  }
}

pub fn Drop.fate(self, solids: [Solid]) -> Fate {
  // A drop falls straight down if, and only if, nothing is in its path.
  claim (touched(result) is none) == every solid in solids { not is_in_path(solid, self) }
  claim if result is :falls(next) {
    next.column == @column and next.height == @height - fall_speed and next.source == @source
  }

  // Otherwise it lands on the first surface in its path, and if it runs, it runs along that one.
  claim if touched(result) is some(part) {
    any first in solids {
      first.part == part
        and is_first_in_path(first, self, solids)
        and if result is :runs(next) { runs_on(first, self, next) }
    }
  }

  // Goods, buckets and the road keep what lands on them.
  claim if result is :runs(next) { next.source is some(:awning(_)) | some(:fixture(_)) }

  surface = first_under(solids, @column, @height) else return :falls(@fallen())
  if surface.top(@column) < @height - fall_speed { return :falls(@fallen()) }

  match surface.part {
    :bucket(stall) => :fills(stall)
    :goods(stall) => :wets(stall)
    :road => :drains
    :awning(_) | :fixture(_) => :runs(@run_along(surface))
  }
}

fn Drop.fallen(self) -> Drop { Drop { ..self, height: @height - fall_speed } }

// Gutters and zinc are slick. On canvas, water is only as quick as the slope is steep.
pub fn run_speed(surface: Solid) -> Int {
  if surface.part is :awning(_) { speed_on_canvas(surface.slope.abs()) } else { column_cm }
}

table speed_on_canvas(steepness: Int) -> Int {
  0    => 2
  1    => 3
  2    => 4
  3    => 6
  4    => 8
  else => 10
}

// Water drips from the underside of the lip. So it only ever changes column on top of a surface,
// and can't enter anything from the side.
fn Drop.run_along(self, surface: Solid) -> Drop {
  require surface.spans(@column)
  claim covers(surface, result.column) and result.height <= top_at(surface, @column)
  claim runs_on(surface, self, result)

  source = some(surface.part)
  step = surface.flow().step
  run = @drift.abs() + run_speed(surface)
  if run < column_cm {
    return Drop { column: @column, height: surface.top(@column), drift: run * step, source }
  }

  if @column == surface.lip() {
    return Drop { column: @column, height: surface.bottom(@column), source }
  }

  column = @column + step
  Drop { column, height: surface.top(column), drift: (run - column_cm) * step, source }
}
