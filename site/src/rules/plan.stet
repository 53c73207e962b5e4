// Where water would go if every awning opened fully and in time. Only a storm can tell whether they
// will.
import ./awning { is_in_the_way }
import ./rig { Rig }
import ./scene { first_under }
import ./solid { Part, Solid, covers, top_at }

pub data Drip { from: Part, onto: Part, column: Int, top: Int, bottom: Int }

spec fn passes_through(drip: Drip, solid: Solid) -> Bool {
  top = top_at(solid, drip.column)
  covers(solid, drip.column) and top > drip.bottom and top - solid.depth < drip.top
}

pub fn drips(rig: Rig) -> List<Drip> {
  solids = rig.planned()
  solids.filter_map(solid => drip_from(solid, solids))
}

fn drip_from(source: Solid, solids: [Solid]) -> Drip? {
  // Water is never shown going through a bucket, goods or a fixture. Other planned canvas doesn't
  // count, since only a storm can tell whether it gets there.
  claim if result is some(drip) {
    every other in solids { other.part is :awning(_) or not passes_through(drip, other) }
  }

  column = try outlet(source)
  if buried_in(source, column, solids) is not none { return none }
  top = source.bottom(column)
  below = try first_under(solids, column, top)
  Drip { from: source.part, onto: below.part, column, top, bottom: below.top(column) }
}

// The bucket, goods, fixture or road that this stall's awning would end inside.
pub fn obstacle_at_tip(rig: Rig, stall: Int) -> Part? {
  require 0 <= stall < rig.settings.size

  // It names something exactly if a storm would find that in the way of the awning's last column.
  spec setting = rig.settings[stall]
  spec fixed = rig.furled.solids[rig.settings.size..]
  claim (result is none) == every solid in fixed {
    not is_in_the_way(solid, setting, rig.street.stalls[stall], setting.reach - 1)
  }

  claim if result is some(part) {
    any solid in fixed {
      solid.part == part
        and is_in_the_way(solid, setting, rig.street.stalls[stall], setting.reach - 1)
    }
  }

  canvas = rig.canvas(stall, rig.settings[stall].reach)
  tip = if rig.street.stalls[stall].opens == :right { canvas.right } else { canvas.left }
  buried_in(canvas, tip, rig.furled.solids[rig.settings.size..])
}

fn buried_in(source: Solid, column: Int, solids: [Solid]) -> Part? {
  for other in solids {
    if other == source or other.part is :awning(_) { continue }
    if other.spans(column) and other.meets_in(source, column) { return other.part }
  }

  none
}

fn outlet(solid: Solid) -> Int? {
  match solid.part {
    :awning(_) | :fixture(_) => solid.lip()
    :bucket(_) => (solid.left + solid.right) / 2
    :goods(_) | :road => none
  }
}
