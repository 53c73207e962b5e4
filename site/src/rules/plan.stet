// Where water would go if every awning opened fully and in time. Only a storm can tell whether they
// will.
import ./rig { Rig }
import ./scene { first_under }
import ./solid { Part, Solid }

pub data Drip { from: Part, onto: Part, column: Int, top: Int, bottom: Int }

pub fn drips(rig: Rig) -> List<Drip> {
  solids = rig.planned()
  solids.filter_map(solid => {
    column = try outlet(solid)
    top = solid.bottom(column)
    below = try first_under(solids, column, top)
    Drip { from: solid.part, onto: below.part, column, top, bottom: below.top(column) }
  })
}

fn outlet(solid: Solid) -> Int? {
  match solid.part {
    :awning(_) | :fixture(_) => solid.lip()
    :bucket(_) => (solid.left + solid.right) / 2
    :goods(_) | :road => none
  }
}
