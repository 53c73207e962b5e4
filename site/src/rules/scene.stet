// All the solid things in the street at one moment, and which of them is under a drop.
import ./solid { Part, Solid, are_apart, covers, top_at }

pub spec fn are_all_apart(solids: [Solid]) -> Bool {
  every i in 0..solids.size {
    every j in 0..solids.size { i == j or are_apart(solids[i], solids[j]) }
  }
}

pub type Scene { pub readonly solids: List<Solid> }
  // No two things are ever in the same place.
  claim are_all_apart(@solids)

// Returns none if any two of the solids overlap.
pub fn Scene.of(take solids: List<Solid>) -> Scene? {
  claim (result is not none) == are_all_apart(solids)
  claim if result is some(scene) { scene.solids == solids }

  for i, solid in solids {
    if obstacle(solids, i, solid) is not none { return none }
  }

  Scene { solids }
}

// Returns what would be in the way if the solid at `index` took this shape.
fn obstacle(solids: [Solid], index: Int, shape: Solid) -> Part? {
  claim (result is none) == every j in 0..solids.size { j == index or are_apart(shape, solids[j]) }
  claim if result is some(part) {
    any j in 0..solids.size {
      j != index and solids[j].part == part and not are_apart(shape, solids[j])
    }
  }

  for j, other in solids {
    if j != index and shape.overlaps(other) { return other.part }
  }

  none
}

// Gives one solid a new shape. If something is in the way, it returns that and changes nothing.
pub fn Scene.reshape(edit self, index: Int, shape: Solid) -> Part? {
  require 0 <= index < @solids.size
  spec before = old @solids
  claim (result is none) == every j in 0..before.size { j == index or are_apart(shape, before[j]) }
  claim if result is some(part) {
    any j in 0..before.size {
      j != index and before[j].part == part and not are_apart(shape, before[j])
    }
  }

  claim @solids.size == before.size
  claim every j in 0..before.size {
    @solids[j] == if j == index and result is none { shape } else { before[j] }
  }

  if obstacle(@solids, index, shape) is some(part) { return part }
  @solids[index] = shape
  none
}

pub fn is_under(solid: Solid, column: Int, height: Int) -> Bool {
  claim result == (covers(solid, column) and top_at(solid, column) <= height)

  solid.spans(column) and solid.top(column) <= height
}

// Returns the first surface that something would meet if it fell from this point.
pub fn first_under(solids: [Solid], column: Int, height: Int) -> Solid? {
  claim (result is none) == every solid in solids { not is_under(solid, column, height) }
  claim if result is some(first) {
    solids.has(first) and is_under(first, column, height) and every other in solids {
      if is_under(other, column, height) { other.top(column) <= first.top(column) }
    }
  }

  var first: Solid? = none
  for solid in solids {
    if not is_under(solid, column, height) { continue }
    if first is some(best) and best.top(column) >= solid.top(column) { continue }
    first = solid
  }

  first
}
