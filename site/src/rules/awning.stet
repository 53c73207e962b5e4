// How an awning unrolls once its catch is released.
import ./rig { Rig, Setting, is_canvas }
import ./scene { Scene }
import ./solid { Part, Solid, are_apart, covers, thinnest, top_at }
import ./street { Stall }

// An awning that stopped with no obstacle has its full reach.
pub data Stop { tick: Int, obstacle: Part? = none }

// The roll itself is one column long.
pub type Awning { pub readonly length: Int = 1, pub readonly stop: Stop? = none }

pub fn Awning.new() -> Awning { Awning {} }

// It never passes its reach, and has all of it exactly if it stopped with no obstacle.
pub spec fn Awning.keeps_to(self, reach: Int) -> Bool {
  1 <= @length <= reach and (@length == reach) == (@stop is some(stop) and stop.obstacle is none)
}

// Whether the solid fills some of the place that canvas of this length would unroll into next.
pub spec fn is_in_the_way(solid: Solid, setting: Setting, stall: Stall, length: Int) -> Bool {
  column = if stall.opens == :right { stall.post + length } else { stall.post - length }
  top = setting.height + setting.slope * length
  covers(solid, column)
    and top_at(solid, column) - solid.depth < top < top_at(solid, column) + thinnest
}

// If it names an obstacle, that's some other thing in the scene, and is right at its tip.
pub spec fn Awning.touches_its_obstacle(self, solids: [Solid], rig: Rig, index: Int) -> Bool {
  obstacle = @stop?.obstacle else return true
  any j in 0..solids.size {
    j != index
      and solids[j].part == obstacle
      and is_in_the_way(solids[j], rig.settings[index], rig.street.stalls[index], @length)
  }
}

// Everything is still wherever it was, though it may also have spread further.
pub spec fn only_grows(before: [Solid], after: [Solid]) -> Bool {
  before.size == after.size and every j in 0..before.size {
    (was, now) = (before[j], after[j])
    (now.part, now.slope, now.depth) == (was.part, was.slope, was.depth)
      and now.left <= was.left
      and was.right <= now.right
      and top_at(now, was.left) == was.left_top
  }
}

pub proof fn obstacle_stays(awning: Awning, before: [Solid], after: [Solid], rig: Rig, index: Int) {
  require 0 <= index < rig.settings.size and only_grows(before, after)
  require awning.touches_its_obstacle(before, rig, index)
  claim awning.touches_its_obstacle(after, rig, index)
}

// In its turn, an awning that hasn't stopped either goes one column further or names an obstacle.
pub spec fn takes_its_turn(before: Awning, after: Awning, tick: Int) -> Bool {
  if before.stop is not none { return after == before }
  after.length == before.length + (if after.stop?.obstacle is none { 1 } else { 0 })
    and if after.stop is some(stop) { stop.tick == tick }
}

// Moves the awning of the stall at `index` out by one column.
pub fn Awning.unroll(edit self, edit scene: Scene, rig: Rig, index: Int, tick: Int) {
  proved require 0 <= index < rig.settings.size <= scene.solids.size and @length >= 1
  proved require is_canvas(
    scene.solids[index],
    rig.settings[index],
    rig.street.stalls[index],
    index,
    @length,
  )
  spec others = old scene.solids
  spec next = rig.canvas(index, old @length + 1)
  spec is_clear = every j in 0..others.size { j == index or are_apart(next, others[j]) }

  // It goes on exactly if it hasn't stopped before and its next column would touch nothing.
  claim if old @stop is none and is_clear {
    @length == old @length + 1 and scene.solids[index] == next
  } else {
    @length == old @length and scene.solids == others and @stop is not none
  }

  // With nothing in its way, it stops at its full reach and no sooner.
  claim if old @stop is none and is_clear {
    (@stop is not none) == (@length == rig.settings[index].reach)
  }

  claim takes_its_turn(old self, self, tick)
  claim if old @stop is none { @touches_its_obstacle(scene.solids, rig, index) }

  // Nothing else in the scene moves.
  claim only_grows(others, scene.solids)
  claim every j in 0..others.size { j == index or scene.solids[j] == others[j] }

  if @stop is not none { return }
  if scene.reshape(index, rig.canvas(index, @length + 1)) is some(obstacle) {
    @stop = Stop { tick, obstacle }
    return
  }

  @length += 1
  if @length == rig.settings[index].reach { @stop = Stop { tick } }
}
