// How an awning unrolls once its catch is released.
import ./rig { Rig }
import ./scene { Scene }
import ./solid { Part, are_apart }

// An awning that stopped with no obstacle has its full reach.
pub data Stop { tick: Int, obstacle: Part? = none }

// The roll itself is one column long.
pub type Awning { pub readonly length: Int = 1, pub readonly stop: Stop? = none }

pub fn Awning.new() -> Awning { Awning {} }

// It never passes its reach, and has all of it exactly if it stopped with no obstacle.
pub spec fn Awning.keeps_to(self, reach: Int) -> Bool {
  1 <= @length <= reach and (@length == reach) == (@stop is some(stop) and stop.obstacle is none)
}

// Moves the awning of the stall at `index` out by one column.
pub fn Awning.unroll(edit self, edit scene: Scene, rig: Rig, index: Int, tick: Int) {
  spec others = old scene.solids
  spec next = rig.canvas(index, old @length + 1)
  spec is_clear = every j in 0..others.size { j == index or are_apart(next, others[j]) }

  // It goes on exactly if it hasn't stopped before and its next column would touch nothing.
  claim if old @stop is none and is_clear {
    @length == old @length + 1 and scene.solids[index] == next
  } else {
    @length == old @length and scene.solids == others and @stop is not none
  }

  // With nothing in its way, it stops at its full reach and no sooner.
  claim if old @stop is none and is_clear {
    (@stop is not none) == (@length == rig.settings[index].reach)
  }

  // Nothing else in the scene moves.
  claim scene.solids.size == others.size
  claim every j in 0..others.size { j == index or scene.solids[j] == others[j] }

  if @stop is not none { return }
  if scene.reshape(index, rig.canvas(index, @length + 1)) is some(obstacle) {
    @stop = Stop { tick, obstacle }
    return
  }

  @length += 1
  if @length == rig.settings[index].reach { @stop = Stop { tick } }
}
