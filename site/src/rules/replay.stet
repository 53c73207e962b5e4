// A whole storm, worked out in advance, so that any moment of it can be shown.
import ./rig { Rig }
import ./storm { Storm }

// Keeping every tick would take tens of megabytes, and a few ticks are quick to run again.
const ticks_between_saves = 16

pub type Replay { saves: List<Storm>, pub readonly end: Storm }
  claim @saves.size == @end.tick / ticks_between_saves + 1 and @end.tick >= 0
  claim every i in 0..@saves.size {
    @saves[i].rig == @end.rig and @saves[i].tick == i * ticks_between_saves
  }

pub fn Replay.of(rig: Rig) -> Replay {
  claim result.end.rig == rig and result.end.is_over()
  claim result.end.has_no_water_to_pour()

  var storm = Storm(rig), saves = List<Storm>()
  loop {
    invariant storm.rig == rig and storm.tick >= 0
    invariant saves.size == (storm.tick + ticks_between_saves - 1) / ticks_between_saves

    if storm.tick % ticks_between_saves == 0 { saves.push(storm) }
    if storm.is_over() { return Replay { saves, end: storm } }
    storm.advance()
  }
}

// A tick outside the storm gives its nearer end.
pub fn Replay.at(self, tick: Int) -> Storm {
  claim result.rig == @end.rig and result.tick == max(0, min(tick, @end.tick))

  wanted = tick.clamp(0, @end.tick)
  var storm = copy @saves[wanted / ticks_between_saves]
  while storm.tick < wanted { storm.advance() }
  storm
}
