// A street of the player's own, with its present rig and its best.
import ./best { canvas, checked_rig, is_new_best, keeps_dry, winning_rig }
import ./design { Design, FixtureDesign, StallDesign, keeps_limits }
import ./edits { Edit, Sketch }
import ./rig { Rig, Setting }

pub type Draft {
  pub readonly design: Design,
  pub readonly rig: Rig,
  // These may have been damaged while they were saved, so only `best_rig` says if they count.
  pub readonly best: List<Setting>?,
}
  // No edit, however it's made, leaves a street or its rig beyond the limits.
  claim keeps_limits(@design) and @rig.street == @design.street()

pub fn Draft.of(design: Design, settings: List<Setting>, best: List<Setting>? = none) -> Draft {
  claim succeeds == (keeps_limits(design) and Rig.of(design.street(), settings) is not none)
  claim if succeeds {
    result.design == design and result.rig.settings == settings and result.best == best
  }

  Draft { design, rig: design.rigged(settings), best }
}

pub fn Draft.sketch(self) -> Sketch { Sketch { design: @design, settings: @rig.settings } }

// This runs a whole storm.
pub fn Draft.best_rig(self) -> Rig? {
  claim if result is some(best) { best.street == @design.street() and keeps_dry(best) }

  checked_rig(@rig.street, @best)
}

pub fn Draft.offer(edit self, settings: List<Setting>) {
  spec before = (old self).best_rig()
  claim @design == old @design and @rig == old @rig

  // A dry rig becomes the best if there was none, or if it uses less canvas. Nothing else does.
  claim if winning_rig(@rig.street, settings) is some(offered)
      and (before is none or before is some(best) and canvas(offered) < canvas(best)) {
    @best_rig() == some(offered)
  } else {
    @best == old @best
  }

  if is_new_best(@rig.street, settings, @best) { @best = settings }
}

// A rig for any other street is passed over.
pub fn Draft.set_rig(edit self, rig: Rig) {
  claim @design == old @design and @best == old @best
  claim @rig == if rig.street == old @rig.street { rig } else { old @rig }

  if rig.street == @rig.street { @rig = rig }
}

spec fn is_same_stall(a: StallDesign, b: StallDesign) -> Bool {
  (a.left, a.width, a.opens, a.mark) == (b.left, b.width, b.opens, b.mark)
    and (a.post_height, a.longest_reach, a.cord) == (b.post_height, b.longest_reach, b.cord)
    and (a.color, a.wears_cap) == (b.color, b.wears_cap)
}

spec fn is_same_fixture(a: FixtureDesign, b: FixtureDesign) -> Bool {
  (a.left, a.length, a.top) == (b.left, b.length, b.top)
    and (a.shape == b.shape or (a.shape is :sign(_) and b.shape is :sign(_)))
}

// The two differ in names, words and wares at most.
spec fn is_same_layout(a: Design, b: Design) -> Bool {
  (a.market, a.pace) == (b.market, b.pace)
    and a.stalls.size == b.stalls.size
    and a.fixtures.size == b.fixtures.size
    and (every i in 0..a.stalls.size { is_same_stall(a.stalls[i], b.stalls[i]) })
    and every i in 0..a.fixtures.size { is_same_fixture(a.fixtures[i], b.fixtures[i]) }
}

pub fn only_labels_differ(a: Design, b: Design) -> Bool {
  claim result == is_same_layout(a, b)

  if a.market != b.market or a.pace != b.pace { return false }
  if a.stalls.size != b.stalls.size or a.fixtures.size != b.fixtures.size { return false }
  for index, stall in a.stalls {
    other = b.stalls[index]
    if other != (StallDesign { ..stall, trader: other.trader, wares: other.wares }) { return false }
  }

  for index, fixture in a.fixtures {
    other = b.fixtures[index]
    shape = if fixture.shape is :sign(_) and other.shape is :sign(_) {
      other.shape
    } else {
      fixture.shape
    }

    if other != (FixtureDesign { ..fixture, shape }) { return false }
  }

  true
}

pub fn Draft.edited(self, change: Edit) -> Draft {
  spec wanted = @sketch().with_edit(change).sorted()

  // An edit is refused exactly if the street would break a limit, or its rig wouldn't fit.
  claim succeeds
    == (keeps_limits(wanted.design) and Rig.of(wanted.design.street(), wanted.settings) is not none)
  claim if succeeds {
    result.design == wanted.design and result.rig.settings == wanted.settings
  }

  // An edit drops the best rig, unless it only changes names, words or wares.
  claim if succeeds {
    result.best == if is_same_layout(@design, result.design) { @best } else { none }
  }

  sketch = @sketch().with_edit(change).sorted()
  best = if only_labels_differ(@design, sketch.design) { @best } else { none }
  Draft.of(sketch.design, sketch.settings, best: best)
}

// Goes back or forward to another version of this street.
pub fn Draft.restore(edit self, version: Draft) {
  claim @design == version.design and @rig == version.rig

  // Undoing an edit brings back the best rig that it dropped, and undoing a new name or a change to
  // the rigging doesn't take away one that has been won since.
  claim @best == if is_same_layout(old @design, version.design) { old @best } else { version.best }

  best = if only_labels_differ(@design, version.design) { copy @best } else { copy version.best }
  self = Draft { ..version, best }
}
