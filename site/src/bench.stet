// The panel for rigging: which stall, its sliders, and the tools that act on the whole rig.
import icons { Icon }
import ./dials { Dials, StallPicker }
import ./words
import ./workshop

pub view Bench() {
  <div class="row">
    <StallPicker/>
    <p class="canvas-used">
      <b>{words.length(workshop.rig.total_reach())}</b>
      " of canvas, {words.length(workshop.puzzle.thrifty)} for a second star"
    </p>
    <div class="row tools">
      <button
        class="ghost"
        disabled={not workshop.history.can_undo()}
        on.click={workshop.step_back()}
      >
        <Icon name={icons.undo_2}/>"Undo"
      </button>
      <button
        class="ghost"
        disabled={not workshop.history.can_redo()}
        on.click={workshop.step_forward()}
      >
        <Icon name={icons.redo_2}/>"Redo"
      </button>
      <button
        class="ghost"
        disabled={workshop.rig.settings == workshop.puzzle.start}
        on.click={workshop.start_over()}
      >
        <Icon name={icons.rotate_ccw}/>"Start over"
      </button>
    </div>
  </div>
  <Dials/>
}
