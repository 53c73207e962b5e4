// The panel for rigging: which stall, its sliders, and the tools that act on the whole rig.
import icons { Icon }
import ./choice
import ./dials { Dials, StallPicker }
import ./history
import ./rigging
import ./rules/markets { Market }
import ./shown
import ./words
import ./workshop

pub view RiggingPanel() {
  var message = ""

  action hint(market: Market) {
    restart if running

    trader = shown.rig.street.stalls[choice.stall].trader
    @message = if rigging.take_hint(market) {
      "That’s how {trader} would rig this stall. The neighbors have to match it."
    } else {
      "Another stall’s bucket or roll is in {trader}’s way. Move it, and ask again."
    }

    await sleep(5s)
    @message = ""
  }

  <div class="notes">
    <div class="advice">
      if @message.is_empty() and workshop.place is :market(_) {
        <p>"Stuck? Hint rigs the chosen stall for you."</p>
      }
      <p role="status">{@message}</p>
    </div>
    <p class="canvas-used">
      <b>{words.length(shown.rig.total_reach())}</b>
      " of canvas"
      if workshop.puzzle is some(puzzle) { ", {words.length(puzzle.thrifty)} for a second star" }
    </p>
    if workshop.best_rig is some(best) {
      <p class="best-used">"Your best rig uses " <b>{words.length(best.total_reach())}</b></p>
    }
  </div>
  <div class="row">
    <StallPicker/>
    <div class="row tools">
      if workshop.place is :market(market) {
        <button class="ghost" data-tip="Rig this stall as its trader would" on.click={hint(market)}>
          <Icon name={icons.lightbulb}/>"Hint"
        </button>
      }
      <UndoAndRedo/>
      if workshop.puzzle is some(puzzle) {
        <button
          class="ghost"
          disabled={shown.rig.settings == puzzle.start}
          on.click={rigging.start_over()}
        >
          <Icon name={icons.rotate_ccw}/>"Start over"
        </button>
      }
      <button
        class="ghost"
        disabled={workshop.best_rig is none or workshop.best_rig?.settings == shown.rig.settings}
        on.click={rigging.restore_best_rig()}
      >
        <Icon name={icons.trophy}/>"Best rig"
      </button>
    </div>
  </div>
  <Dials/>
}

pub view UndoAndRedo() {
  <button
    class="ghost icon"
    aria-label="Undo"
    data-tip="Undo"
    disabled={not history.can_undo}
    on.click={history.step_back()}
  >
    <Icon name={icons.undo_2}/>
  </button>
  <button
    class="ghost icon"
    aria-label="Redo"
    data-tip="Redo"
    disabled={not history.can_redo}
    on.click={history.step_forward()}
  >
    <Icon name={icons.redo_2}/>
  </button>
}
