// The handles for dragging the rigging. They're buttons that lie over the picture, so that they
// take the focus and the arrow keys, and so that a finger anywhere else scrolls the street.
import ./choice
import ./picture/frame
import ./rigging
import ./rigging_drag
import ./rules/grip { Grip }
import ./rules/street { columns }
import ./shown

pub view RiggingHandles() {
  <div
    class="handles"
    on.pointermove={rigging_drag.follow(event)}
    on.pointerup={rigging_drag.put_down(event)}
    on.pointercancel={rigging_drag.lose_pointer(event)}
  >
    for index, stall in shown.rig.street.stalls key stall.color {
      for grip in Grip.all { <Handle index={index} grip={grip}/> }
    }
  </div>
}

view Handle(index: Int, grip: Grip) {
  street = shown.rig.street
  stall = street.stalls[index]
  spot = grip.spot(shown.rig.settings[index], stall)

  // On a made street a tip can be past the end, and its handle waits at the edge.
  column = spot.column.clamp(0, columns - 1)

  // In a narrow window the street scrolls sideways, and a handle can be far from its stall.
  action bring_into_view() {
    restart if running

    await next_draw()
    Window.scroll_into_view("grip-{grip.name}-{index}")
  }

  fn nudge(right: Int, up: Int) {
    rigging.nudge(index, grip, right, up)
    bring_into_view()
  }

  <button
    id="grip-{grip.name}-{index}"
    class="plain grip-{grip.name} stall-{stall.color}"
    class.chosen={index == choice.stall}
    aria-label="{stall.trader}’s {grip.label}"
    style.left="{100.0 * F64(frame.middle_x(column)) / F64(frame.width)}%"
    style.top="{100.0 * F64(-spot.height - frame.top(street)) / F64(frame.height(street))}%"
    on.pointerdown={rigging_drag.pick_up(event, index, grip)}
    on.pointermove={}
    on.focus={choice.choose(:stall(index))}
    on.keyup={if event.key == "Tab" { bring_into_view() }}
    on.keydown.left.prevent={nudge(-1, 0)}
    on.keydown.right.prevent={nudge(1, 0)}
    on.keydown.up.prevent={nudge(0, 1)}
    on.keydown.down.prevent={nudge(0, -1)}
    on.keydown.escape={rigging_drag.end()}
  ></button>
}
