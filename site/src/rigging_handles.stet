// The handles for dragging the rigging: each stall's roll, tip and bucket.
import ./choice
import ./handle { Handle }
import ./picture/frame
import ./rigging
import ./rigging_drag
import ./rules/grip { Grip }
import ./rules/street { columns }
import ./shown

pub view RiggingHandles() {
  <div
    class="handles"
    on.pointermove={rigging_drag.follow(event)}
    on.pointerup={rigging_drag.put_down(event)}
    on.pointercancel={rigging_drag.lose_pointer(event)}
  >
    for index, stall in shown.rig.street.stalls key stall.color {
      for grip in Grip.all { <GripHandle index={index} grip={grip}/> }
    }
  </div>
}

view GripHandle(index: Int, grip: Grip) {
  stall = shown.rig.street.stalls[index]
  spot = grip.spot(shown.rig.settings[index], stall)

  // On a made street a tip can be past the end, and its handle waits at the edge.
  column = spot.column.clamp(0, columns - 1)

  <Handle
    id="grip-{grip.name}-{index}"
    class="grip-{grip.name} stall-{stall.color}"
    class.chosen={index == choice.stall}
    aria-label="{stall.trader}’s {grip.label}"
    x={frame.middle_x(column)}
    y={-spot.height}
    shows="grip-{grip.name}-{index}"
    on.pointerdown={rigging_drag.pick_up(event, index, grip)}
    on.focus={choice.choose(:stall(index))}
    on.nudge={rigging.nudge(index, grip, value.0, value.1)}
    on.keydown.escape={rigging_drag.end()}
  />
}
