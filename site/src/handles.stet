// The handles for dragging the rigging. They're buttons that lie over the picture, so that they
// take the focus and the arrow keys, and so that a finger anywhere else scrolls the street.
import ./choice
import ./picture/frame
import ./rules/grip { Grip }
import ./rules/street { columns }
import ./shown
import ./workshop

data Press { pointer: Int, x: F64, y: F64 }

// Where in the window the latest drag began.
var press = Press { pointer: 0, x: 0.0, y: 0.0 }

fn begin_drag(event: PointerEvent, stall: Int, grip: Grip) {
  if event.button != 0 or workshop.drag is not none { return }
  @press = Press { pointer: event.id, x: event.client_x, y: event.client_y }
  workshop.pick_up(stall, grip)
}

fn follow(event: PointerEvent) {
  if event.id != @press.pointer { return }
  right = to_centimeters(event.client_x - @press.x, event.width)
  up = to_centimeters(@press.y - event.client_y, event.width)
  workshop.drag_by(right, up)
}

fn to_centimeters(pixels: F64, picture_pixels: F64) -> Int {
  (pixels * F64(frame.width) / picture_pixels).round().to_int_clamped(-frame.width, frame.width)
}

pub view Handles() {
  <div
    class="handles"
    on.pointermove={follow(event)}
    on.pointerup={if event.id == @press.pointer { workshop.put_down() }}
    on.pointercancel={if event.id == @press.pointer { workshop.cancel_drag() }}
  >
    for index, stall in shown.rig.street.stalls key stall.color {
      for grip in Grip.all { <Handle index={index} grip={grip}/> }
    }
  </div>
}

view Handle(index: Int, grip: Grip) {
  street = shown.rig.street
  stall = street.stalls[index]
  spot = grip.spot(shown.rig.settings[index], stall)

  // On a made street a tip can be past the end, and its handle waits at the edge.
  column = spot.column.clamp(0, columns - 1)

  // In a narrow window the street scrolls sideways, and a handle can be far from its stall.
  action bring_into_view() {
    restart if running

    await next_draw()
    Window.scroll_into_view("grip-{grip.name}-{index}")
  }

  fn nudge(right: Int, up: Int) {
    workshop.nudge(index, grip, right, up)
    bring_into_view()
  }

  <button
    id="grip-{grip.name}-{index}"
    class="plain grip-{grip.name} stall-{stall.color}"
    class.chosen={index == choice.stall}
    aria-label="{stall.trader}’s {grip.label}"
    style.left="{100.0 * F64(frame.middle_x(column)) / F64(frame.width)}%"
    style.top="{100.0 * F64(-spot.height - frame.top(street)) / F64(frame.height(street))}%"
    on.pointerdown={begin_drag(event, index, grip)}
    on.pointermove={}
    on.focus={choice.choose(:stall(index))}
    on.keyup={if event.key == "Tab" { bring_into_view() }}
    on.keydown.left.prevent={nudge(-1, 0)}
    on.keydown.right.prevent={nudge(1, 0)}
    on.keydown.up.prevent={nudge(0, 1)}
    on.keydown.down.prevent={nudge(0, -1)}
    on.keydown.escape={workshop.cancel_drag()}
  ></button>
}
