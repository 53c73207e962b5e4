// The handles for moving and resizing things while a street is edited. Like the rigging's, they're
// buttons that lie over the picture.
import page
import ./choice
import ./editor
import ./editor_actions
import ./picking
import ./picture/frame
import ./rules/additions { Kind }
import ./rules/design { Design, sign_depth }
import ./rules/edits { Piece }
import ./rules/hold { Hold, holds }
import ./rules/sighting { Sighting }
import ./rules/solid { column_cm }
import ./typing
import ./words
import ./workshop

type Carried = part(Sighting, Hold) | addition(Kind)

// Where in the window a drag began. Until it has moved a little, it may be a click.
data Press { pointer: Int, x: F64, y: F64, carried: Carried, has_moved: Bool = false }

const click_pixels = 3.0

var press: Press? = none
var is_over_remove = false

pub live is_about_to_remove = editor.is_dragging and @is_over_remove

fn begin_drag(event: PointerEvent, carried: Carried) {
  if event.button != 0 or editor.is_dragging { return }
  @is_over_remove = false
  @press = if editor.pick_up() {
    Press { pointer: event.id, x: event.client_x, y: event.client_y, carried }
  } else {
    none
  }
}

fn is_over(event: PointerEvent, selector: Str) -> Bool {
  box = page.rect(selector) else return false
  box.x <= event.client_x <= box.x + box.width and box.y <= event.client_y <= box.y + box.height
}

fn follow(event: PointerEvent) {
  held = @press else return
  if event.id != held.pointer or not editor.is_dragging { return }
  (right, up) = (event.client_x - held.x, held.y - event.client_y)
  if not held.has_moved and max(right.abs(), up.abs()) < click_pixels { return }
  @press = Press { ..held, has_moved: true }
  if held.carried is :addition(_) and not is_over(event, "#stage") { return editor.withdraw() }

  // Typing counts before the drag does, and any edit ends a gesture.
  typing.finish()
  if not editor.is_dragging and not editor.pick_up() { return }

  picture = page.rect("#stage .street") else return
  match held.carried {
    :part(seen, hold) => {
      choice.choose_seen(seen)
      @is_over_remove = hold == :whole and is_over(event, "#remove")
      if @is_over_remove { return editor.withdraw() }
      editor.drag(hold, to_steps(right, picture.width), to_steps(up, picture.width))
    }
    :addition(kind) => {
      from_top = to_steps(event.client_y - picture.y, picture.width) * column_cm
      editor.drag_in(
        kind,
        to_steps(event.client_x - picture.x, picture.width),
        -frame.top(workshop.rig.street) - from_top,
      )
    }
  }
}

fn to_steps(pixels: F64, picture_pixels: F64) -> Int {
  (pixels * F64(frame.width / column_cm) / picture_pixels).round()
    .to_int_clamped(-frame.width, frame.width)
}

fn end_drag(event: PointerEvent) {
  if event.id != @press?.pointer { return }
  is_removal = @is_about_to_remove
  editor.put_down()
  if is_removal { editor_actions.remove() }

  // The thing may have passed its neighbor, and have another handle now.
  if @press is some(held) and held.has_moved and held.carried is :part(_, hold) {
    Window.focus(chosen_id(if is_removal { :whole } else { hold }))
  }
}

fn cancel_drag(event: PointerEvent) {
  if event.id == @press?.pointer { editor.cancel_drag() }
}

fn chosen_id(hold: Hold) -> HtmlName { "hold-{hold.name}" }

// A press adds one wherever there's room, and a drag adds it where it's dropped.
pub view AddButton(kind: Kind, children: view()) {
  <button
    class="ghost add"
    aria-label="Add a {kind.name}"
    on.click={if event.click_count == 0 or @press?.has_moved != true { editor_actions.add(kind) }}
    on.pointerdown={begin_drag(event, :addition(kind))}
    on.pointermove={follow(event)}
    on.pointerup={end_drag(event)}
    on.pointercancel={cancel_drag(event)}
    on.keydown.escape={editor.cancel_drag()}
  >
    children()
  </button>
}

pub view Holds(design: Design) {
  <div
    class="holds"
    class.refused={editor.is_dragging and not editor.message.is_empty()}
    on.pointermove={follow(event)}
    on.pointerup={end_drag(event)}
    on.pointercancel={cancel_drag(event)}
  >
    for index in 0..design.stalls.size {
      for hold in holds(:stall(index)) {
        <Handle design={design} piece={:stall(index)} hold={hold}/>
      }
    }
    for index in 0..design.fixtures.size {
      for hold in holds(:fixture(index)) {
        <Handle design={design} piece={:fixture(index)} hold={hold}/>
      }
    }
  </div>
}

// A handle's middle and its size, in the picture's centimeters. A gutter's slopes with it, so that
// it doesn't cover what's near.
data Area { x: Int, y: Int, width: Int = 0, height: Int = 0, fall: Int = 0 }

fn area(design: Design, piece: Piece, hold: Hold) -> Area {
  // The heights are those of its left end and its right.
  (left, columns, heights, depth) = match piece {
    :stall(index) => {
      stall = design.stalls[index]
      if hold == :post_top {
        return Area { x: frame.middle_x(stall.post()), y: -stall.post_height - 16 }
      }

      (stall.left, stall.width, (110, 110), 110)
    }
    :fixture(index) => {
      fixture = design.fixtures[index]
      (top, low) = (fixture.top, fixture.top - fixture.length)
      match fixture.shape {
        :gutter(:right) => (fixture.left, fixture.length, (top, low), 8)
        :gutter(:left) => (fixture.left, fixture.length, (low, top), 8)
        :sign(_) => (fixture.left, fixture.length, (top, top), sign_depth)
      }
    }
  }

  (from, to) = (frame.left_x(left), frame.left_x(left + columns))
  match hold {
    :left_end => Area { x: from, y: depth / 2 - heights.0 }
    :right_end => Area { x: to, y: depth / 2 - heights.1 }
    else => Area {
      x: (from + to) / 2,
      y: (depth - heights.0 - heights.1) / 2,
      width: to - from,
      height: depth,
      fall: heights.0 - heights.1,
    }
  }
}

fn percent(part: Int, whole: Int) -> F64 { 100.0 * F64(part) / F64(whole) }

view Handle(design: Design, piece: Piece, hold: Hold) {
  var has_focus = false

  place = area(design, piece, hold)
  street = workshop.rig.street
  is_chosen = piece == editor.in_hand

  // A thing that passes its neighbor leaves this handle to the neighbor, and takes the focus along.
  task pass_on_the_focus {
    run while @has_focus and piece != editor.in_hand

    Window.focus(chosen_id(hold))
  }

  action keep_in_hand() {
    restart if running

    await next_draw()
    Window.focus(chosen_id(hold))
    Window.scroll_into_view(chosen_id(hold))
  }

  fn nudge(right: Int, up: Int) {
    choice.choose(piece)
    if not editor.is_dragging { editor_actions.nudge(hold, right, up) }
    keep_in_hand()
  }

  fn remove(event: KeyEvent) {
    if event.repeat { return }
    choice.choose(piece)
    editor_actions.remove()
    Window.focus(chosen_id(:whole))
  }

  <button
    id={if is_chosen { chosen_id(hold) }}
    class="plain hold-{hold.name}"
    class.chosen={is_chosen}
    class.falls={place.fall > 0}
    class.rises={place.fall < 0}
    aria-label="{words.piece(design, piece)}, {hold.label}"
    style.--x="{percent(place.x, frame.width)}%"
    style.top="{percent(place.y - frame.top(street), frame.height(street))}%"
    style.--width="{percent(place.width, frame.width)}%"
    style.--height="{percent(place.height, frame.height(street))}%"
    on.pointerdown={if choice.sight(piece) is some(seen) { begin_drag(event, :part(seen, hold)) }}
    on.mousedown={picking.press(piece)}
    on.pointermove={}
    on.focus={
      @has_focus = true
      choice.choose(piece)
    }
    on.blur={@has_focus = false}
    on.click={if @press?.has_moved != true { picking.click(event, piece) }}
    on.keyup={if event.key == "Tab" { keep_in_hand() }}
    on.keydown.left.prevent={nudge(-1, 0)}
    on.keydown.right.prevent={nudge(1, 0)}
    on.keydown.up.prevent={nudge(0, 1)}
    on.keydown.down.prevent={nudge(0, -1)}
    on.keydown.escape={editor.cancel_drag()}
    on.keydown={if event.key is "Delete" | "Backspace" { remove(event) }}
  ></button>
}
