// The handles for moving and resizing things while a street is edited, and the buttons that new
// things are dragged in from.
import ./choice
import ./editor
import ./editor_actions
import ./editor_drag
import ./handle { Handle }
import ./picking
import ./picture/frame
import ./rules/additions { Kind }
import ./rules/design { Design, sign_depth }
import ./rules/edits { Piece }
import ./rules/hold { Hold, holds }
import ./words
import ./workshop

fn put_down(event: PointerEvent) {
  // The thing may have passed its neighbor, and have another handle now.
  if editor_drag.put_down(event) is some(hold) { Window.focus(chosen_id(hold)) }
}

fn chosen_id(hold: Hold) -> HtmlName { "hold-{hold.name}" }

// A press adds one wherever there's room, and a drag adds it where it's dropped.
pub view AddButton(kind: Kind, children: view()) {
  <button
    class="ghost add"
    aria-label="Add a {kind.name}"
    on.click={if event.click_count == 0 or not editor_drag.has_moved { editor_actions.add(kind) }}
    on.pointerdown={editor_drag.pick_up(event, :addition(kind))}
    on.pointermove={editor_drag.follow(event)}
    on.pointerup={put_down(event)}
    on.pointercancel={editor_drag.lose_pointer(event)}
    on.keydown.escape={editor_drag.cancel()}
  >
    children()
  </button>
}

pub view EditorHandles(design: Design) {
  <div
    class="holds"
    class.refused={editor_drag.is_on and not editor.message.is_empty()}
    on.pointermove={editor_drag.follow(event)}
    on.pointerup={put_down(event)}
    on.pointercancel={editor_drag.lose_pointer(event)}
  >
    for index in 0..design.stalls.size { <PieceHandles design={design} piece={:stall(index)}/> }
    for index in 0..design.fixtures.size { <PieceHandles design={design} piece={:fixture(index)}/> }
  </div>
}

// Each handle is given only its own part of the design, so that a drag doesn't redraw the others.
view PieceHandles(design: Design, piece: Piece) {
  name = words.piece(design, piece)

  for hold in holds(piece) {
    <HoldHandle piece={piece} hold={hold} name={name} place={area(design, piece, hold)}/>
  }
}

// A handle's middle and its size, in the picture's centimeters. A gutter's slopes with it, so that
// it doesn't cover what's near.
data Area { x: Int, y: Int, width: Int = 0, height: Int = 0, fall: Int = 0 }

fn area(design: Design, piece: Piece, hold: Hold) -> Area {
  // The heights are those of its left end and its right.
  (left, columns, heights, depth) = match piece {
    :stall(index) => {
      stall = design.stalls[index]
      if hold == :post_top {
        return Area { x: frame.middle_x(stall.post()), y: -stall.post_height - 16 }
      }

      (stall.left, stall.width, (110, 110), 110)
    }
    :fixture(index) => {
      fixture = design.fixtures[index]
      (top, low) = (fixture.top, fixture.top - fixture.length)
      match fixture.shape {
        :gutter(:right) => (fixture.left, fixture.length, (top, low), 8)
        :gutter(:left) => (fixture.left, fixture.length, (low, top), 8)
        :sign(_) => (fixture.left, fixture.length, (top, top), sign_depth)
      }
    }
  }

  (from, to) = (frame.left_x(left), frame.left_x(left + columns))
  match hold {
    :left_end => Area { x: from, y: depth / 2 - heights.0 }
    :right_end => Area { x: to, y: depth / 2 - heights.1 }
    else => Area {
      x: (from + to) / 2,
      y: (depth - heights.0 - heights.1) / 2,
      width: to - from,
      height: depth,
      fall: heights.0 - heights.1,
    }
  }
}

view HoldHandle(piece: Piece, hold: Hold, name: Text, place: Area) {
  var has_focus = false

  is_chosen = piece == editor_drag.piece

  // A thing that passes its neighbor leaves this handle to the neighbor, and takes the focus along.
  task pass_on_the_focus {
    run while @has_focus and piece != editor_drag.piece

    Window.focus(chosen_id(hold))
  }

  fn pick_up(event: PointerEvent) {
    if choice.sight(piece) is some(seen) { editor_drag.pick_up(event, :part(seen, hold)) }
  }

  fn nudge(right: Int, up: Int) {
    choice.choose(piece)
    if not editor_drag.is_on { editor_actions.nudge(hold, right, up) }
  }

  fn remove(event: KeyEvent) {
    if event.repeat { return }
    choice.choose(piece)
    editor_actions.remove()
    Window.focus(chosen_id(:whole))
  }

  <Handle
    id={if is_chosen { chosen_id(hold) }}
    class="hold-{hold.name}"
    class.chosen={is_chosen}
    class.falls={place.fall > 0}
    class.rises={place.fall < 0}
    aria-label="{name}, {hold.label}"
    x={place.x}
    y={place.y}
    style.--width="{frame.percent_of_width(place.width)}%"
    style.--height="{frame.percent_of_height(place.height, workshop.street)}%"
    shows={chosen_id(hold)}
    passes_focus
    on.pointerdown={pick_up(event)}
    on.mousedown={picking.press(piece)}
    on.focus={
      @has_focus = true
      choice.choose(piece)
    }
    on.blur={@has_focus = false}
    on.click={if not editor_drag.has_moved { picking.click(event, piece) }}
    on.nudge={nudge(value.0, value.1)}
    on.keydown.escape={editor_drag.cancel()}
    on.keydown={if event.key is "Delete" | "Backspace" { remove(event) }}
  />
}
