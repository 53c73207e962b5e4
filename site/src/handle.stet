// A handle, for rigging or for editing. It's a button that lies over the picture, so that it takes
// the focus and the arrow keys, and so that a finger anywhere else scrolls the street.
import ./picture/frame
import ./workshop

// `x` and `y` give its middle, in the picture's centimeters. `on.nudge` gets an arrow key's step to
// the right and up. After a key, the element whose id is `shows` is brought into view, and gets the
// focus too if `passes_focus` is set.
pub view Handle(
  x: Int,
  y: Int,
  shows: HtmlName,
  passes_focus: Bool = false,
  on.nudge: (Int, Int),
  ...button,
) {
  // In a narrow window the street scrolls sideways, and a handle can be far off the screen.
  action keep_in_view() {
    restart if running

    await next_draw()
    if passes_focus { Window.focus(shows) }
    Window.scroll_into_view(shows)
  }

  fn nudge(right: Int, up: Int) {
    on.nudge((right, up))
    keep_in_view()
  }

  <button
    ...
    class="plain"
    style.--x="{frame.percent_of_width(x)}%"
    style.top="{frame.percent_of_height(y - frame.top(workshop.street), workshop.street)}%"
    // With this and on.pointerdown, the button keeps the pointer when it goes past the edge. The
    // moves then bubble up to the element that holds all the handles.
    on.pointermove={}
    on.keyup={if event.key == "Tab" { keep_in_view() }}
    on.keydown.left.prevent={nudge(-1, 0)}
    on.keydown.right.prevent={nudge(1, 0)}
    on.keydown.up.prevent={nudge(0, 1)}
    on.keydown.down.prevent={nudge(0, -1)}
  ></button>
}
