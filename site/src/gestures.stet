// A slide or a drag is meant for the street as it was when the pointer took hold. So they all end
// when the street is saved, swapped or changed by another tab, and when the mode changes.
import ./editor_drag
import ./rigging
import ./rigging_drag

pub fn end() {
  rigging.end_slide()
  rigging_drag.end()
  editor_drag.end()
}
