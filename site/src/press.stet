// Where in the window a pointer took hold of something. No other pointer can move it or drop it.

pub type Press { pointer: Int, x: F64, y: F64 }

// Only the main button takes hold.
pub fn Press.of(event: PointerEvent) -> Press? {
  if event.button != 0 { return none }
  Press { pointer: event.id, x: event.client_x, y: event.client_y }
}

pub fn Press.owns(self, event: PointerEvent) -> Bool { event.id == @pointer }

// How many pixels the pointer has gone to the right, and up.
pub fn Press.shift(self, event: PointerEvent) -> (F64, F64) {
  (event.client_x - @x, @y - event.client_y)
}
