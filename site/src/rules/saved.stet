// Reads what's saved under the streets' names one street at a time, so that damage doesn't spread.
import json { Json, RawJson }
import ./rig { Setting }

// Leaves out each street whose value isn't a T.
pub fn readable<T: Json + Owned>(streets: Map<Text, RawJson>) -> Map<Text, T> {
  var values = Map<Text, T>()
  for name, raw in streets {
    if json.try_decode<T>(raw.text()) is some(value) { values[name] = value }
  }

  values
}

// Returns none if the text can't be read as a whole.
pub fn read_settings(text: Str) -> Map<Text, List<Setting>>? {
  // decode_saved is also what has `stet check` compare the type with its history in saved/.
  json.decode_saved<Map<Text, List<Setting>>>(text) catch _ {
    readable<List<Setting>>(try json.try_decode<Map<Text, RawJson>>(text))
  }
}
