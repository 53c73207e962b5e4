// What's saved of the six streets and of received ones: their rigs, their stars and their best
// rigs. Each is a text of its own, so that damage to one never costs the others.
import storage
import ./history
import ./rules/rig { Setting }
import ./rules/saved { read_settings }
import ./rules/score { Records }
import ./shelf

pub live rigs = storage.slot(
  "rigs",
  Map<Text, List<Setting>>(),
  from_text: read_settings,
  on.outside_change: history.hear_of_rigging(),
)

pub live stars = storage.slot("records", Records(), from_text: Records.read)
pub live best_rigs = storage.slot("best", Map<Text, List<Setting>>(), from_text: read_settings)

pub type Save = rigs | stars | best_rigs | own_streets

// A tab that was asleep may have missed another's saves. Each caller names just those that it's
// about to use, since a slider does this at every step, and news of a rig costs the tab its Undo.
pub fn read_again(wanted: [Save]) {
  for save in wanted {
    match save {
      :rigs => @rigs.read_again()
      :stars => @stars.read_again()
      :best_rigs => @best_rigs.read_again()
      :own_streets => shelf.read_again()
    }
  }
}
