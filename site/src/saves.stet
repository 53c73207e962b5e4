// The three texts that the browser keeps for the six streets and for received ones. Each holds
// every such street under its key. They're apart so that damage to one never costs the others.
import storage
import ./history
import ./rules/rig { Setting }
import ./rules/saved { read_settings }

pub live rigs = storage.slot(
  "rigs",
  Map<Text, List<Setting>>(),
  from_text: read_settings,
  on.outside_change: history.hear_of_rigging(),
)
