// Each incident in words.
import ./rules/incidents { Cause, Event, Incident }
import ./rules/storm { Storm }
import ./words { name }

pub fn headline(event: Event) -> Str {
  match event {
    :released => "Released"
    :blocked(_) | :blocked_each_other(_) => "Blocked"
    :soaked(:runoff(_), _) | :soaked(:spill(_), _) => "Runoff"
    :soaked(:late(_), _) => "Filled late"
    :soaked(:unfilled, _) => "Never filled"
    :soaked(:gap, _) => "Uncovered"
  }
}

pub fn sentence(incident: Incident, end: Storm) -> Text {
  (stall, street) = (incident.stall, end.rig.street)
  awning = name(:awning(stall), street)
  match incident.event {
    :released => "{name(:bucket(stall), street)} reached its mark of {end.buckets[stall].mark}."
    :blocked(obstacle) => {
      length = words.length(end.awnings[stall].length)
      reach = words.length(end.rig.settings[stall].reach)
      "{awning} stopped against {name(obstacle, street)}, after {length} of its {reach}."
    }
    :blocked_each_other(other) => "{awning} and {name(:awning(other), street)} blocked each other."
    :soaked(cause, drops) => soaking(stall, cause, words.drops(drops), end)
  }
}

fn soaking(stall: Int, cause: Cause, drops: Str, end: Storm) -> Text {
  street = end.rig.street
  goods = name(:goods(stall), street)
  match cause {
    :runoff(source) => "{drops} ran from {name(source, street)} onto {goods}."
    :spill(awning) =>
      "{name(:awning(awning), street)} spilled {drops} on {goods} while it was still unrolling."
    :late(awning) => "{drops} of rain hit {goods} before {name(:awning(awning), street)} got there."
    :unfilled => {
      bucket = end.buckets[stall]
      "{name(:bucket(stall), street)} caught {bucket.caught} of its {bucket.mark}, and {drops} of rain hit {goods}."
    }
    :gap => "{drops} of rain hit {goods} where no canvas reached."
  }
}
