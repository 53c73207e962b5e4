// Each street's best rig: of those that kept it wholly dry, the one with the least canvas.
import ./replay { Replay }
import ./rig { Rig, Setting }
import ./street { Street }

pub spec fn keeps_dry(rig: Rig) -> Bool {
  every stall: Int { Replay.of(rig).end.wetness(stall) == 0 }
}

pub spec fn canvas(rig: Rig) -> Int { rig.settings.sum(setting => setting.reach) }

// Returns none unless the settings fit the street and keep it dry.
pub fn winning_rig(street: Street, settings: List<Setting>) -> Rig? {
  spec fitted = Rig.of(street, settings)
  claim result == if fitted is some(rig) and keeps_dry(rig) { fitted } else { none }

  rig = try Rig.of(street, settings)
  if Replay.of(rig).end.is_dry() { rig } else { none }
}

// Damage can leave a rig that fits but lets the rain in, so this runs its storm again.
pub fn checked_rig(street: Street, saved: List<Setting>?) -> Rig? {
  claim if result is some(best) { best.street == street and keeps_dry(best) }

  winning_rig(street, try saved)
}

// Whether these settings should take the place of those that are saved as the street's best.
pub fn is_new_best(street: Street, settings: List<Setting>, saved: List<Setting>?) -> Bool {
  offered = winning_rig(street, settings) else return false
  best = checked_rig(street, saved) else return true
  offered.total_reach() < best.total_reach()
}

// This is for the best rigs that are saved together, under their streets' keys.
pub fn offer(
  edit saved: Map<Text, List<Setting>>,
  key: Str,
  street: Street,
  settings: List<Setting>,
) {
  spec before = checked_rig(street, (old saved).get(key))

  // A dry rig becomes the best if there was none, or if it uses less canvas. Nothing else does.
  claim if winning_rig(street, settings) is some(offered)
      and (before is none or before is some(best) and canvas(offered) < canvas(best)) {
    checked_rig(street, saved.get(key)) == some(offered)
  } else {
    identical(saved, old saved)
  }

  // No street ever loses its best rig, except to a dry one for that street with less canvas.
  claim if before is some(had) {
    checked_rig(street, saved.get(key)) is some(has)
      and (has == had or (keeps_dry(has) and canvas(has) < canvas(had)))
  }

  claim every other: Text { other == key or saved.get(other) == (old saved).get(other) }

  if is_new_best(street, settings, saved.get(key)) { saved[key] = settings }
}
