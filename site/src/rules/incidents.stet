// What happened in a storm, and why each stall got wet. It's all read from the storm's last tick.
import ./grip { Grip, Spot }
import ./rig { Setting }
import ./solid { Part, covers }
import ./storm { Hit, Storm }
import ./street { goods_height }

pub type Cause =
  // Water that ran off something, which may be an awning that hadn't begun to unroll.
  | runoff(Part)
  // Water that ran off the end of this awning while it was still unrolling.
  | spill(awning: Int)
  // Rain in a column that this awning got to afterward.
  | late(awning: Int)
  // Rain on a stall whose bucket never reached its mark.
  | unfilled
  // Rain in a column that no awning ever covered.
  | gap

pub type Event =
  | released
  | blocked(obstacle: Part)
  | blocked_each_other(other: Int)
  | soaked(cause: Cause, drops: Int)

pub data Incident { tick: Int, stall: Int, event: Event, spot: Spot }

pub fn Incident.is_trouble(self) -> Bool { @event != :released }

spec fn stopped_against(end: Storm, stall: Int, other: Int) -> Bool {
  0 <= stall < end.awnings.size
    and end.awnings[stall].stop?.obstacle is some(:awning(i))
    and i == other
}

spec fn count_caused(hits: [Hit], stall: Int, cause: Cause, end: Storm) -> Int {
  hits.count(hit => hit.stall == stall and cause_of(hit, end) == cause)
}

spec fn really_happened(incident: Incident, end: Storm) -> Bool {
  stall = incident.stall
  match incident.event {
    :released => 0 <= stall < end.buckets.size and end.buckets[stall].released_at == incident.tick
    :blocked(obstacle) => 0 <= stall < end.awnings.size
      and end.awnings[stall].stop is some(stop)
      and stop.obstacle == obstacle
      and stop.tick == incident.tick
      and not (obstacle is :awning(other) and stopped_against(end, other, stall))
    :blocked_each_other(other) => stall < other
      and stopped_against(end, stall, other)
      and stopped_against(end, other, stall)
      and (end.awnings[stall].stop, end.awnings[other].stop) is (some(one), some(another))
      and max(one.tick, another.tick) == incident.tick
    :soaked(cause, drops) => drops > 0 and drops == count_caused(end.hits, stall, cause, end)
  }
}

spec fn tells_of_blockage(incident: Incident, stall: Int) -> Bool {
  match incident.event {
    :blocked(_) => incident.stall == stall
    :blocked_each_other(other) => incident.stall == stall or other == stall
    else => false
  }
}

spec fn tells_of_hit(incident: Incident, hit: Hit, end: Storm) -> Bool {
  incident.stall == hit.stall
    and incident.event is :soaked(cause, _)
    and cause == cause_of(hit, end)
}

pub fn incidents_of(end: Storm) -> List<Incident> {
  // Every incident is true, and the earliest comes first.
  claim every incident in result { really_happened(incident, end) }
  claim every i in 1..result.size { result[i - 1].tick <= result[i].tick }

  // No release, blocked awning or drop on the goods is left out.
  claim every stall in 0..end.buckets.size {
    if end.buckets[stall].is_released() {
      any incident in result { incident.stall == stall and incident.event == :released }
    }
  }

  claim every stall in 0..end.awnings.size {
    if end.awnings[stall].stop?.obstacle is not none {
      any incident in result { tells_of_blockage(incident, stall) }
    }
  }

  claim every hit in end.hits {
    any incident in result { tells_of_hit(incident, hit, end) }
  }

  var incidents = List<Incident>()
  for stall in 0..end.buckets.size {
    invariant every incident in incidents { really_happened(incident, end) }
    invariant every done in 0..stall {
      if release(end, done) is some(it) { incidents.has(it) }
    }

    // A blockage is told by its own stall, or by the earlier one that it blocked in turn.
    invariant every blocked in 0..end.awnings.size {
      if end.awnings[blocked].stop?.obstacle is some(obstacle)
          and (blocked < stall
            or (obstacle is :awning(other)
              and other < stall
              and stopped_against(end, other, blocked))) {
        any incident in incidents { tells_of_blockage(incident, blocked) }
      }
    }

    if release(end, stall) is some(incident) { incidents.push(incident) }
    if blockage(end, stall) is some(incident) { incidents.push(incident) }
  }

  soaked = soakings(end)
  spec before = incidents
  all = (incidents + soaked).sorted_by(incident => incident.tick)

  // Sorting loses no incident.
  prove every incident in before { all.has(incident) }

  all
}

fn release(end: Storm, stall: Int) -> Incident? {
  tick = try end.buckets[stall].released_at
  spot = Grip.roll.spot(end.rig.settings[stall], end.rig.street.stalls[stall])
  Incident { tick, stall, event: :released, spot }
}

// Two awnings that met are one incident, which belongs to the earlier stall and is when both have
// stopped.
fn blockage(end: Storm, stall: Int) -> Incident? {
  claim match result {
    some(incident) => incident.stall == stall
      and really_happened(incident, end)
      and tells_of_blockage(incident, stall)
    none => if end.awnings[stall].stop?.obstacle is some(part) {
      part is :awning(first) and first < stall and stopped_against(end, first, stall)
    }
  }

  stop = try end.awnings[stall].stop
  obstacle = try stop.obstacle
  unrolled = Setting { ..end.rig.settings[stall], reach: end.awnings[stall].length }
  spot = Grip.tip.spot(unrolled, end.rig.street.stalls[stall])

  if obstacle is :awning(other)
      and end.awnings[other].stop is some(theirs)
      and theirs.obstacle == Part.awning(stall) {
    if other < stall { return none }
    return Incident {
      tick: max(stop.tick, theirs.tick),
      stall,
      event: :blocked_each_other(other),
      spot,
    }
  }

  Incident { tick: stop.tick, stall, event: :blocked(obstacle), spot }
}

// The hits on one stall from one cause are one incident, at the time and place of the first.
fn soakings(end: Storm) -> List<Incident> {
  claim every incident in result { really_happened(incident, end) }
  claim every hit in end.hits {
    any incident in result { tells_of_hit(incident, hit, end) }
  }

  var groups = Map<(Int, Cause), List<Hit>>()
  for at, hit in end.hits {
    invariant every _, hits in groups { hits.size > 0 }
    invariant every key: (Int, Cause) {
      (groups.get(key)?.size else 0) == count_caused(end.hits[..at], key.0, key.1, end)
    }

    invariant every done in end.hits[..at] { groups.has((done.stall, cause_of(done, end))) }

    groups.get_or_insert((hit.stall, cause_of(hit, end)), []).push(hit)
  }

  groups.map((key, hits) => {
    (stall, cause) = key
    spot = Spot { column: hits[0].column, height: goods_height }
    Incident { tick: hits[0].tick, stall, event: :soaked(cause, hits.size), spot }
  })
}

fn cause_of(hit: Hit, end: Storm) -> Cause {
  // Rain is never called runoff, nor runoff rain, and nothing is blamed that had no part in it.
  spec solids = end.scene.solids
  claim match result {
    :runoff(source) => hit.source == source
    :spill(awning) => hit.source == Part.awning(awning)
    :late(awning) =>
      hit.source is none and 0 <= awning < end.awnings.size and covers(solids[awning], hit.column)
    :unfilled => hit.source is none and not end.buckets[hit.stall].is_released()
    :gap => hit.source is none
      and every i in 0..end.awnings.size { not covers(solids[i], hit.column) }
  }

  canvases = end.scene.solids[..end.awnings.size]
  if hit.source is some(source) {
    :awning(awning) = source else return :runoff(source)

    // Water drips at the post only from the roll, or from canvas that slopes back there.
    is_at_post = hit.column == end.rig.street.stalls[awning].post
    is_at_lip = hit.column == canvases[awning].lip()
    return if is_at_post or is_at_lip { :runoff(source) } else { :spill(awning) }
  }

  if canvases[hit.stall].spans(hit.column) { return :late(hit.stall) }
  if not end.buckets[hit.stall].is_released() { return :unfilled }
  if canvases.find_where(canvas => canvas.spans(hit.column)) is some(awning) {
    return :late(awning)
  }

  :gap
}
