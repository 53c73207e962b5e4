// What happened in a storm, and why each stall got wet. It's all read from the storm's last tick.
import ./grip { Grip, Spot }
import ./rig { Setting }
import ./solid { Part }
import ./storm { Hit, Storm }
import ./street { goods_height }

pub type Cause =
  // Water that ran off something.
  | runoff(Part)
  // Water that ran off the end of this awning while it was still unrolling.
  | spill(awning: Int)
  // Rain in a column that this awning got to afterward.
  | late(awning: Int)
  // Rain on a stall whose bucket never reached its mark.
  | unfilled
  // Rain in a column that no awning ever covered.
  | gap

pub type Event =
  | released
  | blocked(obstacle: Part)
  | blocked_each_other(other: Int)
  | soaked(cause: Cause, drops: Int)

pub data Incident { tick: Int, stall: Int, event: Event, spot: Spot }

pub fn Incident.is_trouble(self) -> Bool { @event != :released }

// The earliest comes first.
pub fn incidents_of(end: Storm) -> List<Incident> {
  var incidents = List<Incident>()
  for stall in 0..end.buckets.size {
    if release(end, stall) is some(incident) { incidents.push(incident) }
    if blockage(end, stall) is some(incident) { incidents.push(incident) }
  }

  (incidents + soakings(end)).sorted_by(incident => incident.tick)
}

fn release(end: Storm, stall: Int) -> Incident? {
  tick = try end.buckets[stall].released_at
  spot = Grip.roll.spot(end.rig.settings[stall], end.rig.street.stalls[stall])
  Incident { tick, stall, event: :released, spot }
}

// Two awnings that met are one incident, which belongs to the earlier stall.
fn blockage(end: Storm, stall: Int) -> Incident? {
  stop = try end.awnings[stall].stop
  obstacle = try stop.obstacle
  unrolled = Setting { ..end.rig.settings[stall], reach: end.awnings[stall].length }
  spot = Grip.tip.spot(unrolled, end.rig.street.stalls[stall])

  if obstacle is :awning(other) and end.awnings[other].stop?.obstacle == Part.awning(stall) {
    if other < stall { return none }
    return Incident { tick: stop.tick, stall, event: :blocked_each_other(other), spot }
  }

  Incident { tick: stop.tick, stall, event: :blocked(obstacle), spot }
}

// The hits on one stall from one cause are one incident, at the time and place of the first.
fn soakings(end: Storm) -> List<Incident> {
  var groups = Map<(Int, Cause), List<Hit>>()
  for hit in end.hits {
    groups.get_or_insert((hit.stall, cause_of(hit, end)), []).push(hit)
  }

  groups.map((key, hits) => {
    (stall, cause) = key
    spot = Spot { column: hits[0].column, height: goods_height }
    Incident { tick: hits[0].tick, stall, event: :soaked(cause, hits.size), spot }
  })
}

fn cause_of(hit: Hit, end: Storm) -> Cause {
  canvases = end.scene.solids[..end.awnings.size]
  if hit.source is some(source) {
    if source is :awning(awning) and canvases[awning].lip() != hit.column { return :spill(awning) }
    return :runoff(source)
  }

  if canvases[hit.stall].spans(hit.column) { return :late(hit.stall) }
  if not end.buckets[hit.stall].is_released() { return :unfilled }
  if canvases.find_where(canvas => canvas.spans(hit.column)) is some(awning) {
    return :late(awning)
  }

  :gap
}
