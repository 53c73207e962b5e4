// Marks on the street that point out what has gone wrong so far, and catches as they release.
import ../rules/incidents { Incident }
import ../rules/storm { ticks_per_second }
import ../telling
import ./frame { middle_x }

// Only a stall's latest incident has a label, so that they don't pile up.
pub view Callouts(incidents: [Incident], tick: Int, top: Int) {
  shown = incidents.filter(
    it => it.tick <= tick and (it.is_trouble() or tick < it.tick + ticks_per_second)
  )

  for incident in shown key (incident.stall, incident.event) {
    <g
      class="callout"
      class.trouble={incident.is_trouble()}
      transform="translate({middle_x(incident.spot.column)} {-incident.spot.height})"
    >
      <circle r="17"/>
      if shown.last_where(it => it.stall == incident.stall) == incident {
        // A label hangs below its ring where a face or a bucket may be above it, or where the
        // picture ends.
        is_below = incident.event is :soaked(_, _) | :released or incident.spot.height + 50 > -top
        <Label
          words={telling.headline(incident.event)}
          ring_x={middle_x(incident.spot.column)}
          y={if is_below { 36 } else { -36 }}
        />
      }
    </g>
  }
}

// It's centered on its ring, unless that would take it off the picture.
view Label(words: Str, ring_x: Int, y: Int) {
  width = words.size * 9 + 22
  margin = width / 2 + 4
  x = ring_x.clamp(margin, frame.width - margin) - ring_x

  <rect x={x - width / 2} y={y - 13} width={width} height="26" rx="13"/>
  <text x={x} y={y + 6}>{words}</text>
}
