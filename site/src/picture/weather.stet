// The cloud, its shadow, and every drop of water.
import ../rules/drop { Drop, fall_speed }
import ../rules/storm { Storm }
import ../rules/street { goods_height }
import ./frame { middle_x }

const splash_ticks = 6
const cloud_puffs = 36

// The cloud carries on a little past the street, so that its soft edge is out of sight.
pub fn front_x(storm: Storm) -> Int {
  min(frame.left_x(storm.tick) / storm.rig.street.pace, frame.width + 200)
}

fn has_cleared(storm: Storm) -> Bool { storm.tick > storm.rain_ends() }

pub view Shadow(storm: Storm) {
  <defs>
    <linearGradient id="gloom">
      <stop offset="0.8" stop-color="#16293f" stop-opacity="0.78"/>
      <stop offset="1" stop-color="#16293f" stop-opacity="0"/>
    </linearGradient>
  </defs>
  <rect
    class="overcast"
    class.cleared={has_cleared(storm)}
    x={front_x(storm) - 1740}
    y={frame.top(storm.rig.street)}
    width="2000"
    height={frame.height(storm.rig.street)}
    fill="url(#gloom)"
  />
}

pub view Cloud(storm: Storm) {
  <g
    class="overcast"
    class.cleared={has_cleared(storm)}
    transform="translate({front_x(storm)} {frame.top(storm.rig.street)})"
  >
    for i in 0..cloud_puffs {
      <circle cx={120 - i * 50} cy={min(i * 12 - 6, 18)} r={38 + i * 7 % 17} fill="#5a6f86"/>
    }
    for i in 0..cloud_puffs {
      <circle cx={60 - i * 53} cy="-4" r={38 + i * 11 % 19} fill="#2c3e55"/>
    }
  </g>
}

// There are hundreds of drops, so each kind is one path.
pub view Water(storm: Storm) {
  <path class="rain" d={streaks(storm.drops)}/>
  <path class="runoff" d={beads(storm.drops)}/>
  <path class="splashes" d={splashes(storm)}/>
}

fn streaks(drops: [Drop]) -> Text {
  var path = ""
  for drop in drops {
    if drop.source is none { path.add("M{middle_x(drop.column)} {-drop.height}v-17") }
    if drop.height <= fall_speed { path.add("M{middle_x(drop.column) - 8} -7l5 6m6 0l5 -6") }
  }

  path
}

// Drops often share a spot. They're spread a little, so that more water looks like more.
fn beads(drops: [Drop]) -> Text {
  var path = "", count = 0
  for drop in drops {
    if drop.source is none { continue }
    count += 1
    path.add(
      "M{middle_x(drop.column) + drop.drift + count * 3 % 7 - 3} {-drop.height - 2 - count % 4}v-1"
    )
  }

  path
}

fn splashes(storm: Storm) -> Text {
  var path = ""
  for hit in reverse storm.hits {
    age = storm.tick - hit.tick
    if age >= splash_ticks { break }
    path.add(
      "M{middle_x(hit.column) - 8 - age} {-goods_height - 6 - age * 2}l5 7m{6 + age * 2} 0l5 -7"
    )
  }

  path
}

pub view Rainbow() {
  <g class="rainbow">
    for band, hue in [0, 32, 55, 130, 205, 270] key band {
      radius = 560 - band * 11
      <path
        stroke="hsl({hue} 90% 62%)"
        d="M{frame.width / 2 - radius} 0 a{radius} {radius - 110} 0 0 1 {2 * radius} 0"
      />
    }
  </g>
}
