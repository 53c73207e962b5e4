// The city behind the street. It's hazy and has no outlines, since rain can't land on any of it.
import ./frame

data House { x: Int, width: Int, height: Int, hue: Int }

const houses: List<House> = [
  House { x: 95, width: 170, height: 205, hue: 165 },
  House { x: 280, width: 140, height: 150, hue: 10 },
  House { x: 440, width: 190, height: 225, hue: 42 },
  House { x: 650, width: 140, height: 160, hue: 205 },
  House { x: 810, width: 170, height: 215, hue: 345 },
  House { x: 1060, width: 150, height: 155, hue: 95 },
  House { x: 1230, width: 190, height: 220, hue: 190 },
]

// The children are drawn between the hills and the houses.
pub view Backdrop(children: view()) {
  <defs>
    <linearGradient id="sky" x2="0" y2="1">
      <stop offset="0" stop-color="#9fcbd6"/>
      <stop offset="0.45" stop-color="#fbe6b8"/>
    </linearGradient>
    <pattern id="boards" width="10" height="11" patternUnits="userSpaceOnUse">
      <rect width="10" height="1.5" fill="#3a2a20" opacity="0.2"/>
    </pattern>
    <pattern id="zinc" width="9" height="10" patternUnits="userSpaceOnUse">
      <rect width="3" height="10" fill="#3a2a20" opacity="0.2"/>
    </pattern>
  </defs>
  <rect y={frame.top} width={frame.width} height={-frame.top} fill="url(#sky)"/>
  <circle cx="1270" cy="-440" r="90" fill="#fff6d6" opacity="0.45"/>
  <circle cx="1270" cy="-440" r="46" fill="#fffbe8"/>
  <Hills/>
  children()
  <CottonTree/>
  for house in houses key house.x { <BoardHouse house={house}/> }
  <rect y={frame.top} width={frame.width} height={-frame.top} fill="#fcefd6" opacity="0.42"/>
  <rect width={frame.width} height={frame.height + frame.top} fill="#9c4f2e"/>
  <rect width={frame.width} height="7" fill="#6f3620"/>
}

view Hills() {
  <path
    fill="#8db5a6"
    d="M0 -380 Q150 -470 330 -410 T640 -425 Q760 -475 900 -390 T1400 -300 V0 H0z"
  />
  <path fill="#6fa078" d="M0 -330 Q200 -390 420 -350 T820 -335 Q1100 -290 1400 -235 V0 H0z"/>

  // The hillside's houses are scattered by two remainders that seldom line up.
  for i in 0..44 {
    x = i * 27 + i * i % 19
    <g transform="translate({x} {-325 + i * i * 7 % 83 + max(x - 700, 0) / 7})">
      <rect width="15" height="9" fill="#f5ecd8"/>
      <path d="M-2 0 l4 -5 h11 l4 5z" fill="hsl({if i % 3 == 0 { 205 } else { 14 }} 42% 52%)"/>
    </g>
  }
}

view CottonTree() {
  <g transform="translate(1020 0)">
    <path
      fill="#7d6a58"
      d="M-42 0 Q-14 -40 -14 -230 L-70 -310 h18 L-4 -262 V-320 H10 V-258 L62 -310 h16 L16 -225 Q14 -40 44 0z"
    />
    for i in -3..=3 {
      <ellipse cx={i * 38} cy={-345 + i * i * 4} rx="48" ry="30" fill="#4f8a5e"/>
    }
    for i in -2..=2 {
      <ellipse cx={i * 42 + 6} cy={-366 + i * i * 7} rx="36" ry="19" fill="#69a26a"/>
    }
  </g>
}

view BoardHouse(house: House) {
  roof = "M-10 0 l30 -40 H{house.width - 20} l30 40z"

  <g transform="translate({house.x} {-house.height})">
    <rect width={house.width} height={house.height} fill="hsl({house.hue} 42% 68%)"/>
    <rect width={house.width} height={house.height} fill="url(#boards)"/>
    <path d={roof} fill="#b9775a"/>
    <path d={roof} fill="url(#zinc)"/>
    for floor in 0..house.height / 75 {
      for bay in 1..=3 {
        <g transform="translate({house.width * (bay * 3 - 1) / 10 - 12} {floor * 75 + 20})">
          <rect width="24" height="38" fill="hsl({house.hue} 22% 46%)"/>
          <path
            d="M0 0 h24 v38 h-24z M12 0 v38 M0 19 h24"
            fill="none"
            stroke="#fdf6e6"
            stroke-width="2.5"
          />
        </g>
      }
    }
  </g>
}

// The line that the buckets hang from, with flags in Sierra Leone's colors.
pub view Bunting() {
  for i in 0..frame.width / 28 {
    <path class="flag-{i % 3}" d="M{i * 28 + 5} {frame.line_y} h18 l-9 17z"/>
  }
  <path d="M0 {frame.line_y} H{frame.width}" stroke="#4a3a30" stroke-width="1.5"/>
}
