// The city behind the street. It's hazy and has no outlines, since rain can't land on any of it.
import ../rules/markets { Market }
import ./frame
import ./landmarks { ClockTower, CottonTree, Doves, Estuary, Lorry, MarketHall, Mosque, Palm }

data House { x: Int, width: Int, height: Int, hue: Int }

// Each street is seen at its own time of day.
data Light { zenith: Literal, horizon: Literal, haze: Literal, sun: (Int, Int) }

table light(market: Market) -> Light {
  :sani_abacha => Light { zenith: "#9fcbd6", horizon: "#fbe6b8", haze: "#fcefd6", sun: (1270, -440) }
  :kroo_town   => Light { zenith: "#b7b4e6", horizon: "#ffd3c4", haze: "#ffe9e4", sun: (1180, -330) }
  :big_market  => Light { zenith: "#4fa8ea", horizon: "#d6f0ff", haze: "#eef8ff", sun: (1000, -500) }
  :dove_cot    => Light { zenith: "#dcc07a", horizon: "#fff0bd", haze: "#fbeec4", sun: (980, -400) }
  :bombay      => Light { zenith: "#c98fc4", horizon: "#ffbf80", haze: "#ffe3cf", sun: (1120, -300) }
  :king_jimmy  => Light { zenith: "#5fb9bd", horizon: "#e6f8e8", haze: "#e9faf4", sun: (620, -390) }
}

// The children are drawn between the distance and the buildings.
pub view Backdrop(market: Market, top: Int, children: view()) {
  day = light(market)

  <defs>
    <linearGradient id="sky" x2="0" y2="1">
      <stop offset="0" stop-color={day.zenith}/>
      <stop offset="0.45" stop-color={day.horizon}/>
    </linearGradient>
    <pattern id="boards" width="10" height="11" patternUnits="userSpaceOnUse">
      <rect width="10" height="1.5" fill="#3a2a20" opacity="0.2"/>
    </pattern>
    <pattern id="zinc" width="9" height="10" patternUnits="userSpaceOnUse">
      <rect width="3" height="10" fill="#3a2a20" opacity="0.2"/>
    </pattern>
  </defs>
  <g class="backdrop" data-market={market.name}>
    <rect y={top} width={frame.width} height={-top} fill="url(#sky)"/>
    <circle cx={day.sun.0} cy={day.sun.1} r="90" fill="#fff6d6" opacity="0.45"/>
    <circle cx={day.sun.0} cy={day.sun.1} r="46" fill="#fffbe8"/>
    <Distance market={market}/>
    children()
    <Buildings market={market}/>
    <rect y={top} width={frame.width} height={-top} fill={day.haze} opacity="0.42"/>
    <rect width={frame.width} height={frame.bottom} fill="#9c4f2e"/>
    <rect width={frame.width} height="7" fill="#6f3620"/>
  </g>
}

view Distance(market: Market) {
  match market {
    :sani_abacha => <Hills/>
    :kroo_town => <g transform="translate(0 40)"><Hills/></g>
    :big_market => {}
    :dove_cot => <path fill="#b9b36f" d="M0 -150 Q350 -260 700 -190 T1400 -230 V0 H0z"/>
    :bombay => <path fill="#9a7fb0" d="M0 -250 Q300 -420 620 -300 T1400 -260 V0 H0z"/>
    :king_jimmy => <Estuary/>
  }
}

view Buildings(market: Market) {
  match market {
    :sani_abacha => {
      <CottonTree/>
      <BoardHouse house={House { x: 95, width: 170, height: 205, hue: 165 }}/>
      <BoardHouse house={House { x: 280, width: 140, height: 150, hue: 10 }}/>
      <BoardHouse house={House { x: 440, width: 190, height: 225, hue: 42 }}/>
      <ClockTower/>
      <BoardHouse house={House { x: 810, width: 170, height: 215, hue: 345 }}/>
      <BoardHouse house={House { x: 1060, width: 150, height: 155, hue: 95 }}/>
      <BoardHouse house={House { x: 1230, width: 190, height: 220, hue: 190 }}/>
    }
    // Small houses, in terraces up the hill.
    :kroo_town => for row in reverse 0..3 {
      for i in 0..11 - 2 * row {
        <g transform="translate({i * 128 + row * 45} {row * -88}) scale(0.8)">
          <BoardHouse house={House { x: 0, width: 135, height: 80, hue: i * 77 + row * 130 }}/>
        </g>
      }
    }
    :big_market => {
      <Palm x={150} height={330}/>
      <Palm x={1330} height={360}/>
      <MarketHall/>
    }
    :dove_cot => {
      for i in 0..6 { <Palm x={190 + i * 225} height={270 + i * i * 37 % 90}/> }
      for i in 0..3 { <Lorry x={200 + i * 410} hue={205 + i * 85}/> }
      <Doves/>
    }
    :bombay => {
      <Mosque/>
      <BoardHouse house={House { x: 130, width: 200, height: 235, hue: 20 }}/>
      <BoardHouse house={House { x: 1040, width: 160, height: 150, hue: 280 }}/>
      <BoardHouse house={House { x: 1220, width: 190, height: 230, hue: 330 }}/>
    }
    :king_jimmy => <Palm x={1370} height={340}/>
  }
}

view Hills() {
  <path
    fill="#8db5a6"
    d="M0 -380 Q150 -470 330 -410 T640 -425 Q760 -475 900 -390 T1400 -300 V0 H0z"
  />
  <path fill="#6fa078" d="M0 -330 Q200 -390 420 -350 T820 -335 Q1100 -290 1400 -235 V0 H0z"/>

  // The hillside's houses are scattered by two remainders that seldom line up.
  for i in 0..44 {
    x = i * 27 + i * i % 19
    <g transform="translate({x} {-325 + i * i * 7 % 83 + max(x - 700, 0) / 7})">
      <rect width="15" height="9" fill="#f5ecd8"/>
      <path d="M-2 0 l4 -5 h11 l4 5z" fill="hsl({if i % 3 == 0 { 205 } else { 14 }} 42% 52%)"/>
    </g>
  }
}

view BoardHouse(house: House) {
  roof = "M-10 0 l30 -40 H{house.width - 20} l30 40z"

  <g transform="translate({house.x} {-house.height})">
    <rect width={house.width} height={house.height} fill="hsl({house.hue} 42% 68%)"/>
    <rect width={house.width} height={house.height} fill="url(#boards)"/>
    <path d={roof} fill="#b9775a"/>
    <path d={roof} fill="url(#zinc)"/>
    for floor in 0..house.height / 75 {
      for bay in 1..=3 {
        <g transform="translate({house.width * (bay * 3 - 1) / 10 - 12} {floor * 75 + 20})">
          <rect width="24" height="38" fill="hsl({house.hue} 22% 46%)"/>
          <path
            d="M0 0 h24 v38 h-24z M12 0 v38 M0 19 h24"
            fill="none"
            stroke="#fdf6e6"
            stroke-width="2.5"
          />
        </g>
      }
    }
  </g>
}

// The line that the buckets hang from, with flags in Sierra Leone's colors.
pub view Bunting() {
  for i in 0..frame.width / 28 {
    <path class="flag-{i % 3}" d="M{i * 28 + 5} {frame.line_y} h18 l-9 17z"/>
  }
  <path d="M0 {frame.line_y} H{frame.width}" stroke="#4a3a30" stroke-width="1.5"/>
}
