// A trader, and the goods on their table.
import ../rules/street { Stall, Wares }
import ../words
import ./frame { left_x }

pub fn center_x(stall: Stall) -> Int { (left_x(stall.left) + left_x(stall.right + 1)) / 2 }

pub view StallArt(stall: Stall, is_wet: Bool) {
  width = left_x(stall.right + 1 - stall.left)
  heaps = width / 38

  <g transform="translate({center_x(stall)} 0)">
    <Trader is_wet={is_wet} wears_cap={stall.wears_cap}/>
  </g>
  <g transform="translate({left_x(stall.left)} 0)">
    <path class="legs" d="M12 0 V-56 M{width - 12} 0 V-56 M12 -12 H{width - 12}"/>
    <rect class="cloth inked" y="-58" width={width} height="32" rx="2"/>
    <path class="print" d="M5 -36 {"l5 -12 l5 12 ".repeat(width / 10 - 1)}"/>
    for heap in 0..heaps {
      <g
        class="inked"
        class.soaked={is_wet}
        transform="translate({width * (2 * heap + 1) / (2 * heaps)} -58)"
      >
        <Heap wares={stall.wares} is_odd={heap % 2 == 1}/>
      </g>
    }
  </g>
}

view Trader(is_wet: Bool, wears_cap: Bool) {
  <path
    class="arms"
    d={
      if is_wet {
        "M-17 -108 l-15 -16 l17 -20 M17 -108 l15 -16 l-17 -20"
      } else {
        "M-18 -108 l-10 30 M18 -108 l10 30"
      }
    }
  />
  <path class="cloth" d="M-19 -4 L-22 -104 Q-22 -117 -8 -118 H8 Q22 -117 22 -104 L19 -4z"/>
  <path class="skin" d="M-7 -124 v7 q7 9 14 0 v-7z"/>
  <circle class="skin" cy="-134" r="14"/>
  if wears_cap {
    <path class="cloth" d="M-14 -140 l2 -12 q12 -4 24 0 l2 12 q-14 -4 -28 0z"/>
  } else {
    <path
      class="cloth"
      d="M-15 -136 q-7 -20 10 -20 q8 -10 15 -8 l-1 7 q10 -5 13 1 q-4 6 -7 20 q-15 -10 -30 0z"
    />
  }
  <path class="face" d="M-5 -135 v0.5 M5 -135 v0.5 M-5 -127 q5 {if is_wet { -4 } else { 5 }} 10 0"/>
}

// One heap stands on the origin, and is about 38 wide and 42 high.
view Heap(wares: Wares, is_odd: Bool) {
  match wares {
    :rice => {
      <path fill="#fffdf4" d="M-15 -28 Q0 -55 15 -28z"/>
      <path fill="#d8bd8a" d="M-15 0 Q-20 -14 -16 -26 H16 Q20 -14 15 0z"/>
      <rect fill="#ead5a8" x="-18" y="-31" width="36" height="7" rx="3.5"/>
      <path
        fill={if is_odd { "#2f7fc1" } else { "#2e9a55" }}
        stroke="none"
        d="M-10 -17 h20 v4 h-20z M-10 -10 h20 v3 h-20z"
      />
    }
    :peppers => {
      for i, spot in [(0, -35), (-6, -27), (6, -27), (-11, -19), (0, -19), (11, -19)] key i {
        <circle
          cx={spot.0}
          cy={spot.1}
          r="6.5"
          fill="hsl({if is_odd { 28 + i * 14 } else { i * 3 }} 80% 50%)"
        />
      }
      <Basin/>
    }
    :gara => {
      for fold in 1..=5 {
        <rect
          x={fold % 2 * 2 - 18}
          y={-8 * fold}
          width="34"
          height="8"
          rx="4"
          fill="hsl({fold * 67 + if is_odd { 160 } else { 265 }} 55% 50%)"
        />
        <path class="print" stroke-dasharray="1 6" d="M-11 {4 - 8 * fold} h24"/>
      }
    }
    :bonga => {
      for lean in [-20, 20, 0] {
        <path
          transform="rotate({lean})"
          fill={if is_odd { "#c98a34" } else { "#a5662a" }}
          d="M0 -4 Q-11 -20 -2 -35 L-6 -42 H6 L2 -35 Q11 -20 0 -4z"
        />
      }
      <Basin/>
    }
    :gari => {
      <path
        fill={if is_odd { "#f7d774" } else { "#fbf0cd" }}
        d="M-17 -15 Q-6 -42 0 -42 Q6 -42 17 -15z"
      />
      <Basin/>
    }
    :bread => {
      for lean in [-17, 17, 0] {
        <path
          transform="rotate({lean})"
          fill="#e5ad5e"
          d="M-5.5 -6 V-36 a5.5 6 0 0 1 11 0 V-6z M-2 -32 l4 -2 M-2 -24 l4 -2"
        />
      }
      <Basin/>
    }
  }
}

view Basin() {
  <path fill="#e6edf0" d="M-18 -16 H18 L13 0 H-13z"/>
}

// How wide a stall's nameplate can be without meeting a neighbor's, or leaving the picture.
fn room_for_name(stall: Stall, stalls: [Stall]) -> Int {
  x = center_x(stall)
  var room = 2 * min(x, frame.width - x)
  for other in stalls {
    if other.left != stall.left { room = min(room, (center_x(other) - x).abs()) }
  }

  room - 4
}

// There's no wetness to show before the storm. Where it's crowded, it shrinks, and then squeezes
// its name.
pub view Nameplate(stall: Stall, neighbors: [Stall], wetness: Int?) {
  room = F64(room_for_name(stall, neighbors))
  scale = min(room / 112.0, 1.0)

  <g class="nameplate" transform="translate({center_x(stall)} 0) scale({scale})">
    <text
      class="name"
      y="31"
      textLength={if F64(stall.trader.char_count() * 12) * scale > room { room / scale }}
      lengthAdjust="spacingAndGlyphs"
    >
      {stall.trader}
    </text>
    match wetness {
      none => <text y="55">{stall.wares.label}</text>
      some(0) => <text class="wetness dry" y="55">"dry"</text>
      some(count) => {
        <rect x="-56" y="39" width="112" height="23" rx="11.5"/>
        <text class="wetness wet" y="56">{words.drops(count)}</text>
      }
    }
  </g>
}
