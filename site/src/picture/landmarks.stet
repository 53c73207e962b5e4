// What tells one street's backdrop from another's. Each stands on the road.
import ./frame

pub view CottonTree() {
  <g transform="translate(1020 0)">
    <path
      fill="#7d6a58"
      d="M-42 0 Q-14 -40 -14 -230 L-70 -310 h18 L-4 -262 V-320 H10 V-258 L62 -310 h16 L16 -225 Q14 -40 44 0z"
    />
    for i in -3..=3 {
      <ellipse cx={i * 38} cy={-345 + i * i * 4} rx="48" ry="30" fill="#4f8a5e"/>
    }
    for i in -2..=2 {
      <ellipse cx={i * 42 + 6} cy={-366 + i * i * 7} rx="36" ry="19" fill="#69a26a"/>
    }
  </g>
}

pub view ClockTower() {
  <g transform="translate(720 0)">
    <path fill="#efe6d2" d="M-44 0 L-32 -260 H-42 V-345 H42 V-260 H32 L44 0z"/>
    <path
      fill="#4f8a9e"
      d="M-52 -345 L0 -392 L52 -345z M-46 -262 h92 v9 h-92z M-12 -220 h24 v70 h-24z"
    />
    <circle cy="-303" r="29" fill="white"/>
    <path d="M0 -324 v21 l14 9" fill="none" stroke="#4a3a30" stroke-width="4"/>
  </g>
}

pub view MarketHall() {
  roof = "M200 -270 l80 -85 H1190 l80 85z"

  <rect x="230" y="-270" width="1010" height="270" fill="#d9b48a"/>
  <path d={roof} fill="#b5503a"/>
  <path d={roof} fill="url(#zinc)"/>
  <path fill="#ecd2ad" d="M620 -268 L735 -385 L850 -268z M230 -172 h1010 v12 h-1010z"/>
  <circle cx="735" cy="-310" r="22" fill="#5b8794"/>
  for bay in 0..9 {
    <g transform="translate({295 + bay * 110} 0)">
      <path fill="#8f6f55" d="M-36 0 V-105 a36 36 0 0 1 72 0 V0z"/>
      <path fill="#5b8794" d="M-19 -190 v-42 a19 19 0 0 1 38 0 v42z"/>
    </g>
  }
}

pub view Palm(x: Int, height: Int) {
  <g transform="translate({x} {-height})">
    <path fill="#8a7358" d="M-4 0 Q-26 {height / 2} -22 {height} h16 Q-14 {height / 2} 4 0z"/>
    for side in [-1, 1] {
      for lean in [-50, -15, 25] {
        <path
          transform="scale({side} 1) rotate({lean})"
          fill="#4f8a5e"
          d="M0 0 Q50 -34 92 14 Q48 -8 0 0z"
        />
      }
    }
  </g>
}

// It has brought produce from upcountry.
pub view Lorry(x: Int, hue: Int) {
  <g transform="translate({x} 0)">
    for sack in 0..5 {
      <ellipse cx={26 + sack * 42} cy="-178" rx="25" ry="22" fill="#e3cf9f"/>
    }
    <path fill="hsl({hue} 45% 60%)" d="M0 -175 H220 V-150 h58 l22 55 h20 V-35 H0z"/>
    <rect y="-175" width="220" height="110" fill="url(#boards)"/>
    <path fill="#e4f2f5" d="M232 -138 h38 l17 43 h-55z"/>
    for wheel in [55, 260] { <circle cx={wheel} cy="-30" r="30" fill="#5d5550"/> }
  </g>
}

pub view Doves() {
  for i in 0..9 {
    <path
      fill="white"
      d="M{330 + i * 115} {-420 + i * i * 23 % 60} q-10 -18 -26 -12 q14 6 26 22 q12 -16 26 -22 q-16 -6 -26 12z"
    />
  }
}

pub view Mosque() {
  <g transform="translate(690 0)">
    <path fill="#4f9e86" d="M-95 -205 Q-125 -310 0 -365 Q125 -310 95 -205z"/>
    <rect x="-220" y="-210" width="440" height="210" fill="#f6ecdc"/>
    for bay in -2..=2 {
      <path fill="#7fae9f" d="M{bay * 80 - 24} -50 v-85 q0 -28 24 -42 q24 14 24 42 v85z"/>
    }
    for x in [-255, 255] {
      <g transform="translate({x} 0)">
        <path
          fill="#f6ecdc"
          d="M-24 0 L-17 -290 h-11 v-14 h13 V-365 h30 V-304 h13 v14 h-11 L24 0z"
        />
        <path fill="#4f9e86" d="M-17 -365 Q-24 -392 0 -412 Q24 -392 17 -365z"/>
      </g>
    }
  </g>
}

// The far shore, the fishing boats and the harbor's wall.
pub view Estuary() {
  <path fill="#7fae9a" d="M500 -270 Q800 -315 1050 -290 T1400 -300 V-270z"/>
  <rect y="-272" width={frame.width} height="272" fill="#3f9cb8"/>
  for i in 0..30 {
    <rect x={i * 47} y={-255 + i * i * 31 % 170} width="38" height="3" rx="1.5" fill="#c9eef2"/>
  }
  for i in 0..5 {
    <g transform="translate({230 + i * 245} {-215 + i * i * 53 % 90})">
      <path fill="#fdf6e6" d="M0 -14 V-125 Q50 -70 58 -14z"/>
      <path fill="hsl({i * 70} 65% 52%)" d="M-78 -20 Q0 0 84 -24 L56 10 H-54z"/>
    </g>
  }
  <rect y="-62" width={frame.width} height="62" fill="#a8977f"/>
  <rect y="-62" width={frame.width} height="62" fill="url(#boards)"/>
}
