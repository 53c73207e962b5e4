// The roofs, gutters and signs. Only the outlined part of each is solid.
import ../rules/street { Fixture }
import ./frame { left_x, middle_x, outline }

pub view FixtureArt(fixture: Fixture, index: Int) {
  solid = fixture.solid(index)

  match fixture.kind {
    :roof => {
      wall = "M0 0 V{-solid.top(0)} L{left_x(solid.right - 3)} {-solid.top(solid.right - 3)} V0z"
      <path d={wall} fill="#d9a441"/>
      <path d={wall} fill="url(#boards)"/>
      <rect class="opening" x="12" y="-330" width={left_x(solid.right - 3) - 24} height="80"/>
      <rect class="opening" x="12" y="-170" width={left_x(solid.right - 3) - 24} height="168"/>
      <path class="solid roof" d={outline(solid)}/>
    }
    :gutter => {
      for column in [solid.left + 3, solid.right - 3] {
        <path class="prop" d="M{middle_x(column)} 0 V{-solid.bottom(column)} m-9 0 l9 16 l9 -14"/>
      }
      <path class="solid gutter" d={outline(solid)}/>
    }
    :sign(words) => {
      for column in [solid.left + 1, solid.right - 1] {
        <path class="chain" d="M{middle_x(column)} {frame.line_y} V{-solid.left_top}"/>
      }
      <path class="solid sign" d={outline(solid)}/>
      // Words that are too long for their sign are squeezed onto it.
      room = left_x(solid.width()) - 8
      <text
        x={(middle_x(solid.left) + middle_x(solid.right)) / 2}
        y={27 - solid.left_top}
        textLength={if words.char_count() * 15 > room { room }}
        lengthAdjust="spacingAndGlyphs"
      >
        {words}
      </text>
    }
  }
}
