// A small picture of the whole street, for windows in which the large one scrolls.
import ./picture/frame { middle_x, outline }
import ./rules/solid { Part }
import ./rules/storm { Storm }

// The large picture is `pixels` wide, and has been scrolled by `scrolled` of them. `on.choose` gets
// the place that was tapped, in centimeters along the street.
pub view Overview(storm: Storm, shows_plans: Bool, pixels: Int, scrolled: F64, on.choose: Int) {
  scale = F64(frame.width) / F64(pixels)
  street = storm.rig.street

  // Unless a long awning may be there, the sky above the highest post is left out, to save room.
  (top, height) = if frame.is_tall(street) {
    (frame.top(street), frame.height(street))
  } else {
    (-450, 480)
  }

  <svg
    class="overview"
    viewBox="0 {top} {frame.width} {height}"
    role="img"
    aria-label="The whole street"
    on.pointerup={on.choose(
      (event.x * F64(frame.width) / event.width).to_int_clamped(0, frame.width)
    )}
  >
    <rect class="road" width={frame.width} height={height + top}/>
    for index, fixture in street.fixtures key index {
      <path class="fixture" d={outline(fixture.solid(index))}/>
    }
    for index, stall in street.stalls key index {
      length = if shows_plans {
        storm.rig.settings[index].reach
      } else {
        storm.awnings[index].length
      }
      <g class="pitch stall-{stall.color}">
        <path class="pole" d="M{middle_x(stall.post)} 0 V{-stall.post_height}"/>
        <path d={outline(storm.rig.canvas(index, length))}/>
        for solid in storm.scene.solids key solid.part {
          if solid.part == Part.goods(index) or solid.part == Part.bucket(index) {
            <path class.goods={solid.part is :goods(_)} d={outline(solid)}/>
          }
        }
      </g>
    }
    <rect class="window" x={scrolled * scale} y={top} height={height} style.--scale={scale}/>
  </svg>
}
