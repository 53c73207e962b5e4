// What's drawn over the street while it's being rigged.
import ../rules/plan { Drip }
import ../rules/rig { Dial, bucket_depth }
import ../rules/solid { Solid }
import ../rules/street { Stall }
import ./frame { left_x, middle_x }
import ./rigging { stripes }

pub view PlannedCanvas(canvas: Solid) {
  <g class="planned">
    <path d={stripes(canvas, 0)}/>
    <path class="pale" d={stripes(canvas, 1)}/>
  </g>
}

pub view DripLine(drip: Drip) {
  x = middle_x(drip.column)

  <g class="drip" class.on-goods={drip.onto is :goods(_)} class.on-road={drip.onto == :road}>
    <path class="fall" d="M{x} {-drip.top} V{-drip.bottom}"/>
    <path d="M{x - 6} {-drip.bottom - 11} l6 8 l6 -8"/>
  </g>
}

// Everywhere that a stall's bucket can hang.
pub view CordRange(stall: Stall) {
  across = Dial.bucket_column.limits(stall)
  up = Dial.bucket_height.limits(stall)

  <rect
    class="cord-range"
    x={left_x(across.least - 1)}
    y={-up.most}
    width={left_x(across.most - across.least + 3)}
    height={up.most - up.least + bucket_depth}
    rx="10"
  />
}
