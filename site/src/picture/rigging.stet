// A stall's post, its awning, and the bucket on the cord of its catch.
import ../rules/bucket { Bucket }
import ../rules/rig { Setting, bucket_depth }
import ../rules/solid { Solid, column_cm }
import ../rules/street { Stall }
import ./frame { edge_y, left_x, line_y, middle_x }

// The cord goes from the bucket up to the line, and then over the top of the post to the catch.
pub view PostAndCord(stall: Stall, setting: Setting, is_released: Bool) {
  post_x = middle_x(stall.post)
  post_y = -stall.post_height - 16
  bucket_x = middle_x(setting.bucket_column)
  sag = if is_released { 45 } else { 0 }

  <path class="post" d="M{post_x} 0 V{post_y}"/>
  <path class="post-joints" d="M{post_x} 0 V{post_y}"/>
  <path
    class="cord"
    d="M{bucket_x} {-setting.bucket_height - 13} V{line_y} Q{(bucket_x + post_x) / 2} {(line_y + post_y) / 2 + sag} {post_x} {post_y} V{-setting.height}"
  />
  <circle class="pulley" cx={bucket_x} cy={line_y} r="5"/>
}

pub view AwningArt(canvas: Solid, post: Int, reach: Int) {
  <g class="awning">
    <path class="stripe" d={stripes(canvas, 0)}/>
    <path class="stripe pale" d={stripes(canvas, 1)}/>
    // The roll thins as its canvas goes out.
    <g transform="translate({middle_x(post)} {3 - canvas.top(post)})">
      <circle class="stripe" r={7 + 5 * (reach - canvas.width()) / reach}/>
      <circle class="stripe pale" r="3.5"/>
    </g>
  </g>
}

// Every other column of the canvas, each with a scalloped hem.
pub fn stripes(canvas: Solid, parity: Int) -> Text {
  var path = ""
  for column in canvas.left..=canvas.right {
    if column.floor_mod(2) != parity { continue }
    path.add(
      "M{left_x(column)} {edge_y(canvas, column)} l{column_cm} {-canvas.slope} v{canvas.depth} "
    )
    path.add("c0 8 {-column_cm} {canvas.slope + 8} {-column_cm} {canvas.slope} z ")
  }

  path
}

// The mark is painted on its side, and the water is at the brim when it weighs that much.
pub view BucketArt(bucket: Bucket, setting: Setting) {
  level = bucket_depth * min(bucket.water(), bucket.mark) / bucket.mark
  half_width = 12.0 + 4.0 * F64(level) / F64(bucket_depth)

  <g
    class="bucket"
    class.released={bucket.is_released()}
    transform="translate({middle_x(setting.bucket_column)} {-setting.bucket_height})"
  >
    <path class="handle" d="M-15 0 Q0 -26 15 0"/>
    <path class="tin" d="M-16 0 H16 L12 {bucket_depth} H-12z"/>
    <path
      class="water"
      d="M{-half_width} {bucket_depth - level} H{half_width} L12 {bucket_depth} H-12z"
    />
    <path class="handle" d="M-16 0 L-12 {bucket_depth} M16 0 L12 {bucket_depth}"/>
    <rect class="stripe" x="-18" y="-2" width="36" height="6" rx="2"/>
    <g transform="translate(-13 {bucket_depth - 2})">
      <rect class="stripe flap" width="26" height="4" rx="2"/>
    </g>
    <text y="21">"{bucket.mark}"</text>
  </g>
}
