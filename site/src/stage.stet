// The picture of the street, with its layers in order from back to front.
import ./picture/backdrop { Backdrop, Bunting }
import ./picture/fixtures { FixtureArt }
import ./picture/frame
import ./picture/rigging { AwningArt, BucketArt, PostAndCord }
import ./picture/stalls { StallArt }
import ./rules/storm { Storm }

pub view Stage(storm: Storm) {
  street = storm.rig.street

  <div class="stage" id="stage">
    <svg
      viewBox="0 {frame.top} {frame.width} {frame.height}"
      role="img"
      aria-label="The market street"
    >
      <Backdrop/>
      <Bunting/>
      for index, fixture in street.fixtures key index {
        <FixtureArt fixture={fixture} index={index}/>
      }
      for index, stall in street.stalls key index {
        <g class="stall-{index}">
          <PostAndCord
            stall={stall}
            setting={storm.rig.settings[index]}
            is_released={storm.buckets[index].is_released()}
          />
          <StallArt stall={stall} is_wet={storm.wetness(index) > 0}/>
        </g>
      }
      for index, setting in storm.rig.settings key index {
        <g class="stall-{index}">
          <AwningArt
            canvas={storm.scene.solids[index]}
            post={street.stalls[index].post}
            reach={setting.reach}
          />
          <BucketArt bucket={storm.buckets[index]} setting={setting}/>
        </g>
      }
    </svg>
  </div>
}
