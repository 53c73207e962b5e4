// The picture of the street, with its layers in order from back to front.
import ./choice
import ./editor_drag
import ./editor_handles { EditorHandles }
import ./mode
import ./overview { Overview }
import ./picture/backdrop { Backdrop, Bunting }
import ./picture/callouts { Callouts }
import ./picture/fixtures { FixtureArt }
import ./picture/frame
import ./picture/guides { CordRange, DripLine, PlannedCanvas }
import ./picture/rigging { AwningArt, BucketArt, PostAndCord }
import ./picture/stalls { Nameplate, StallArt, center_x }
import ./picture/weather { Cloud, Rainbow, Shadow, Water, front_x }
import ./playback
import ./rigging_drag
import ./rigging_handles { RiggingHandles }
import ./rules/storm { Storm }
import ./shown
import ./workshop

// In a narrower window the street scrolls sideways, so that a bucket is big enough to pick up.
const least_pixels = 860

live storm = playback.moment else Storm(shown.rig)
live street = @storm.rig.street
live settings = @storm.rig.settings

// Whenever a street can be edited, the picture shows it as it now stands, and not in a storm.
tested claim if mode.is_editing { @storm.rig == shown.rig and playback.moment is none }

live interesting_x = find_interest()

// That's the thing being edited or rigged, the incident that the replay is paused at, or the
// storm's front.
fn find_interest() -> Int {
  if choice.piece is :fixture(index) and workshop.draft is some(draft) {
    fixture = draft.design.fixtures[index]
    return frame.left_x(fixture.left + fixture.length / 2)
  }

  if not mode.is_watching { return center_x(@street.stalls[choice.stall]) }
  if not playback.is_playing
      and playback.incidents.first_where(it => it.tick == playback.tick) is some(incident) {
    return frame.middle_x(incident.spot.column)
  }

  front_x(@storm)
}

task keep_interest_in_view {
  restart on @interesting_x

  // The street mustn't slide away under a finger that has just picked something up.
  if rigging_drag.current is not none or editor_drag.is_on or @is_looking_away { return }
  scroll_to(@interesting_x)
}

// After a tap on the small picture, a storm that's playing doesn't pull the street back.
var is_looking_away = false

task look_back {
  restart on playback.is_playing

  @is_looking_away = false
}

fn look_at(x: Int) {
  @is_looking_away = playback.is_playing
  scroll_to(x)
}

fn scroll_to(x: Int) {
  (window_width, _) = Window.size()

  // The street doesn't scroll in a window this wide, whatever its margins. Asking anyway would move
  // a test from the simulated browser into Chromium.
  if window_width >= least_pixels + 100 { return }

  Window.scroll("stage", x * least_pixels / frame.width - window_width / 2, 0)
}

pub view Stage() {
  var scrolled = 0.0

  <div class="stage" id="stage" on.scroll={@scrolled = event.left}>
    <div class="street" class.tall={frame.is_tall(@street)} style.min-width="{least_pixels}px">
      <svg
        viewBox="0 {frame.top(@street)} {frame.width} {frame.height(@street)}"
        role="group"
        aria-label="The market street"
      >
        <Backdrop market={workshop.place.backdrop()} top={frame.top(@street)}>
          if playback.is_at_end and @storm.is_dry() { <Rainbow/> }
        </Backdrop>
        <Bunting/>
        <Shadow storm={@storm}/>
        for index, fixture in @street.fixtures key index {
          <FixtureArt fixture={fixture} index={index}/>
        }
        <Stalls/>
        if not mode.is_watching { <Guides/> }
        <Water storm={@storm}/>
        <Cloud storm={@storm}/>
        <AwningsAndBuckets/>
        <Callouts incidents={playback.incidents} tick={playback.tick} top={frame.top(@street)}/>
      </svg>
      if mode.is_editing and editor_drag.design is some(design) {
        <EditorHandles design={design}/>
      } else if not mode.is_watching {
        <RiggingHandles/>
      }
    </div>
  </div>
  <Overview
    storm={@storm}
    shows_plans={not mode.is_watching}
    pixels={least_pixels}
    scrolled={@scrolled}
    on.choose={look_at(value)}
  />
}

view Stalls() {
  for index, stall in @street.stalls key index {
    wetness = @storm.wetness(index)
    <g class="stall-{stall.color}">
      <PostAndCord
        stall={stall}
        setting={@settings[index]}
        is_released={@storm.buckets[index].is_released()}
      />
      <StallArt stall={stall} is_wet={wetness > 0}/>
      <Nameplate
        stall={stall}
        neighbors={@street.stalls}
        wetness={if mode.is_watching { wetness } else { none }}
      />
    </g>
  }
}

view Guides() {
  if rigging_drag.current is some(drag) and drag.grip == :bucket {
    stall = @street.stalls[drag.stall]
    <g class="stall-{stall.color}"><CordRange stall={stall}/></g>
  }
  for index, setting in @settings key index {
    <g class="stall-{@street.stalls[index].color}">
      <PlannedCanvas canvas={@storm.rig.canvas(index, setting.reach)}/>
    </g>
  }
  for index, drip in shown.drips key index { <DripLine drip={drip}/> }
}

view AwningsAndBuckets() {
  for index, setting in @settings key index {
    <g class="stall-{@street.stalls[index].color}">
      <AwningArt
        canvas={@storm.scene.solids[index]}
        post={@street.stalls[index].post}
        reach={setting.reach}
      />
      <BucketArt bucket={@storm.buckets[index]} setting={setting}/>
    </g>
  }
}
