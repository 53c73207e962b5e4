// The sliders for one stall's awning and bucket.
import ./choice
import ./rigging
import ./rules/plan
import ./rules/rig { Dial }
import ./rules/solid { Part, column_cm }
import ./shown
import ./words
import ./workshop

live street = shown.rig.street
live stall = @street.stalls[choice.stall]

table label(dial: Dial) -> Str {
  :height        => "Height"
  :reach         => "Reach"
  :slope         => "Slope"
  :bucket_column => "Bucket position"
  :bucket_height => "Bucket height"
}

fn reading(dial: Dial, value: Int) -> Text {
  match dial {
    :height | :bucket_height => words.meters(value)
    :reach | :bucket_column => words.length(value)
    :slope if value == 0 => "level"
    :slope => "{value.abs() * 100 / column_cm}% {if value < 0 { "down" } else { "up" }}"
  }
}

fn awning_note() -> Text {
  if plan.obstacle_at_tip(shown.rig, choice.stall) is some(obstacle) {
    return "Would run into {words.name(obstacle, @street)}."
  }

  drip = shown.drips.first_where(drip => drip.from == Part.awning(choice.stall))
    else panic("an awning whose tip is clear drips on something")
  "Fully open, it drips on {words.name(drip.onto, @street)}."
}

fn bucket_note() -> Text {
  feeds = shown.drips.filter(drip => drip.onto == Part.bucket(choice.stall))
  if feeds.is_empty() { return "Nothing drips into it." }
  "Fed by {feeds.map(drip => words.name(drip.from, @street)).join(" and ")}."
}

pub view StallPicker() {
  <div class="picker" role="group" aria-label="Stall to rig">
    for index, each_stall in @street.stalls key index {
      <button
        class="ghost swatch stall-{each_stall.color}"
        aria-pressed={index == choice.stall}
        on.click={choice.choose(:stall(index))}
      >
        {each_stall.trader}
      </button>
    }
  </div>
}

pub view Dials() {
  <div class="dials stall-{@stall.color}" key={(workshop.key, choice.stall)}>
    <div class="group awning-dials" role="group" aria-label="{@stall.trader}’s awning">
      <Slider dial={:height}/>
      <Slider dial={:reach}/>
      <Slider dial={:slope}/>
      <p class="note">{awning_note()}</p>
    </div>
    <div class="group" role="group" aria-label="{@stall.trader}’s bucket">
      <Slider dial={:bucket_column}/>
      <Slider dial={:bucket_height}/>
      <p class="note">"Releases at {words.drops(@stall.mark)}. {bucket_note()}"</p>
    </div>
  </div>
}

view Slider(dial: Dial) {
  limits = dial.limits(@stall)
  current = shown.rig.settings[choice.stall].get(dial)

  <div class="slider">
    <span aria-hidden="true">{label(dial)}</span>
    <span aria-hidden="true" class="reading">{reading(dial, current)}</span>
    <input
      type="range"
      aria-label={label(dial)}
      aria-valuetext={reading(dial, current)}
      min={limits.least}
      max={limits.most}
      step={dial.step}
      value={current}
      on.pointerdown={rigging.begin_slide(dial)}
      on.input={rigging.turn(dial, value)}
      on.pointerup={rigging.end_slide()}
      on.pointercancel={rigging.end_slide()}
    />
  </div>
}
