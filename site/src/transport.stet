// The controls of the replay.
import icons { Icon }
import ./playback { Speed }
import ./words

pub view Transport() {
  <div class="transport">
    <button class="play" on.click={playback.toggle()}>
      if playback.is_playing {
        <Icon name={icons.pause}/>
        "Pause"
      } else if playback.is_at_end {
        <Icon name={icons.rotate_ccw}/>
        "Replay"
      } else {
        <Icon name={icons.play}/>
        "Play"
      }
    </button>
    <div class="timeline">
      <Markers/>
      <input
        type="range"
        aria-label="Time"
        aria-valuetext={words.seconds(playback.tick)}
        min="0"
        max={playback.last_tick}
        value={playback.tick}
        on.input={playback.pause_at(value)}
      />
    </div>
    <span class="clock">{words.seconds(playback.tick)}</span>
    <div class="segmented" role="group" aria-label="Speed">
      for speed in Speed.all {
        <button aria-pressed={playback.speed == speed} on.click={playback.set_speed(speed)}>
          {speed.label}
        </button>
      }
    </div>
    <button
      class="ghost"
      disabled={playback.is_at_end}
      on.click={playback.pause_at(playback.last_tick)}
    >
      <Icon name={icons.skip_forward}/>"Skip to the end"
    </button>
  </div>
}

view Markers() {
  <div class="markers">
    for index, incident in playback.incidents key index {
      if playback.is_first_showing and incident.tick > playback.tick { continue }
      <i
        class.trouble={incident.is_trouble()}
        style.left="{100.0 * F64(incident.tick) / F64(playback.last_tick)}%"
      ></i>
    }
  </div>
}
