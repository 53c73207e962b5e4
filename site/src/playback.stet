// The latest storm, and the moment of it that's being watched. mode.stet starts and stops it.
import ./rules/incidents { incidents_of }
import ./rules/replay { Replay }
import ./rules/storm { Storm, ticks_per_second }
import ./wins
import ./workshop

pub table Speed | label: Str | factor: F64 {
  slow          | "¼×"       | 0.25
  normal        | "1×"       | 1.0
  fast          | "3×"       | 3.0
}

pub var replay: Replay? = none

pub var moment: Storm? = none
pub var is_playing = false

// The report and the stars would spoil the ending, so they wait while this is true.
pub var is_first_showing = false
pub var speed = Speed.normal

pub live incidents = @replay.map(replay => incidents_of(replay.end)) else []
pub live tick = @moment?.tick else 0
pub live last_tick = @replay?.end.tick else 0
pub live is_at_end = @moment?.tick == @last_tick

pub fn begin() {
  @replay = Replay.of(workshop.rig)
  @is_first_showing = true
  play_from(0)
}

fn play_from(tick: Int) {
  @moment = @replay?.at(tick)
  @is_playing = true
}

pub fn pause_at(tick: Int) {
  @moment = @replay?.at(tick)
  @is_playing = false
  if @is_at_end { give_away_the_ending() }
}

pub fn toggle() {
  if @is_at_end { play_from(0) } else { @is_playing = not @is_playing }
}

pub fn set_speed(speed: Speed) { @speed = speed }

pub fn stop() {
  @moment = none
  @is_playing = false
  give_away_the_ending()
}

fn give_away_the_ending() {
  if @is_first_showing and @replay is some(replay) { wins.note(workshop.place, replay.end) }
  @is_first_showing = false
}

pub fn forget() { @replay = none }

task play {
  run while @is_playing

  var last_frame = await Window.next_frame(), ticks_due = 0.0
  while not @is_at_end {
    now = await Window.next_frame()

    // A hidden tab gets no frames, so a long gap counts as a short one.
    ticks_due += min(now - last_frame, 250.0) / 1000.0 * F64(ticks_per_second) * @speed.factor
    last_frame = now
    ticks = ticks_due.floor().to_int_clamped(0, @last_tick - @tick)
    ticks_due -= F64(ticks)
    if ticks > 0 and edit @moment is some(storm) {
      for _ in 0..ticks { storm.advance() }
    }
  }

  pause_at(@last_tick)
}
