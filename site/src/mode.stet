// Whether the player is rigging, editing or watching a storm. Every change of mode comes through
// here, and puts away whatever the last one had out.
import ./choice
import ./editor
import ./gestures
import ./playback
import ./typing

pub type Mode = rigging | editing | watching

pub var current = Mode.rigging

pub live is_editing = @current == :editing
pub live is_watching = @current == :watching

pub fn rig() { switch_to(:rigging) }

pub fn edit_street() { switch_to(:editing) }

pub fn watch_new_storm() {
  switch_to(:watching)
  playback.begin()
}

// Shows the latest storm, paused at this tick.
pub fn watch_at(tick: Int) {
  switch_to(:watching)
  playback.pause_at(tick)
}

fn switch_to(next: Mode) {
  if @is_editing and next != :editing {
    typing.finish()
    choice.let_go()
    editor.clear_refusal()
  }

  if @is_watching and next != :watching { playback.stop() }
  gestures.end()
  @current = next
}
