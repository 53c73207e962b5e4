// What the keyboard can do.
import widgets/shortcuts { Command }
import ./history
import ./mode
import ./playback

// An action that doesn't repeat acts once for each press, however long its key is held.
pub table Action | repeats: Bool {
  switch_mode    | false
  undo           | true
  redo           | true
  play_or_pause  | false
  earlier        | true
  later          | true
  help           | false
}

const always: List<Command<Action>> = [
  Command { id: :switch_mode, label: "Let the rain come, or go back", keys: "r" },
  Command { id: :help, label: "How to play", keys: "?" },
]

const while_rigging: List<Command<Action>> = [
  Command { id: :undo, label: "Undo", keys: "mod+z" },
  Command { id: :redo, label: "Redo", keys: "mod+shift+z" },
]

const while_watching: List<Command<Action>> = [
  Command { id: :play_or_pause, label: "Play or pause", keys: "p" },
  Command { id: :earlier, label: "A moment earlier", keys: "," },
  Command { id: :later, label: "A moment later", keys: "." },
]

pub const all: List<Command<Action>> = always + while_rigging + while_watching

pub var shows_help = false

pub live available = always + if mode.is_watching { while_watching } else { while_rigging }

pub fn run(action: Action) {
  match action {
    :switch_mode => if mode.is_watching { mode.rig() } else { mode.watch_new_storm() }
    :undo => history.step_back()
    :redo => history.step_forward()
    :play_or_pause => playback.toggle()
    :earlier => playback.pause_at(playback.tick - 1)
    :later => playback.pause_at(playback.tick + 1)
    :help => @shows_help = true
  }
}

pub fn close_help() { @shows_help = false }
