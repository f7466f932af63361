// What a key does in each phase. The page and the pause menu both send their keys here.
import widgets/shortcuts
import ./controls
import ./game
import ./mute
import ./workshop

type Shortcut = escape | mute

const commands = [
  shortcuts.Command { id: Shortcut.escape, label: "Pause, or go back", keys: "escape" },
  shortcuts.Command { id: Shortcut.mute, label: "Mute", keys: "m" },
]

var listener = shortcuts.Listener()

pub fn key_down(event: KeyEvent) {
  shortcut = @listener.press(event, commands)
  if shortcut == some(:mute) { return mute.toggle() }

  is_escape = shortcut == some(:escape)
  match game.phase {
    :rolling => if is_escape { game.pause() } else { controls.key_down(event) }
    :paused(_) => {
      // An Esc or an Enter that's still down from opening the menu mustn't close it again.
      if is_escape and not event.repeat { game.carry_on() }
      if event.key == "Enter" and event.repeat { event.prevent_default() }
    }
    :workshop(_) => if is_escape { workshop.leave() }
    :lobby | :playback => {}
  }
}

// A lean can be let go in any phase.
pub fn key_up(event: KeyEvent) { controls.key_up(event) }
