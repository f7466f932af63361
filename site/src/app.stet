import icons { Icon }
import widgets/shortcuts
import ./controls { LeanPads }
import ./game
import ./lobby { Lobby }
import ./pause { PauseMenu }
import ./stage { Stage }

type Action = pause

live is_on_stage = game.phase is :rolling | :paused

live commands: List<shortcuts.Command<Action>> = if game.phase == :rolling {
  [shortcuts.Command { id: :pause, label: "Pause", keys: "escape" }]
} else {
  []
}

var listener = shortcuts.Listener()

fn key_down(event: KeyEvent) {
  match @listener.press(event, @commands) {
    some(:pause) => game.pause()
    none => if game.phase == :rolling { controls.key_down(event) }
  }
}

view Page() {
  <main class="dark" on.keydown={key_down(event)} on.keyup={controls.key_up(event)}>
    <Stage/>
    <div class="corner">
      if @is_on_stage {
        <button class="icon" aria-label="Pause" on.click={game.pause()}>
          <Icon name={icons.pause}/>
        </button>
      }
    </div>
    if game.phase == :lobby { <Lobby/> }
    if @is_on_stage and game.driver == :player { <LeanPads/> }
    if game.phase == :paused { <PauseMenu/> }
  </main>
}
