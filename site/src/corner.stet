// The buttons in the window's top corner.
import icons { Icon }
import ./game
import ./mute { MuteButton }

pub view Corner() {
  <div class="corner">
    // The pause menu has its own Mute, in the same place.
    if game.phase is not :paused(_) { <MuteButton/> }
    if game.phase is :rolling | :paused(_) { <PauseButton/> }
  </div>
}

view PauseButton() {
  <button
    class="icon"
    aria-label="Pause"
    data-tip="Pause"
    data-tip-keys="Esc"
    on.click={game.pause()}
  >
    <Icon name={icons.pause}/>
  </button>
}
