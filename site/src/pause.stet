// The menu of a paused show. keys.stet says what each key does in it.
import page
import widgets/dialog
import ./game { PauseCause }
import ./keys
import ./mute { MuteButton }
import ./ride

// A dialog shuts out the rest of the page, so this one hears the keys and draws Mute itself. It has
// no `on.close`, so the browser's own requests to close it, such as a phone's Back, do nothing.
pub view PauseMenu(cause: PauseCause) {
  // Tab can leave nothing with the focus, and then no key would be heard.
  task keep_focus {
    loop {
      await Window.wait_for_match("dialog:focus-within")
      if not page.exists("dialog:focus-within") { Window.focus("carry-on") }
    }
  }

  <dialog.AlertDialog class="pause" aria-label="Paused" on.keydown={keys.key_down(event)}>
    <div class="menu">
      <h2>"Paused"</h2>
      if cause == :lost_sound { <p role="alert">"The sound was interrupted"</p> }
      <button id="carry-on" class="primary" autofocus on.click={game.carry_on()}>"Carry on"</button>
      <button on.click={game.open_workshop()}>"Build your wheel"</button>
      <button on.click={game.start(ride.driver)}>"Start over"</button>
      <button on.click={game.open_lobby(ride.course)}>"Choose a course"</button>
    </div>
    <div class="corner"><MuteButton/></div>
  </dialog.AlertDialog>
}
