import page
import widgets/dialog
import ./game { PauseCause }
import ./ride

// It ignores the browser's requests to close, which don't say what was pressed.
pub view PauseMenu(cause: PauseCause, on.key: KeyEvent, children: view()) {
  // Tab can leave nothing with the focus, and then no key would be heard.
  task keep_focus {
    loop {
      await Window.wait_for_match("dialog:focus-within")
      if not page.exists("dialog:focus-within") { Window.focus("carry-on") }
    }
  }

  <dialog.AlertDialog
    class="pause"
    aria-label="Paused"
    on.keydown={
      if event.repeat and event.key == "Enter" { event.prevent_default() }
      on.key(event)
    }
    on.close={}
  >
    <div class="menu">
      <h2>"Paused"</h2>
      if cause == :lost_sound { <p role="alert">"The sound was interrupted"</p> }
      <button id="carry-on" class="primary" autofocus on.click={game.carry_on()}>"Carry on"</button>
      <button on.click={game.open_workshop()}>"Build your wheel"</button>
      <button on.click={game.start(ride.driver)}>"Start over"</button>
      <button on.click={game.open_lobby(ride.course)}>"Choose a course"</button>
    </div>
    children()
  </dialog.AlertDialog>
}
