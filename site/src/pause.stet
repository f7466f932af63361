import widgets/dialog
import ./game

pub view PauseMenu() {
  <dialog.Dialog
    class="pause"
    aria-label="Paused"
    on.keydown={if event.repeat and event.key is "Escape" | "Enter" { event.prevent_default() }}
    on.close={game.resume()}
  >
    <div class="menu">
      <h2>"Paused"</h2>
      if game.is_paused_for_sound { <p role="alert">"The sound was interrupted"</p> }
      <button class="primary" autofocus on.click={game.resume()}>"Carry on"</button>
      <button on.click={game.open_workshop()}>"Build your wheel"</button>
      <button on.click={game.start(game.driver)}>"Start over"</button>
      <button on.click={game.open_lobby(game.show.course)}>"Choose a course"</button>
    </div>
  </dialog.Dialog>
}
