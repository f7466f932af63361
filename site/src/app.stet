import icons { Icon }
import storage
import widgets/shortcuts
import widgets/tooltips
import ./audio/speaker { Speaker, WebAudio }
import ./bandstand { Bandstand, Groove }
import ./controls { LeanPads }
import ./encore { Encore }
import ./game
import ./hud { Countdown, CourseMap, Gauge, Headline, Scoreboard }
import ./lobby { Lobby }
import ./pause { PauseMenu }
import ./ride
import ./stage { Stage }
import ./workshop { Workshop }

with Speaker = WebAudio {}

type Action = pause | mute

// The usual notice of a failed save would cover the controls, so no slot in the page shows it.
live muted = storage.slot("muted", false, shows_notice: false)

task follow_mute {
  restart on @muted.value

  Speaker.set_muted(@muted.value)
}

fn toggle_mute() { @muted.set(not @muted.value) }

live is_on_stage = game.phase is :rolling | :paused(_)

const commands = [
  shortcuts.Command { id: Action.pause, label: "Pause", keys: "escape" },
  shortcuts.Command { id: Action.mute, label: "Mute", keys: "m" },
]

var listener = shortcuts.Listener()

fn key_down(event: KeyEvent) {
  match @listener.press(event, commands) {
    some(:pause) => match game.phase {
      :workshop(_) => workshop.leave()
      :paused(_) => if not event.repeat { game.carry_on() }
      else => game.pause()
    }
    some(:mute) => toggle_mute()
    none => if game.phase == :rolling { controls.key_down(event) }
  }
}

view Page() {
  <main class="dark" on.keydown={key_down(event)} on.keyup={controls.key_up(event)}>
    if game.phase is :workshop(_) { <Workshop/> } else { <Stage/> }
    <div class="corner">
      if game.phase is not :paused(_) { <MuteButton/> }
      if @is_on_stage {
        <button
          class="icon"
          aria-label="Pause"
          data-tip="Pause"
          data-tip-keys="Esc"
          on.click={game.pause()}
        >
          <Icon name={icons.pause}/>
        </button>
      }
    </div>
    if game.phase == :lobby {
      <Gauge/>
      <Lobby/>
    }
    if @is_on_stage {
      <Scoreboard/>
      <CourseMap/>
      <Countdown/>
      <Headline/>
      <Bandstand/>
      <Groove/>
      if ride.show.ending is none { <Gauge/> }
      match ride.driver {
        :player => <LeanPads/>
        :roadie => <div class="stand-in">
          "The roadie is driving"
          <button class="primary" on.click={game.start(:player)}>"Your turn"</button>
        </div>
      }
    }
    if game.phase == :playback {
      <Bandstand/>
      <Encore/>
    }
    // The menu shuts out the rest of the page, so it takes Mute and the keys in with it.
    if game.phase is :paused(cause) {
      <PauseMenu cause={cause} on.key={key_down(value)}>
        <div class="corner"><MuteButton/></div>
      </PauseMenu>
    }
    <tooltips.Tooltips/>
  </main>
}

view MuteButton() {
  <button
    class="icon"
    aria-label="Mute"
    data-tip="Mute"
    data-tip-keys="M"
    aria-pressed={@muted.value}
    on.click={toggle_mute()}
  >
    <Icon name={if @muted.value { icons.volume_x } else { icons.volume_2 }}/>
  </button>
}
