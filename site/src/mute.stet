// Whether the sound is muted, which the browser remembers.
import icons { Icon }
import storage
import ./audio/speaker { Speaker }

// The usual notice of a failed save would cover the controls, so no slot in the page shows it.
live muted = storage.slot("muted", false, shows_notice: false)

task follow_mute {
  restart on @muted.value

  Speaker.set_muted(@muted.value)
}

pub fn toggle() { @muted.set(not @muted.value) }

pub view MuteButton() {
  <button
    class="icon"
    aria-label="Mute"
    data-tip="Mute"
    data-tip-keys="M"
    aria-pressed={@muted.value}
    on.click={toggle()}
  >
    <Icon name={if @muted.value { icons.volume_x } else { icons.volume_2 }}/>
  </button>
}
