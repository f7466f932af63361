// Holds a clock back while the sound card starts, so that its first sounds aren't lost.
import ./speaker { Speaker }

// The clock waits this long for a sound card to start, and then goes on in silence.
const longest_waking = 2_000.0

var time_left = 0.0

pub fn wake_speaker() {
  Speaker.wake()
  @time_left = longest_waking
}

// Returns true if this frame is spent waiting.
pub fn waits_through(frame: F64) -> Bool {
  is_waiting = @time_left > 0.0 and Speaker.is_asleep()
  @time_left = if is_waiting { @time_left - frame } else { 0.0 }
  is_waiting
}
