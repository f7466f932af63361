// What's seen to turn and heard in the workshop: Listen, which plays a Rehearsal, and the sample of
// a drum that has just been put in a place.
//
// The speaker is hushed before Listen or a sample begins. That starts its clock afresh, and drops
// anything that it held back when the sound was last lost.
import ./audio/speaker { Speaker }
import ./audio/waking { wake_speaker }
import ./my_wheel
import ./ride
import ./rules/pose { Pose, afterglow_ms }
import ./rules/rehearsal { Rehearsal }
import ./rules/sounds { Cue, Drum }
import ./rules/tape { Entry }

pub var is_listening = false

// While Listen is off, this waits at its start.
var rehearsal = from_the_top()
var time = 0.0
var recent: List<Entry> = []

// These have just been put in a place, and sound as soon as the sound card is awake.
var samples_due: List<Drum> = []

pub live is_reversed = @rehearsal.heading == :backward
pub live pose = Pose.on_the_spot(@rehearsal, my_wheel.rim, @recent)

fn from_the_top() -> Rehearsal { Rehearsal(ride.course.tune().beat) }

pub fn sound_once(drum: Drum) {
  if @is_listening { return }
  wake_speaker()
  @samples_due.push(drum)
}

pub fn listen() {
  stop()
  wake_speaker()
  Speaker.hush()
  @is_listening = true
}

pub fn turn_round() { @rehearsal.turn_round() }

pub fn stop() {
  (@is_listening, @rehearsal, @time) = (false, from_the_top(), 0.0)
  (@recent, @samples_due) = ([], [])
}

task stop_when_hidden {
  loop {
    await Window.wait_for(["visibilitychange"])
    if not Window.is_visible() { stop() }
  }
}

pub fn pass_time(frame: F64) {
  if @is_listening { listen_for(frame) }
  if not @samples_due.is_empty() { play_samples() }
}

// Nothing is read ahead, so each place sounds whatever it holds as it crosses the top.
fn listen_for(frame: F64) {
  @time += frame
  now = @time.to_int_clamped()
  entries = @rehearsal.advance_to(now)
  Speaker.play(my_wheel.rim.play(entries), :show, now)
  @recent.retain(entry => entry.at > now - afterglow_ms)
  @recent.append(entries)
}

fn play_samples() {
  Speaker.hush()
  Speaker.play(@samples_due.map(drum => Cue { at: 0, sound: :drum(drum) }), :show, 0)
  @samples_due.clear()
}
