// What's seen to turn and heard in the workshop.
import ./audio/speaker { Speaker }
import ./audio/waking { wake_speaker }
import ./my_wheel
import ./rules/snapshot { Snapshot }
import ./rules/sounds { Cue, Drum }

// These have just been put in a place, and sound as soon as the sound card is awake.
var samples_due: List<Drum> = []

pub live shot = Snapshot.on_the_spot(my_wheel.rim)

pub fn sound_once(drum: Drum) {
  wake_speaker()
  @samples_due.push(drum)
}

pub fn stop() { @samples_due.clear() }

pub fn pass_time(frame: F64) {
  if waking.waits_through(frame) or @samples_due.is_empty() { return }

  // The speaker starts afresh, without anything that it held back when the sound was last lost.
  Speaker.hush()
  Speaker.play(@samples_due.map(drum => Cue { at: 0, sound: :drum(drum) }), :show, 0)
  @samples_due.clear()
}
