// Plays back the show that has just ended, on a clock of its own.
import ./audio/speaker { Speaker }
import ./audio/waking { wake_speaker }
import ./ride
import ./rules/playhead { Playhead }

// A playback knows what's coming, so it hands the speaker its cues this much early. Then a slow
// frame can't move one.
const read_ahead = 300

pub var is_playing = false

// How many milliseconds into the song the picture is.
pub var time = 0.0
var playhead = Playhead(ride.show.tape, 0)

pub fn begin() {
  @is_playing = true
  seek(0)
}

pub fn play_on(frame: F64) {
  if not @is_playing { return }
  @time = min(@time + frame, F64(ride.show.now()))
  now = @time.to_int_clamped()
  Speaker.play(ride.rims.play(@playhead.read(ride.show.tape, now + read_ahead)), :playback, now)
  if now == ride.show.now() { @is_playing = false }
}

pub fn toggle() {
  if @is_playing { pause() } else { play() }
}

fn play() {
  if @time >= F64(ride.show.now()) { seek(0) }
  @is_playing = true
  wake_speaker()
}

// The speaker has been given cues ahead of the picture, and those have to wait too.
pub fn pause() {
  @is_playing = false
  Speaker.hold()
}

pub fn seek(to: Int) {
  // Otherwise the sounds from the old place would play over the new one.
  claim Speaker.hush called

  (@time, @playhead) = (F64(to), Playhead(ride.show.tape, to))
  Speaker.hush()
}
