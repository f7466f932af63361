// Which phase the page is in, and the ways from one phase to another. The show itself is in
// ride.stet, and its playback in playback.stet.
import ./audio/speaker { Speaker }
import ./audio/waking { wake_speaker }
import ./controls
import ./my_wheel
import ./playback
import ./ride { Driver }
import ./rules/courses { Course }
import ./rules/rims { Rims }
import ./rules/snapshot { Snapshot }

// These milliseconds before the first click give the player a moment to get ready.
const lead_in = 400

pub type PauseCause = player | lost_sound

// In the lobby, the roadie rides the chosen course in silence. A workshop that was opened in a
// pause remembers it, and one that was opened in the lobby has none.
pub type Phase = lobby | rolling | paused(PauseCause) | workshop(pause: PauseCause?) | playback

pub var phase = Phase.lobby

// A show keeps its own wheels, and the lobby has the one that the next show will begin with.
live rims = if @phase == :lobby { Rims(my_wheel.rim) } else { ride.rims }
live time = if @phase == :playback { playback.time } else { ride.time }

// The moment that's on the screen.
pub live shot = Snapshot(ride.show, @rims, @time)

pub fn open_lobby(course: Course) {
  ride.begin(course, :roadie)
  @phase = :lobby
}

pub fn start(driver: Driver) {
  ride.begin(ride.course, driver, lead_in: lead_in)
  wake_speaker()
  @phase = :rolling
}

// The sound may have gone since the last frame, as when a phone call also takes the focus.
pub fn pause() {
  if @phase != :rolling { return }
  @phase = :paused(if Speaker.was_interrupted() { :lost_sound } else { :player })
}

pub fn carry_on() {
  if @phase is not :paused(_) { return }
  wake_speaker()
  @phase = :rolling
}

pub fn open_workshop() {
  // It opens on the saved wheel, even if this tab missed another's change.
  _ = my_wheel.latest()
  if @phase is :paused(cause) {
    // The workshop hushes the speaker, which may still have some of the show's sounds to play.
    Speaker.set_aside()
    @phase = :workshop(pause: cause)
  } else {
    @phase = :workshop(pause: none)
  }
}

pub fn close_workshop() {
  // The show stays paused, for the same reason, until the player carries on.
  claim if old @phase is :workshop(some(cause)) { @phase == :paused(cause) }

  :workshop(some(cause)) = @phase else return open_lobby(ride.course)
  ride.take_workshop_wheel()
  Speaker.bring_back()
  @phase = :paused(cause)
}

fn open_playback() {
  playback.begin()
  @phase = :playback
}

// A key that's let go in another window is never reported.
task pause_when_away {
  loop {
    await Window.wait_for(["blur", "visibilitychange"])
    controls.release_all()
    pause()
    if @phase == :playback and not Window.is_visible() { playback.pause() }
  }
}

pub fn is_sounding() -> Bool {
  @phase == :rolling or (@phase == :playback and playback.is_playing)
}

pub fn lose_sound() {
  if @phase == :rolling { @phase = :paused(:lost_sound) } else { playback.pause() }
}

pub fn pass_time(frame: F64) {
  match @phase {
    :lobby => {
      ride.roll_on(frame)
      if ride.show.is_over() { open_lobby(ride.course) }
    }
    :rolling => {
      ride.roll_on(frame)
      ride.play_new_sounds()
      if ride.show.is_over() { open_playback() }
    }
    :playback => playback.play_on(frame)
    :paused(_) | :workshop(_) => {}
  }
}
