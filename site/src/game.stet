// The show that's on, its clock, and what the page is doing with it.
import ./audio/speaker { Speaker }
import ./audio/waking { wake_speaker }
import ./controls
import ./my_wheel
import ./rules/courses { Course }
import ./rules/playhead { Playhead }
import ./rules/review { Review }
import ./rules/rims { Rims }
import ./rules/roadie
import ./rules/show { Show }
import ./rules/snapshot { Snapshot }
import ./rules/sounds { Cue }
import ./rules/tape { step_ms }
import ./trophies

// A stall of the page counts for no more than this, so the wheel can't run far unattended.
pub const longest_frame = 250.0

// A playback knows what's coming, so it hands the speaker its cues this much early. Then a slow
// frame can't move one.
const read_ahead = 300

// In the lobby, the roadie rides the chosen course in silence. The encore is a show's playback.
pub type Phase = lobby | workshop(is_mid_show: Bool) | rolling | paused | encore
pub type Driver = player | roadie

pub var phase = Phase.lobby
pub var driver = Driver.roadie
pub var is_song_playing = false
pub var is_paused_for_sound = false
pub var is_new_record = false
pub var show = Show(:soundcheck)

// A show keeps its own wheels, and the lobby has the one that the next show will begin with.
var show_rims = Rims(my_wheel.rim)
pub live rims = if @phase == :lobby { Rims(my_wheel.rim) } else { @show_rims }

// How many milliseconds into the show the picture is.
pub var time = 0.0
var playhead = Playhead(@show.tape, 0)

pub live shot = Snapshot(@show, @rims, @time)

// All that has sounded in the show.
pub fn song() -> List<Cue> { @rims.play(@show.tape.entries) }

// From the moment that a player finishes, there's no way to leave that loses the result.
tested claim if @driver == :player and @show.ending?.is_finished == some(true) {
  trophies.best_on(@show.course) is some(best)
    and best.points >= @show.points
    and best.stars >= Review(@show).stars
}

pub fn open_lobby(course: Course) {
  begin(course, :roadie)
  @phase = :lobby
}

pub fn open_workshop() {
  // It opens on the saved wheel, even if this tab missed another's change.
  _ = my_wheel.latest()

  // The workshop hushes the speaker, which may still have some of the show's sounds to play.
  if @phase == :paused { Speaker.set_aside() }
  @phase = :workshop(is_mid_show: @phase == :paused)
}

// A show takes the wheel that's on the screen, and not one that the player hasn't seen.
pub fn close_workshop() {
  // The show stays paused until the player carries on.
  claim if old @phase == :workshop(is_mid_show: true) { @phase == :paused }

  if @phase != :workshop(is_mid_show: true) { return open_lobby(@show.course) }
  @show_rims.change_to(my_wheel.rim, @show.tape)
  Speaker.bring_back()
  @phase = :paused
}

pub fn start(new_driver: Driver) {
  begin(@show.course, new_driver)
  wake_speaker()

  // The pause before the first click gives the player a moment to get ready.
  (@phase, @time) = (:rolling, -400.0)
}

fn begin(course: Course, new_driver: Driver) {
  claim Speaker.hush called

  (@show, @driver, @time, @is_new_record) = (Show(course), new_driver, 0.0, false)
  (@playhead, @show_rims) = (Playhead(@show.tape, 0), Rims(my_wheel.latest()))
  Speaker.hush()
}

pub fn pause() {
  if @phase == :rolling {
    (@phase, @is_paused_for_sound) = (:paused, Speaker.was_interrupted())
  }
}

pub fn resume() {
  if @phase != :paused { return }
  wake_speaker()
  @phase = :rolling
}

pub live course = @show.course

task prepare_sounds {
  restart on @course

  for sound in @course.tune().repertoire() {
    await sleep(15ms)
    Speaker.prepare(sound)
  }
}

// A key that's let go in another window is never reported.
task pause_when_away {
  loop {
    await Window.wait_for(["blur", "visibilitychange"])
    controls.release_all()
    pause()
    if @phase == :encore and not Window.is_visible() { pause_song() }
  }
}

pub fn pass_time(frame: F64) {
  is_sounding = @phase == :rolling or (@phase == :encore and @is_song_playing)
  if is_sounding and Speaker.was_interrupted() {
    if @phase == :rolling { pause() } else { pause_song() }
    return
  }

  if waking.waits_through(frame) { return }
  match @phase {
    :lobby | :rolling => roll_on(min(frame, longest_frame))
    :encore if @is_song_playing => play_on(min(frame, longest_frame))
    else => {}
  }
}

fn roll_on(frame: F64) {
  @time += frame

  // The show is kept a step ahead of the picture, which is drawn between two steps.
  until = @time.to_int_clamped() + step_ms
  match @driver {
    :player => steer_to(until)
    :roadie => roadie.drive_to(edit @show, until)
  }

  if @phase == :rolling { Speaker.play(cues_until(until), :show, until) }

  if not @show.is_over() { return }
  if @phase == :lobby { open_lobby(@show.course) } else { open_encore() }
}

fn cues_until(time: Int) -> List<Cue> { @rims.play(@playhead.read(@show.tape, time)) }

// The result is saved at the flag, since the player may not stay for the applause.
fn steer_to(until: Int) {
  had_ended = @show.ending is not none
  @show.advance_to(until, controls.push)
  if not had_ended and @show.ending is not none { @is_new_record = trophies.record(@show) }
}

fn open_encore() {
  (@phase, @is_song_playing) = (:encore, true)
  seek(0)
}

fn play_on(frame: F64) {
  @time = min(@time + frame, F64(@show.now()))
  now = @time.to_int_clamped()
  Speaker.play(cues_until(now + read_ahead), :playback, now)
  if now == @show.now() { @is_song_playing = false }
}

pub fn toggle_song() {
  if @is_song_playing { pause_song() } else { play_song() }
}

fn play_song() {
  if @time >= F64(@show.now()) { seek(0) }
  @is_song_playing = true
  wake_speaker()
}

// The speaker has been given cues ahead of the picture, and those have to wait too.
fn pause_song() {
  @is_song_playing = false
  Speaker.hold()
}

pub fn seek(to: Int) {
  // Otherwise the sounds from the old place would play over the new one.
  claim Speaker.hush called

  (@time, @playhead) = (F64(to), Playhead(@show.tape, to))
  Speaker.hush()
}
