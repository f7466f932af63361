// The show that's on the stage, and its clock. game.stet says when it rolls and when it's heard.
import ./audio/speaker { Speaker }
import ./controls
import ./my_wheel
import ./rules/courses { Course }
import ./rules/playhead { Playhead }
import ./rules/review { Review }
import ./rules/rims { Rims }
import ./rules/roadie
import ./rules/show { Show }
import ./rules/sounds { Cue }
import ./rules/tape { step_ms }
import ./trophies

pub type Driver = player | roadie

pub var show = Show(:soundcheck)
pub var driver = Driver.roadie
pub var rims = Rims(my_wheel.rim)

// Whether this show has beaten a best. That's settled at the flag, so it has to last through the
// applause, and any pause in it, before the results can say so.
pub var is_new_record = false

// How many milliseconds into the show the picture is.
pub var time = 0.0
var playhead = Playhead(@show.tape, 0)

pub live course = @show.course

// From the moment that a player finishes, there's no way to leave that loses the result.
tested claim if @driver == :player and @show.ending?.is_finished == some(true) {
  trophies.best_on(@show.course) is some(best)
    and best.points >= @show.points
    and best.stars >= Review(@show).stars
}

task prepare_sounds {
  restart on @course

  for sound in @course.tune().repertoire() {
    await sleep(15ms)
    Speaker.prepare(sound)
  }
}

// Puts on a new show, with the saved wheel. Its first click comes after `lead_in` milliseconds.
pub fn begin(course: Course, new_driver: Driver, lead_in: Int = 0) {
  claim Speaker.hush called

  (@show, @driver, @rims) = (Show(course), new_driver, Rims(my_wheel.latest()))
  (@time, @playhead, @is_new_record) = (F64(-lead_in), Playhead(@show.tape, 0), false)
  Speaker.hush()
}

// A show takes the wheel that's on the screen, and not one that the player hasn't seen.
pub fn take_workshop_wheel() { @rims.change_to(my_wheel.rim, @show.tape) }

// The show is kept a step ahead of the picture, which is drawn between two steps.
fn show_time() -> Int { @time.to_int_clamped() + step_ms }

pub fn roll_on(frame: F64) {
  @time += frame
  match @driver {
    :player => steer_to(show_time())
    :roadie => roadie.drive_to(edit @show, show_time())
  }
}

// The result is saved at the flag, since the player may not stay for the applause.
fn steer_to(until: Int) {
  had_ended = @show.ending is not none
  @show.advance_to(until, controls.push)
  if not had_ended and @show.ending is not none { @is_new_record = trophies.record(@show) }
}

pub fn play_new_sounds() {
  now = show_time()
  Speaker.play(@rims.play(@playhead.read(@show.tape, now)), :show, now)
}

// All that has sounded in the show.
pub fn song() -> List<Cue> { @rims.play(@show.tape.entries) }
