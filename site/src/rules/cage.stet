// How the cage moves. Time is counted in beats here, and a pace of 1 is the band's tempo.
import math { tau }
import ./rotation { beat_ticks }
import ./timing { Heading }
import ./track { Track }

// These are changes of pace in a beat. A full lean can just climb a wall.
const lean_force = 0.68
const gravity = 0.58
const rolling_drag = 0.05

// Near the band's tempo, the drummer feels the beat and settles toward it. That's enough to hold
// the groove on the flat, but not on a ramp.
const tempo_pull = 1.6
const beat_pull = 0.11

const top_pace = 2.2
const top_spin = 3.0
const spin_response = 3.5
const air_beat_pull = 0.24
const lean_response = 9.0

// Which way the player is asking the drummer to lean.
pub type Push = back | upright | forward

table Push.amount(self) -> F64 {
  :back    => -1.0
  :upright => 0.0
  :forward => 1.0
}

// `pace` is how fast the wheel turns, which on the ground is also how fast it travels. `lean`
// follows the player's push, from -1 to 1. `flight` is none on the ground.
pub data Cage { distance: Int, pace: F64 = 0.0, lean: F64 = 0.0, flight: Heading? = none }

pub fn Cage.heading(self) -> Heading {
  @flight else if @pace < 0.0 { :backward } else { :forward }
}

// Moves on by a small part of a beat, and returns how many ticks the wheel turned. `behind` is how
// many beats it's behind the band, from -0.5 to 0.5.
pub fn Cage.advance(edit self, track: Track, push: Push, behind: F64, beats: F64) -> Int {
  // However it spins, a flight never turns back, and lands rolling the way that it flew.
  claim if old @flight is some(heading) { @heading() == heading }

  @lean += (push.amount() - @lean) * lean_response * beats
  if @flight is none { @roll(track, behind, beats) } else { @fly(track, behind, beats) }
}

fn Cage.roll(edit self, track: Track, behind: F64, beats: F64) -> Int {
  slope = track.at(@distance).slope
  force = lean_force * @lean - gravity * slope.sin() - rolling_drag * @pace + @pocket(behind)
  @pace = (@pace + force * beats).clamp(-top_pace, top_pace)

  from = @distance
  wanted = from + ticks_for(@pace, beats)
  @distance = wanted.clamp(0, track.length())
  if @distance != wanted { @pace *= -0.3 }  // There's a bumper at each end of the stage.
  if track.at(@distance).is_gap { @flight = @heading() }
  @distance - from
}

// The pull toward the band's tempo and beat. It fades out at a crawl and at a gallop.
fn Cage.pocket(self, behind: F64) -> F64 {
  too_slow = 1.0 - @pace.abs()
  grip = ((0.7 - too_slow.abs()) / 0.4).clamp(0.0, 1.0)
  pull = tempo_pull * too_slow + beat_pull * (tau * behind).sin() + rolling_drag
  grip * pull * F64(@heading().sign())
}

// A flight always takes the same time, and leaning only changes the spin.
fn Cage.fly(edit self, track: Track, behind: F64, beats: F64) -> Int {
  sign = F64(@heading().sign())
  at_ease = sign * (1.0 + air_beat_pull * (tau * behind).sin())
  wanted = at_ease * (1.0 - @lean.abs()) + top_spin * @lean
  @pace += (wanted - @pace) * spin_response * beats

  @distance += ticks_for(sign, beats)
  if not track.at(@distance).is_gap { (@flight, @pace) = (none, sign) }
  ticks_for(@pace, beats)
}

// A landing that's off the beat costs speed.
pub fn Cage.stumble(edit self) { @pace *= 0.45 }

// Slows the cage to a stop, when the song is over.
pub fn Cage.brake(edit self, beats: F64) { @pace -= @pace * 6.0 * beats }

fn ticks_for(pace: F64, beats: F64) -> Int {
  (pace * beats * F64(beat_ticks)).round().to_int() else panic("a pace is always a small number")
}
