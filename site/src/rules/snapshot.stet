// How things stood at one moment of a show. The page draws only these, so a playback looks just as
// the show did.
import ./band { Lineup }
import ./cage { Cage }
import ./pose { Pose, recent_hits }
import ./rims { Rims }
import ./show { Show }
import ./tape { step_ms }
import ./timing
import ./track { Point }

pub data Snapshot {
  time: F64,
  cage: Cage,
  hub: Point,
  lateness: Int,
  is_on_the_one: Bool,
  lineup: Lineup,
  pose: Pose,
}

pub fn Snapshot.new(show: Show, rims: Rims, time: F64) -> Snapshot {
  now = time.to_int_clamped(0, show.now())
  (step, next) = (now / step_ms, min(now + step_ms, show.now()) / step_ms)

  // A frame falls between two steps, and the motion would judder if it were rounded to one.
  into = now % step_ms
  cage = show.past_cages[step]
  distance = between(cage.distance, show.past_cages[next].distance, into)
  turn = between(show.tape.turns[step], show.tape.turns[next], into)

  Snapshot {
    time,
    cage,
    hub: show.track.at(distance),
    lateness: timing.lateness(turn, cage.heading(), now, show.tune.beat),
    is_on_the_one: timing.is_on_the_one(turn, now, show.tune.beat),
    lineup: show.lineups[now / show.tune.bar()],
    pose: Pose {
      // The picture trails the show by up to a step, and a change has to be seen while it's paused.
      rim: rims.at(next * step_ms + 1),
      turn,
      hits: recent_hits(show.tape.entries, rims, now),
      beats: time / F64(show.tune.beat),
      lean: cage.lean,
    },
  }
}

fn between(from: Int, to: Int, into: Int) -> Int { from + (to - from) * into / step_ms }

// The whole stadium throbs with the drummer, on the band's beats.
pub fn Snapshot.pulse(self) -> F64 { @pose.pulse() }

// How excited the stadium is, from 0 with only the bassist to 1 with the whole band.
pub fn Snapshot.fever(self) -> F64 { F64(@lineup - 1) / F64(band.full_size - 1) }
