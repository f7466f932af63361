// How things stood at one moment of a show. The page draws only these, so a playback looks just as
// the show did.
import ./band { Lineup }
import ./cage { Cage }
import ./rehearsal { Rehearsal }
import ./rim { Rim }
import ./rims { Rims }
import ./show { Show }
import ./sounds { Drum }
import ./tape { Entry, step_ms }
import ./timing
import ./track { Point }
import ./wheel { Slot, slot_count }

// A hit is forgotten after this long, by when its drum has stopped glowing.
pub const afterglow_ms = 700

pub data RecentHit { slot: Slot, drum: Drum, age: F64 }

// `beats` is the time in the band's beats, and `hits` has the latest last.
pub data Snapshot {
  time: F64,
  beats: F64,
  cage: Cage,
  hub: Point,
  turn: Int,
  lateness: Int,
  is_on_the_one: Bool,
  lineup: Lineup,
  rim: Rim,
  hits: List<RecentHit>,
}

pub fn Snapshot.new(show: Show, rims: Rims, time: F64) -> Snapshot {
  now = time.to_int_clamped(0, show.now())
  (step, next) = (now / step_ms, min(now + step_ms, show.now()) / step_ms)

  // A frame falls between two steps, and the motion would judder if it were rounded to one.
  into = now % step_ms
  cage = show.past_cages[step]
  distance = between(cage.distance, show.past_cages[next].distance, into)
  turn = between(show.tape.turns[step], show.tape.turns[next], into)

  Snapshot {
    time,
    beats: time / F64(show.tune.beat),
    cage,
    hub: show.track.at(distance),
    turn,
    lateness: timing.lateness(turn, cage.heading(), now, show.tune.beat),
    is_on_the_one: timing.is_on_the_one(turn, now, show.tune.beat),
    lineup: show.lineups[now / show.tune.bar()],

    // The picture trails the show by up to a step, and a change has to be seen while it's paused.
    rim: rims.at(next * step_ms + 1),
    hits: hits_before(show.tape.entries, rims, now),
  }
}

// A wheel that's off the stage, in the workshop.
pub fn Snapshot.on_the_spot(rehearsal: Rehearsal, rim: Rim, recent: [Entry]) -> Snapshot {
  Snapshot {
    time: F64(rehearsal.now),
    beats: F64(rehearsal.now) / F64(rehearsal.beat),
    cage: Cage { distance: 0 },
    hub: Point {},
    turn: rehearsal.turn(),
    lateness: 0,
    is_on_the_one: false,
    lineup: 1,
    rim,
    hits: hits_before(recent, Rims(rim), rehearsal.now),
  }
}

fn between(from: Int, to: Int, into: Int) -> Int { from + (to - from) * into / step_ms }

fn hits_before(entries: [Entry], rims: Rims, now: Int) -> List<RecentHit> {
  first = entries.partition_point(entry => entry.at <= now - afterglow_ms)
  end = entries.partition_point(entry => entry.at <= now)
  entries[first..end].filter_map(entry => {
    :crossing(slot) = entry.event else return none
    RecentHit { slot, drum: try rims.at(entry.at).drum_in(slot), age: F64(now - entry.at) }
  })
}

// Where a place is, in laps clockwise from the top.
pub fn Snapshot.place_of(self, slot: Slot) -> F64 {
  F64(@turn) / F64(wheel.lap_ticks) - F64(slot) / F64(slot_count)
}

// This is 1 as a drum sounds, and fades to 0.
pub fn Snapshot.glow_of(self, slot: Slot) -> F64 {
  hit = @hits.last_where(it => it.slot == slot) else return 0.0
  (-hit.age / 160.0).exp()
}

// This is 1 on each of the band's beats, and fades before the next.
pub fn Snapshot.pulse(self) -> F64 { (-4.0 * @beats.floor_mod(1.0)).exp() }

// How excited the stadium is, from 0 with only the bassist to 1 with the whole band.
pub fn Snapshot.fever(self) -> F64 { F64(@lineup - 1) / F64(band.full_size - 1) }
