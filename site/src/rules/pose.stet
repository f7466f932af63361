// How the wheel and its drummer look at one moment, on the stage or in the workshop.
import ./rehearsal { Rehearsal }
import ./rim { Rim }
import ./rims { Rims }
import ./rotation { Slot, slot_count }
import ./sounds { Drum }
import ./tape { Entry }

// A hit is forgotten after this long, by when its drum has stopped glowing.
pub const afterglow_ms = 700

pub data RecentHit { slot: Slot, drum: Drum, age: F64 }

// `hits` has the latest last. `beats` is the time in beats, and `lean` is from -1 to 1.
pub data Pose { rim: Rim, turn: Int, hits: List<RecentHit>, beats: F64, lean: F64 = 0.0 }

// A wheel that's turning on the spot, with its drummer upright.
pub fn Pose.on_the_spot(rehearsal: Rehearsal, rim: Rim, recent: [Entry]) -> Pose {
  Pose {
    rim,
    turn: rehearsal.turn(),
    hits: recent_hits(recent, Rims(rim), rehearsal.now),
    beats: F64(rehearsal.now) / F64(rehearsal.beat),
  }
}

pub fn recent_hits(entries: [Entry], rims: Rims, now: Int) -> List<RecentHit> {
  first = entries.partition_point(entry => entry.at <= now - afterglow_ms)
  end = entries.partition_point(entry => entry.at <= now)
  entries[first..end].filter_map(entry => {
    :crossing(slot) = entry.event else return none
    RecentHit { slot, drum: try rims.at(entry.at).drum_in(slot), age: F64(now - entry.at) }
  })
}

// Where a place is, in laps clockwise from the top.
pub fn Pose.place_of(self, slot: Slot) -> F64 {
  F64(@turn) / F64(rotation.lap_ticks) - F64(slot) / F64(slot_count)
}

// This is 1 as a drum sounds, and fades to 0.
pub fn Pose.glow_of(self, slot: Slot) -> F64 {
  hit = @hits.last_where(it => it.slot == slot) else return 0.0
  (-hit.age / 160.0).exp()
}

// This is 1 on each beat, and fades before the next.
pub fn Pose.pulse(self) -> F64 { (-4.0 * @beats.floor_mod(1.0)).exp() }
