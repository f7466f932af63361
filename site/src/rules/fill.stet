// What a jump earns. The hits in the air count for nothing until the wheel lands on the beat.
import ./band { Lineup }
import ./rim { standard }
import ./tape { Entry }
import ./timing { BeatLength, Mark }

pub const points_a_beat = 10

// `extra_hits` is how many more drums Standard would sound in the air than in steady time.
pub data Landing { took_off: Int, at: Int, mark: Mark, extra_hits: Size, points: Int }

pub fn Landing.is_clean(self) -> Bool { @mark == :on_beat }

pub fn Landing.is_fill(self) -> Bool { @is_clean() and @extra_hits > 0 }

// A fill is paid by Standard's drums, which are in every other place, whatever the wheel holds.
pub fn hits_on_standard(entries: [Entry], after: Int) -> Size {
  claim result == entries.count(entry => {
    entry.at > after and entry.event is :crossing(slot) and standard.places[slot] is not none
  })

  entries.count(entry => entry.event is :crossing(slot) and slot % 2 == 0 and entry.at > after)
}

pub fn extra_hits(hits: Size, air_time: Size, beat: BeatLength) -> Size {
  claim result <= hits

  // Steady time can fit in one more hit or one fewer, by where the drums were at takeoff.
  max(0, hits - (2 * air_time).ceil_div(beat) - 1)
}

// Each extra hit is worth as much as a beat that's kept.
pub fn fill_points(mark: Mark, extra: Size, lineup: Lineup) -> Int {
  claim result == if mark == :on_beat { extra * 10 * lineup } else { 0 }

  extra * beat_points(mark, lineup)
}

pub fn beat_points(mark: Mark, lineup: Lineup) -> Int {
  if mark == :on_beat { points_a_beat * lineup } else { 0 }
}
