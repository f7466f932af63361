// What a jump earns. The hits in the air count for nothing until the wheel lands on the beat.
import ./band { Lineup }
import ./timing { BeatLength, Mark }

pub const points_a_beat = 10

// `extra_hits` is how many more drums sounded in the air than steady time would have played.
pub data Landing { took_off: Int, at: Int, mark: Mark, extra_hits: Size, points: Int }

pub fn Landing.is_clean(self) -> Bool { @mark == :on_beat }

pub fn Landing.is_fill(self) -> Bool { @is_clean() and @extra_hits > 0 }

pub fn extra_hits(hits: Size, air_time: Size, beat: BeatLength) -> Size {
  claim result <= hits

  // Steady time can fit in one more hit or one fewer, by where the drums were at takeoff.
  max(0, hits - (2 * air_time).ceil_div(beat) - 1)
}

// Each extra hit is worth as much as a beat that's kept.
pub fn fill_points(mark: Mark, extra: Size, lineup: Lineup) -> Int {
  claim result == if mark == :on_beat { extra * 10 * lineup } else { 0 }

  extra * beat_points(mark, lineup)
}

pub fn beat_points(mark: Mark, lineup: Lineup) -> Int {
  if mark == :on_beat { points_a_beat * lineup } else { 0 }
}
