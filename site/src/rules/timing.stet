// How the wheel's timing is judged against the band's beat. Times are in milliseconds.
import ./rotation
import ./tape { Entry }

// A big drum is on the beat if it's at most this far from it.
pub const leeway = 90

// How long a beat lasts, from 150 to 60 beats a minute. A sixteenth note is a whole number of
// steps.
pub type BeatLength = Int where 400 <= it <= 1000 and it % 20 == 0

pub type Mark = on_beat | early | late | missed

pub type Heading = forward | backward

pub table Heading.sign(self) -> Int {
  :forward  => 1
  :backward => -1
}

pub fn mark_for(lateness: Int) -> Mark {
  claim (result == :on_beat) == (-leeway <= lateness <= leeway)
  claim (result == :early) == (lateness < -leeway)
  claim (result == :late) == (lateness > leeway)

  if lateness.abs() <= leeway { :on_beat } else if lateness < 0 { :early } else { :late }
}

// Each beat answers for the half beat on either side of it, so each big hit belongs to one beat.
fn belongs_to(entry: Entry, beat_at: Int, beat: BeatLength) -> Bool {
  claim result
    == (entry.event is :crossing(slot)
      and slot % 4 == 0
      and -beat <= 2 * (entry.at - beat_at) < beat)

  :crossing(slot) = entry.event else return false
  rotation.is_big(slot) and -beat <= 2 * (entry.at - beat_at) < beat
}

// Judges the band's beat at `beat_at`. It needs just one big hit, so that a flurry of them can't
// pass for keeping time.
pub fn judge_beat(entries: [Entry], beat_at: Int, beat: BeatLength) -> Mark {
  spec candidates = entries.filter(entry => belongs_to(entry, beat_at, beat))
  claim result == if candidates.size == 1 { mark_for(candidates[0].at - beat_at) } else { :missed }

  // Nobody gets the credit for a beat on which no drum sounded.
  claim if result == :on_beat {
    any entry in entries {
      entry.is_crossing() and beat_at - leeway <= entry.at <= beat_at + leeway
    }
  }

  [hit] = entries.filter(entry => belongs_to(entry, beat_at, beat)) else return :missed
  mark_for(hit.at - beat_at)
}

// How far the wheel is behind the nearest beat, if it rolls on from here at the band's tempo. It's
// negative if the wheel is ahead.
pub fn lateness(turn: Int, heading: Heading, now: Int, beat: BeatLength) -> Int {
  claim -beat <= 2 * result <= beat

  // With a big drum at the top, it's just the time since a beat, as it would be for that drum's
  // hit.
  claim if turn % rotation.beat_ticks == 0 { (now - result) % beat == 0 }

  // Anywhere else, the wheel is as far past a big drum as the band was past a beat that long ago.
  spec ticks_past_drum = (if heading == :forward { turn } else { -turn }).floor_mod(20_000)
  claim (now - result).floor_mod(beat) == ticks_past_drum * beat / 20_000

  wheel_time = (turn * heading.sign()).floor_mod(rotation.beat_ticks) * beat / rotation.beat_ticks
  (now - wheel_time + beat / 2).floor_mod(beat) - beat / 2
}

// Whether the wheel, if it rolls forward at the band's tempo, has place 1 on the bar's first beat.
pub fn is_on_the_one(turn: Int, now: Int, beat: BeatLength) -> Bool {
  // The wheel is as far past place 1 as the band is past a bar line, give or take 90 ms.
  spec past_place_one = turn.floor_mod(80_000) * beat / 20_000
  spec behind = (now - past_place_one).floor_mod(4 * beat)
  claim result == (behind <= 90 or behind >= 4 * beat - 90)

  bar = 4 * beat
  wheel_time = turn.floor_mod(rotation.lap_ticks) * beat / rotation.beat_ticks
  ((now - wheel_time + bar / 2).floor_mod(bar) - bar / 2).abs() <= leeway
}
