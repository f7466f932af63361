// Who is playing. The band listens to the last few beats, and one member may join or leave at each
// bar line.
import ./sounds { Instrument }
import ./timing { Mark }

// They join in this order, and the last to join is the first to leave. The bassist leads the band
// and never leaves, so that there's always a beat to come back to.
pub table Member | label: Str | instrument: Instrument {
  bass           | "Bass"     | :bass
  guitar         | "Guitar"   | :guitar
  organ          | "Organ"    | :organ
  horns          | "Horns"    | :horns
  choir          | "Choir"    | :choir
  keytar         | "Keytar"   | :keytar
}

pub const full_size = 6
pub const beats_remembered = 8
pub const enough_to_join = 7
pub const too_few_to_stay = 4

pub type Lineup = Int where 1 <= it <= full_size

pub fn members_of(lineup: Lineup) -> List<Member> { Member.all[..lineup] }

// Whether an instrument belongs to a member who isn't playing. The click and the crowd never do.
pub spec fn is_off_stage(instrument: Instrument, lineup: Lineup) -> Bool {
  any member: Member { member.instrument == instrument and Int(member) >= lineup }
}

pub type Band { pub readonly lineup: Lineup, pub readonly marks: List<Mark> }

pub fn Band.new() -> Band { Band { lineup: 1, marks: [] } }

// The marks that the band still remembers, oldest first.
pub fn Band.recent(self) -> List<Mark> {
  claim result.size == min(@marks.size, beats_remembered) and @marks.ends_with(result)

  @marks[max(0, @marks.size - beats_remembered)..]
}

// How many of the recent beats were on time.
pub fn Band.kept_lately(self) -> Int { @recent().count(mark => mark == :on_beat) }

pub fn Band.hear(edit self, mark: Mark) {
  claim @marks == old @marks + [mark] and @lineup == old @lineup

  @marks.push(mark)
}

pub fn Band.review(edit self) {
  spec last_eight = old @marks[max(0, old @marks.size - 8)..]
  spec on_time = last_eight.count(mark => mark == :on_beat)
  claim (@lineup == old @lineup + 1) == (on_time >= 7 and old @lineup < 6)
  claim (@lineup == old @lineup - 1) == (on_time <= 4 and old @lineup > 1)
  claim -1 <= @lineup - old @lineup <= 1 and @marks == old @marks

  // Nobody walks out on a drummer who has kept the last eight beats, whatever went before.
  claim if last_eight.size == 8 and last_eight.all(mark => mark == :on_beat) {
    @lineup >= old @lineup
  }

  // Nobody joins a drummer who has kept none of them.
  claim if not last_eight.has(:on_beat) { @lineup <= old @lineup }

  if @kept_lately() >= enough_to_join {
    @lineup = min(@lineup + 1, full_size)
  } else if @kept_lately() <= too_few_to_stay {
    @lineup = max(@lineup - 1, 1)
  }
}
