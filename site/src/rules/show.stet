// One run of a course, from the first click to the last chord. It isn't told which drums the wheel
// holds, so the same leans make the same show on every wheel.
import ./band { Band, Lineup, is_off_stage }
import ./cage { Cage, Push }
import ./courses { Course }
import ./fill { Landing }
import ./rotation { peg_ticks }
import ./sounds { Note }
import ./tape { Entry, Tape, step_ms }
import ./timing { BeatLength, Mark }
import ./track { Track }
import ./tune { Tune, click }

// The first two bars aren't judged, to leave time to get rolling.
pub const intro_beats = 8

// A show that hasn't reached the finish by now is ended anyway.
pub const curfew_ms = 240_000

const applause_ms = 3_000

// After a curfew the wheel may still be creeping or flying, and sound a drum as the applause ends.
const ring_out_ms = 400

// Once this is set, nothing more is judged, and the band ends on the next bar line.
pub data Ending { last_chord_at: Int, is_finished: Bool }

pub type Show {
  pub readonly course: Course,
  pub readonly track: Track,
  pub readonly tune: Tune,
  pub readonly tape: Tape,
  pub readonly cage: Cage,
  pub readonly band: Band,
  pub readonly points: Int = 0,
  pub readonly ending: Ending? = none,

  // These let a playback draw any moment: the cage at each step, and the band in each bar.
  pub readonly past_cages: List<Cage>,
  pub readonly lineups: List<Lineup> = [1],
  pub readonly landings: List<Landing> = [],

  // Only new ground earns points and stars, so that there's nothing to gain by rolling to and fro.
  // `paid_beats` has the number of each mark that earned points. `retraced_at` is when the wheel
  // was last short of the furthest that it had been.
  pub readonly paid_beats: List<Int> = [],
  furthest: Int,
  retraced_at: Int = 0,
  took_off: Int = 0,
}
  // Each mark is the one that its beat deserves, by the tape and the landings.
  claim every i, mark in @band.marks {
    mark == mark_deserved(@tape.entries, @landings, (8 + i) * @tune.beat, @tune.beat)
  }
  // No beat is judged while a drum or a landing could still change its mark.
  claim every i in 0..@band.marks.size { deadline(i, @tune.beat) <= @tape.now() }
  claim if @cage.flight is not none {
    every i in 0..@band.marks.size { deadline(i, @tune.beat) < @took_off }
  }
  // A fill earns nothing unless it lands on the beat.
  claim every landing in @landings { landing.mark == :on_beat or landing.points == 0 }
  // A beat is paid at most once, and only if it was kept with all of it on new ground.
  claim every i in 1..@paid_beats.size { @paid_beats[i - 1] < @paid_beats[i] }
  claim every index in @paid_beats {
    @band.marks.get(index) == some(:on_beat)
      and is_new_ground(
        @past_cages,
        deadline(index, @tune.beat) - @tune.beat,
        deadline(index, @tune.beat),
      )
  }
  // The wheel has never been beyond `furthest`, and hasn't been short of it since `retraced_at`.
  claim @past_cages.size == @tape.turns.size
  claim every cage in @past_cages { cage.distance <= @furthest }
  claim is_new_ground(@past_cages, @retraced_at + 1, @tape.now())

// Whether the wheel was as far on as it had ever been, at each step from one time to another.
spec fn is_new_ground(cages: [Cage], from: Int, to: Int) -> Bool {
  every step in 0..cages.size {
    every earlier in 0..step {
      if from <= step * step_ms <= to { cages[earlier].distance <= cages[step].distance }
    }
  }
}

// When the time is up for the beat that mark number `index` is for.
spec fn deadline(index: Int, beat: BeatLength) -> Int { (8 + index) * beat + beat / 2 }

// A flight that comes within half a beat decides a beat. If there's none, its one big drum does.
spec fn mark_deserved(
  entries: [Entry],
  landings: [Landing],
  beat_at: Int,
  beat: BeatLength,
) -> Mark {
  (from, to) = (beat_at - beat / 2, beat_at + beat / 2)
  flights = landings.filter(landing => landing.took_off <= to and landing.at >= from)
  if flights.last() is some(landing) { return landing.mark }

  hits = big_hits(entries, from, to)
  if hits.size != 1 { return :missed }
  if hits[0].at < beat_at - 90 {
    :early
  } else if hits[0].at > beat_at + 90 {
    :late
  } else {
    :on_beat
  }
}

spec fn big_hits(entries: [Entry], from: Int, to: Int) -> [Entry] {
  entries.filter(
    entry => entry.event is :crossing(slot) and slot % 4 == 0 and from <= entry.at < to
  )
}

// What sounds after a beat's time is up can't change its mark.
proof fn later_entries_are_ignored(before: [Entry], after: [Entry], now: Int) {
  require after.starts_with(before) and after[before.size..].all(entry => entry.at >= now)
  claim every from: Int {
    every to in 0..=now { big_hits(after, from, to) == big_hits(before, from, to) }
  }
}

pub fn Show.new(course: Course) -> Show {
  track = course.track()
  cage = Cage { distance: track.start() }

  // The wheel starts with the last place just past the top, and the first still to come.
  tape = Tape(-peg_ticks)
  var show = Show {
    course,
    track,
    tune: course.tune(),
    tape,
    cage,
    band: Band(),
    past_cages: [cage],
    furthest: cage.distance,
  }

  show.play_band()
  show
}

pub fn Show.now(self) -> Int { @tape.now() }

pub fn Show.is_over(self) -> Bool {
  // The playback cuts off a show's sound, so by then all of it has had time to be heard. An empty
  // place is waited for too, so that a show ends at the same moment on every wheel.
  claim if result { @tape.entries.all(entry => entry.at + 400 <= @now()) }

  ending = @ending else return false
  last_sound_at = @tape.entries.last()?.at else 0
  @now() >= max(ending.last_chord_at + applause_ms, last_sound_at + ring_out_ms)
}

// How many milliseconds the wheel is behind the beat, or ahead of it if that's negative.
pub fn Show.lateness(self) -> Int {
  timing.lateness(@tape.turn(), @cage.heading(), @now(), @tune.beat)
}

// Takes every step that's due by `time`, with the drummer leaning one way throughout.
pub fn Show.advance_to(edit self, time: Int, push: Push) {
  while @now() + step_ms <= time and not @is_over() { @step(push) }
}

pub fn Show.step(edit self, push: Push) {
  // The tape only ever grows, so a playback has all that was heard along the way.
  claim @now() == old @now() + step_ms and @tape.entries.starts_with(old @tape.entries)
  claim identical(@past_cages, old @past_cages + [@cage])

  // The band changes at a bar line that finds the wheel on the ground, and only by recent timing.
  claim if @now() % @tune.bar() == 0 and @cage.flight is none and old @ending is none {
    @band.lineup == lineup_after(old @band.lineup, @band.kept_lately())
  } else {
    @band.lineup == old @band.lineup
  }

  // Nobody who is off stage is heard, and a playback is told who was on stage in each bar.
  claim every entry in @tape.entries[old @tape.entries.size..] {
    if entry.event is :note(note) { not is_off_stage(note.instrument, @band.lineup) }
  }

  claim if @now() % @tune.bar() == 0 {
    @lineups == old @lineups + [@band.lineup]
  } else {
    @lineups == old @lineups
  }

  // On the ground, no beat is left waiting for its mark. In the air or after the end, none gets
  // one.
  claim if @cage.flight is none and old @ending is none {
    @now() < deadline(@band.marks.size, @tune.beat)
  } else {
    @band.marks == old @band.marks
  }

  // Each flight is recorded as it lands, and is judged by the way that it was flying.
  claim @took_off
    == if old @cage.flight is none and @cage.flight is not none { @now() } else { old @took_off }
  claim if old @cage.flight is some(heading) and @cage.flight is none and old @ending is none {
    @landings.last() is some(landing)
      and @landings == old @landings + [landing]
      and (landing.took_off, landing.at) == (@took_off, @now())
      and landing.mark
        == timing.mark_for(timing.lateness(@tape.turn(), heading, @now(), @tune.beat))
  } else {
    @landings == old @landings
  }

  // The judging ends when a wheel on the ground is at the flag or past the curfew, and only then.
  claim if old @ending is none {
    is_at_flag = @cage.distance >= @track.finish()
    is_due = @cage.flight is none and (is_at_flag or @now() >= 240_000)
    @ending?.is_finished == if is_due { some(is_at_flag) } else { none }
  }

  // A result is final from the moment that the show ends.
  claim if old @ending is not none { @ending == old @ending and @points == old @points }

  // On the ground the wheel never slips, so its speed is its tempo.
  claim if old @cage.flight is none {
    @tape.turn() - old @tape.turn() == @cage.distance - old @cage.distance
  }

  @move_cage(if @ending is none { push } else { :upright })

  // The band waits for a landing before it judges a flight.
  if @ending is none and @cage.flight is none {
    @judge_beats()
    if @now() % @tune.bar() == 0 { @band.review() }
    @end_if_due()
  }

  if @now() % @tune.bar() == 0 { @lineups.push(@band.lineup) }
  @play_band()
}

spec fn lineup_after(lineup: Int, on_time: Int) -> Int {
  if on_time >= 7 { min(lineup + 1, 6) } else if on_time <= 4 { max(lineup - 1, 1) } else { lineup }
}

fn Show.move_cage(edit self, push: Push) {
  (beat, flight) = (F64(@tune.beat), @cage.flight)
  (behind, beats) = (F64(@lateness()) / beat, F64(step_ms) / beat)
  if @ending is some(ending) and @now() >= ending.last_chord_at { @cage.brake(beats) }
  @tape.roll(@cage.advance(@track, push, behind, beats))
  @past_cages.push(@cage)
  proof later_entries_are_ignored(old @tape.entries, @tape.entries, @tape.now())
  if @cage.distance < @furthest { @retraced_at = @tape.now() } else { @furthest = @cage.distance }

  if flight is none and @cage.flight is not none { @took_off = @tape.now() }
  if flight is not none and @cage.flight is none and @ending is none { @land() }
}

fn Show.land(edit self) {
  proved require every i in 0..@band.marks.size { deadline(i, @tune.beat) < @took_off }

  (took_off, at) = (@took_off, @now())
  mark = timing.mark_for(@lateness())
  hits = fill.hits_on_standard(@tape.entries, took_off)
  extra_hits = fill.extra_hits(hits, at - took_off, @tune.beat)
  points = if @retraced_at < took_off {
    fill.fill_points(mark, extra_hits, @band.lineup)
  } else {
    0
  }

  @landings.push(Landing { took_off, at, mark, extra_hits, points })
  @points += points
  @tape.add(Note { instrument: if mark == :on_beat { :cheer } else { :groan } })
  if mark != :on_beat {
    @cage.stumble()
    @past_cages[at / step_ms].stumble()
  }
}

// The time of the beat that the band's mark number `index` is for.
pub fn Show.time_of_mark(self, index: Int) -> Int { (intro_beats + index) * @tune.beat }

// Judges each beat whose time is up. After a flight, that's several at once.
fn Show.judge_beats(edit self) {
  proved require @cage.flight is none

  while @time_of_mark(@band.marks.size) + @tune.beat / 2 <= @now() {
    beat_at = @time_of_mark(@band.marks.size)
    mark = @mark_at(beat_at)
    if mark == :on_beat and @retraced_at < beat_at - @tune.beat / 2 {
      @points += fill.beat_points(mark, @band.lineup)
      @paid_beats.push(@band.marks.size)
    }

    @band.hear(mark)
  }
}

// A beat that was spent in the air, even in part, stands or falls with the landing.
fn Show.mark_at(self, beat_at: Int) -> Mark {
  claim result == mark_deserved(@tape.entries, @landings, beat_at, @tune.beat)

  flights = @landings.filter(landing => {
    landing.took_off <= beat_at + @tune.beat / 2 and landing.at >= beat_at - @tune.beat / 2
  })

  if flights.last() is some(landing) { return landing.mark }
  timing.judge_beat(@tape.entries, beat_at, @tune.beat)
}

fn Show.end_if_due(edit self) {
  is_finished = @cage.distance >= @track.finish()
  if is_finished or @now() >= curfew_ms {
    @ending = Ending { last_chord_at: @now().ceil_div(@tune.bar()) * @tune.bar(), is_finished }
  }
}

fn Show.play_band(edit self) {
  for note in @notes_due() { @tape.add(note) }
}

fn Show.notes_due(self) -> List<Note> {
  claim every note in result { not is_off_stage(note.instrument, @band.lineup) }

  (now, sixteenth) = (@now(), @tune.beat / 4)
  if @ending is some(ending) and now >= ending.last_chord_at {
    if now > ending.last_chord_at { return [] }
    crowd = Note { instrument: if ending.is_finished { :cheer } else { :groan } }
    return @tune.last_chord(@band.lineup) + [crowd]
  }

  if now % sixteenth != 0 { return [] }
  notes = @tune.notes_at(now / sixteenth, @band.lineup)
  if now % @tune.beat == 0 { notes + [click(now / @tune.beat)] } else { notes }
}
