// A referee works out what a whole show should have come to, from README.md's rules and the record
// of where the wheel went. It shares none of the show's judging or scoring.
import random
import ./cage { Push }
import ./courses { Course }
import ./review { Review }
import ./rim { standard }
import ./rims { Rims }
import ./roadie
import ./show { Show }
import ./snapshot { Snapshot }
import ./tape { Entry }

// This player keeps time for a while, and then fools about.
fn erratic_show(course: Course, seed: Int) -> Show {
  var show = Show(course), rng = random.new(seed)
  while not show.is_over() {
    roadie.drive_to(edit show, show.now() + rng.below(16_000))
    show.advance_to(show.now() + rng.below(5_000), Push.all[rng.below(3)])
  }

  show
}

data Flight { took_off: Int, landed: Int, is_clean: Bool }

data Referee {
  flights: List<Flight> = [],
  kept: List<Bool> = [],
  kept_for_stars: List<Bool> = [],
  members: Int = 1,
  members_by_bar: List<Int> = [1],
  points: Int = 0,
  ended_at: Int = 0,
}

fn Referee.new(show: Show) -> Referee {
  (beat, hits) = (show.tune.beat, show.tape.crossings())
  var referee = Referee {}, furthest = 0, took_off = 0, is_retracing: List<Bool> = [false]
  for step in 1..show.past_cages.size {
    (now, before, cage) = (5 * step, show.past_cages[step - 1], show.past_cages[step])
    furthest = max(furthest, cage.distance)
    is_retracing.push(cage.distance < furthest)
    if before.flight is none { took_off = now }
    if cage.flight is not none { continue }

    pay = 10 * referee.members
    if before.flight is not none {
      way = if cage.distance > before.distance { 1 } else { -1 }
      behind = (now - (way * show.tape.turns[step] * beat).floor_div(20_000)).floor_mod(beat)
      is_clean = behind <= 90 or behind >= beat - 90
      referee.flights.push(Flight { took_off, landed: now, is_clean })

      steady_hits = (now - took_off).ceil_div(beat / 2) + 1
      on_standard = standard.play(hits).count(hit => took_off < hit.at <= now)
      extra_hits = on_standard - steady_hits
      is_new_ground = not is_retracing[took_off / 5..].has(true)
      if is_clean and is_new_ground and extra_hits > 0 { referee.points += pay * extra_hits }
    }

    for number in 8 + referee.kept.size..=(now - beat / 2) / beat {
      is_kept = referee.is_kept(hits, number * beat, beat / 2)
      referee.kept.push(is_kept)
      is_new_ground = not is_retracing[(number * beat - beat / 2) / 5..].has(true)
      if is_kept and is_new_ground { referee.points += pay }
      if is_new_ground or not is_kept { referee.kept_for_stars.push(is_kept) }
    }

    if now % (4 * beat) == 0 { referee.review_band(now / (4 * beat)) }
    referee.ended_at = now
    if cage.distance >= show.track.finish() or now >= 240_000 { break }
  }

  referee
}

fn Referee.is_kept(self, hits: [Entry], at: Int, half_beat: Int) -> Bool {
  flight = @flights.last_where(it => it.took_off - half_beat <= at <= it.landed + half_beat)
  big_hits = hits.filter(hit => {
    hit.event is :crossing(0 | 4 | 8 | 12) and at - half_beat <= hit.at < at + half_beat
  })

  flight?.is_clean else (big_hits.size == 1 and (big_hits[0].at - at).abs() <= 90)
}

fn Referee.review_band(edit self, bar: Int) {
  @members_by_bar.grow_by(bar - @members_by_bar.size, @members)
  recent = @kept[max(0, @kept.size - 8)..].count(is_kept => is_kept)
  if recent >= 7 and @members < 6 { @members += 1 }
  if recent <= 4 and @members > 1 { @members -= 1 }
  @members_by_bar.push(@members)
}

fn Referee.percent(self) -> Int {
  if @kept_for_stars.is_empty() { return 0 }
  100 * @kept_for_stars.count(is_kept => is_kept) / @kept_for_stars.size
}

fn Referee.members_in(self, bar: Int) -> Int { @members_by_bar.get(bar) else @members }

// Those on stage play their parts up to the bar line after the ending, and then the last chord.
fn Referee.band_entries(self, show: Show) -> List<Entry> {
  var entries = List<Entry>()
  last = 16 * @ended_at.ceil_div(4 * show.tune.beat)
  for sixteenth in 0..=last {
    members = @members_in(sixteenth / 16)
    notes = if sixteenth < last {
      show.tune.notes_at(sixteenth, members)
    } else {
      show.tune.last_chord(members)
    }

    for note in notes {
      entries.push(Entry { at: sixteenth * show.tune.beat / 4, event: :note(note) })
    }
  }

  entries
}

fn is_from_band(entry: Entry) -> Bool {
  entry.event is :note(note) and note.instrument is not :click | :cheer | :groan
}

test "a referee agrees with a whole show's beats, band, notes and points" (
  course: Course,
  seed: u16,
) {
  set_time_limit(120s)
  show = erratic_show(course, seed)
  referee = Referee(show)
  expect show.landings.map(it => Flight {
    took_off: it.took_off,
    landed: it.at,
    is_clean: it.is_clean(),
  }) == referee.flights

  expect show.band.marks.map(mark => mark == :on_beat) == referee.kept
  expect show.points == referee.points
  expect show.tape.entries.filter(is_from_band) == referee.band_entries(show)
  expect Review(show).percent_on_time == referee.percent()

  // The playback draws the same band, from the first moment of each bar to its last.
  bar_length = 4 * show.tune.beat
  for bar in 0..show.now() / bar_length {
    for time in [bar * bar_length, (bar + 1) * bar_length - 1] {
      expect Snapshot(show, Rims(standard), F64(time)).lineup == referee.members_in(bar)
    }
  }
}
