import math { pi }
import ./review { Review }
import ./rim { standard }
import ./roadie
import ./sounds

fn driven(course: Course, until: Int = 999_000) -> Show {
  var show = Show(course)
  roadie.drive_to(edit show, until)
  show
}

fn slots_hit(show: Show) -> List<Int> {
  show.tape.entries.filter_map(entry => if entry.event is :crossing(slot) {
    Int(slot)
  } else {
    none
  })
}

fn closing_instruments(show: Show) -> List<sounds.Instrument> {
  closing = show.tape.entries.filter(entry => entry.at >= show.now() - 3_000)
  Set.of(closing.filter_map(entry => if entry.event is :note(note) {
    note.instrument
  } else {
    none
  })).keys()
}

fn drive_to_takeoff(edit show: Show) {
  while show.cage.flight is none { show.step(roadie.choose_push(show)) }
}

fn fly(edit show: Show, push: Push) {
  while show.cage.flight is not none { show.step(push) }
}

// Rocks the nearest big drum over the top once a beat. The swing grows by `creep` ticks a beat.
fn rock(edit show: Show, beats: Int, creep: F64) {
  (start, top) = (show.now(), (show.tape.turn() + 10_000).floor_div(20_000) * 20_000)
  while show.now() < start + beats * show.tune.beat {
    angle = pi * F64(show.now()) / F64(show.tune.beat)
    swing = (600.0 + creep * F64(show.now() - start) / F64(show.tune.beat)) / 20_000.0
    too_far = F64(show.tape.turn() - top) / 20_000.0 - swing * angle.sin()
    too_fast = show.cage.pace - swing * pi * angle.cos()
    force = -swing * pi * pi * angle.sin() - 18.0 * too_far - 6.0 * too_fast
    show.step(if force > 0.68 * show.cage.lean { :forward } else { :back })
  }
}

test "each course can be finished without missing a beat, and with the whole band" {
  show = driven(each(Course.all))
  expect show.is_over() and show.ending?.is_finished == some(true)
  expect show.band.marks.size > 100 and show.band.marks.all(mark => mark == :on_beat)
  expect show.lineups[..9] == [1, 1, 1, 1, 2, 3, 4, 5, 6]
  expect show.landings.size >= 2 and show.landings.all(it => it.is_clean() and it.extra_hits > 9)
  expect show.past_cages.size == show.tape.turns.size
  prepared = Set.of(show.tune.repertoire())
  expect standard.play(show.tape.entries).all(cue => prepared.has(cue.sound))
}

test "neither coasting nor racing keeps the band" {
  var show = Show(each(Course.all))
  top_pace = each(0.6, 9.0)
  while not show.is_over() {
    show.step(if show.cage.pace < top_pace { :forward } else { :upright })
  }

  expect show.band.marks.count(mark => mark == :on_beat) * 100 < show.band.marks.size * 85
  expect show.lineups.last() != some(6)
}

test "leaning forward plays the pattern, and leaning back plays it in reverse" {
  var forward = Show(:soundcheck), backward = Show(:soundcheck)
  forward.advance_to(3_500, :forward)
  backward.advance_to(3_500, :back)
  expect slots_hit(forward)[..20] == List.filled_by(20, i => i % 16)
  expect slots_hit(backward)[..20] == List.filled_by(20, i => 15 - i % 16)
}

test "a kept beat earns ten points for each member" {
  // By 12.3 s, beats 8 to 15 were played with one member, 16 to 19 with two, and 20 with three.
  expect driven(:soundcheck, until: 12_300).points == 8 * 10 + 4 * 20 + 30
}

test "the band leaves one by one when the drummer loses the beat, and then isn't heard" {
  var show = driven(:soundcheck, until: 12_000)
  expect show.band.lineup == 3
  while show.now() < 24_000 {
    show.step(if show.cage.pace > 0.0 { :back } else { :upright })
  }

  expect show.lineups[5..9] == [3, 3, 2, 1]
  late_notes = show.tape.entries.filter_map(entry => {
    if entry.at >= 19_200 and entry.event is :note(note) { note.instrument } else { none }
  })

  expect Set.of(late_notes) == Set.of([sounds.Instrument.bass, sounds.Instrument.click])
}

test "the last chord is played by just those who are on stage, and then the band is silent" {
  var racer = Show(:soundcheck), idler = Show(:soundcheck)
  racer.advance_to(999_000, :forward)
  idler.advance_to(999_000, :upright)
  expect closing_instruments(racer) == [:bass, :cheer]
  expect closing_instruments(idler) == [:bass, :groan]
  expect closing_instruments(driven(:soundcheck))
    == [:bass, :guitar, :organ, :horns, :choir, :keytar, :cheer]
}

test "a flight with no spin lands on the beat, but is no fill" {
  var show = Show(:soundcheck)
  drive_to_takeoff(edit show)
  fly(edit show, :upright)
  expect show.landings.map(it => (it.mark, it.extra_hits, it.points)) == [(:on_beat, 0, 0)]
}

test "the beats in the air wait for the landing, and stand or fall with it" {
  var outcomes = Set<Bool>()
  for let_go in 0..12 {
    var show = Show(:soundcheck)
    drive_to_takeoff(edit show)
    (marks_before, points_before) = (show.band.marks.size, show.points)
    show.advance_to(show.now() + 3_000 + 50 * let_go, :forward)
    expect show.band.marks.size == marks_before and show.points == points_before

    fly(edit show, :upright)
    landing = show.landings[0]
    outcomes.add(landing.is_clean())
    expect landing.is_clean() == (show.lateness().abs() <= 90) and landing.extra_hits > 15
    expect show.band.marks[marks_before..] == List.filled(6, landing.mark)
    earned = if landing.is_clean() { 60 * (landing.extra_hits + 6) } else { 0 }
    expect show.points == points_before + earned
    expect (show.cage.pace < 0.5) == not landing.is_clean()
    crowd = Note { instrument: if landing.is_clean() { :cheer } else { :groan } }
    expect show.tape.entries.has(Entry { at: landing.at, event: :note(crowd) })

    // The beat that it lands in was partly spent in the air too.
    while show.band.marks.size < marks_before + 7 { show.step(:upright) }
    expect show.band.marks.last() == landing.mark
  }

  expect outcomes.size == 2
}

test "a jump that's taken backward lands on the beat only if its next big drum would be" {
  var at_takeoff = driven(:soundcheck, until: 30_000), marks = Set<Mark>()
  while at_takeoff.cage.flight is none { at_takeoff.step(:back) }
  for let_go in 0..12 {
    var show = copy at_takeoff
    show.advance_to(show.now() + 3_000 + 50 * let_go, :back)
    fly(edit show, :upright)

    // Going back at the band's tempo, the wheel unwinds 20,000 ticks in 600 ms.
    next_hit = show.now() + (show.tape.turn().floor_mod(20_000) * 600).ceil_div(20_000)
    expected: Mark = match next_hit % 600 {
      91..=299 => :late
      300..=509 => :early
      else => :on_beat
    }

    expect show.landings[1].mark == expected and show.band.marks.ends_with(List.filled(5, expected))
    marks.add(expected)
  }

  expect marks.size == 3
}

test "a wheel that rolls backward settles onto the beat too" {
  var show = driven(:soundcheck, until: 12_000)
  while show.cage.pace > -0.6 { show.step(:back) }
  show.advance_to(26_000, :upright)
  expect show.cage.pace < 0.0 and show.band.kept_lately() == 8 and show.lateness().abs() < 10
}

test "ground that has been covered earns nothing more" {
  var show = driven(:soundcheck, until: 12_000)
  while show.cage.pace > -0.6 { show.step(:back) }
  (marks_before, points_before) = (show.band.marks.size, show.points)
  show.advance_to(22_000, :upright)
  expect show.band.marks[marks_before..].has(:on_beat) and show.points == points_before
}

test "rocking a drum over the top keeps the beat, but doesn't earn points" {
  var show = Show(:soundcheck)
  rock(edit show, 100, 3.0)
  expect show.band.kept_lately() == 8 and show.points == 0
}

test "with no beats left to count, a show is 0% on the beat" {
  var show = Show(:soundcheck)
  rock(edit show, 20, 3.0)
  expect show.band.marks == List.filled(12, Mark.on_beat) and Review(show).percent_on_time == 0
}

test "rocking on the spot brings in the whole band, but no second star" {
  var show = Show(:soundcheck)
  rock(edit show, 200_000 / show.tune.beat, 2.0)
  expect show.band.lineup == 6
  show.advance_to(999_000, :forward)
  expect Review(show).stars == 1 and Review(show).percent_on_time < 25
}

test "however the wheel dawdles, a beat's length of stage pays for just one beat" (
  course: Course,
  lead: u8,
  creep: u8,
) {
  var show = driven(course, until: 30 * Int(lead))
  (points_before, reached_before) = (show.points, show.cage.distance)
  rock(edit show, 40, F64(creep) / 25.0)

  // One beat may have been waiting for its mark as the rocking began.
  reached = show.past_cages.map(cage => cage.distance).max() else 0
  beats_covered = (reached - reached_before).ceil_div(20_000) + 1
  expect show.points - points_before <= beats_covered * 10 * (show.lineups.max() else 1)
}

test "keeping time on covered ground never raises the share of beats" (
  course: Course,
  lead: u8,
  is_rocking: Bool,
) {
  var show = driven(course, until: 6_000 + 20 * Int(lead))
  while show.cage.pace > -0.6 { show.step(:back) }
  show.advance_to(show.now() + show.tune.beat, :upright)
  reached = show.past_cages.map(cage => cage.distance).max() else 0
  for _ in 0..12 {
    before = Review(show).percent_on_time
    if is_rocking {
      rock(edit show, 1, 0.0)
    } else {
      show.advance_to(show.now() + show.tune.beat, :upright)
    }

    // On a hill, a wheel that tries to rock can run on to new ground.
    if show.cage.distance >= reached { break }
    expect Review(show).percent_on_time <= before
  }
}

test "a jump pays for only its first fill" {
  var show = driven(:soundcheck, until: 30_000)
  while show.landings.size < 2 {
    show.step(if show.cage.pace > -1.0 { :back } else { :upright })
  }

  while show.landings.size < 3 { show.step(roadie.choose_push(show)) }
  expect show.landings[0].points > 0
  expect show.landings[2].is_fill() and show.landings[2].points == 0
}

test "a show that goes nowhere ends at the curfew" {
  var show = Show(:soundcheck)
  show.advance_to(999_000, :upright)
  expect show.now() == 243_000 and show.ending?.is_finished == some(false)
  expect show.tape.crossings().is_empty() and show.points == 0 and show.band.lineup == 1
}

test "a wheel that's still creeping after the curfew gets to sound its last drum" {
  var show = Show(:overpass)
  show.advance_to(218_800, :upright)
  show.advance_to(999_000, :forward)
  last_hit = show.tape.crossings().last() else panic("the wheel has rolled")
  expect show.is_over() and show.now() - last_hit.at == 400
}

test "wherever the curfew finds the wheel, the show is soon over" (course: Course, idle: u16) {
  set_time_limit(120s)
  var show = Show(course)
  show.advance_to(205_000 + Int(idle) % 35_000, :upright)
  show.advance_to(251_000, :forward)
  expect show.is_over()
}

test "after the finish, leaning makes no difference" {
  var calm = Show(:soundcheck)
  while calm.ending is none { calm.step(:forward) }
  var restless = copy calm
  calm.advance_to(999_000, :upright)
  restless.advance_to(999_000, :back)
  expect restless.tape == calm.tape and restless.points == calm.points
}

test "the click is higher at each bar line" {
  pitches = driven(:soundcheck, until: 4_800).tape.entries.filter_map(entry => {
    if entry.event is :note(note) and note.instrument == :click { note.pitch } else { none }
  })

  expect pitches == [91, 86, 86, 86, 91, 86, 86, 86, 91]
}

test "frames of any length make the same show" (frames: List<u8>, push: Push) {
  var choppy = Show(:encore), smooth = Show(:encore), time = 0
  for frame in frames {
    time += frame
    choppy.advance_to(time, push)
  }

  smooth.advance_to(time, push)
  expect choppy.tape == smooth.tape
}

test "however it's played, no drum is skipped or doubled" (
  course: Course,
  leans: List<(Push, u8)>,
) {
  var show = Show(course)
  for (push, length) in leans { show.advance_to(show.now() + 10 * Int(length), push) }

  // `next` is the place that's due if the wheel goes forward. The one before it is due going back.
  var next = 0
  for hit in show.tape.crossings() {
    step = hit.at / step_ms
    is_forward = show.tape.turns[step] > show.tape.turns[step - 1]
    if not is_forward { next = (next + 15) % 16 }
    expect hit.event == :crossing(next)
    if is_forward { next = (next + 1) % 16 }
  }
}

// The sums were taken when the wheel had just these eight drums.
test "on Standard, the roadie plays the same drums at the same times as ever" {
  (course, count, sum) = each(
    (Course.soundcheck, 275, 512_266_866),
    (:overpass, 315, 752_119_640),
    (:encore, 385, 860_873),
  )

  var hits = 0, checksum = 0
  for cue in standard.play(driven(course).tape.entries) {
    :drum(drum) = cue.sound else continue
    (hits, checksum) = (hits + 1, (31 * checksum + 8 * cue.at + Int(drum)) % 1_000_000_007)
  }

  expect (hits, checksum) == (count, sum)
}
