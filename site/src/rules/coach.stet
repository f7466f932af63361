// What the page tells the player while the wheel rolls.
import ./band { Band, Member, beats_remembered, enough_to_join, too_few_to_stay }
import ./rotation { beat_ticks }
import ./show { Show, curfew_ms }
import ./snapshot { Snapshot }
import ./timing

// A spinning wheel needs about this long to settle back onto the beat.
const settling_ticks = 3 * beat_ticks

const news_ms = 2_000
const curfew_warning_ms = 30_000

pub table Advice | words: Str {
  get_rolling    | "Hold → to get rolling"
  ease_off       | "Too fast! Let go"
  in_the_pocket  | "In the pocket"
  on_the_one     | "On the one"
  in_reverse     | "In the pocket, in reverse"
  lean_forward   | "Lean forward →"
  lean_back      | "← Lean back"
  spin           | "Hold a lean to spin a fill"
  land           | "Let go, and land on the beat"
}

pub fn advice(show: Show, shot: Snapshot) -> Advice {
  cage = shot.cage
  if cage.flight is some(heading) {
    is_early = show.track.flight_left(cage.distance, heading.sign()) > settling_ticks
    return if is_early { :spin } else { :land }
  }

  if cage.pace.abs() < 0.5 { return :get_rolling }
  if cage.pace.abs() > 1.5 { return :ease_off }
  if timing.mark_for(shot.lateness) == :on_beat {
    if cage.pace < 0.0 { return :in_reverse }
    return if shot.is_on_the_one { :on_the_one } else { :in_the_pocket }
  }

  if drift(shot) < 0 { :lean_forward } else { :lean_back }
}

// How many milliseconds the wheel is to the right of where the beat wants it.
pub fn drift(shot: Snapshot) -> Int { -shot.lateness * shot.cage.heading().sign() }

// The drummer's beats a minute, which are negative in reverse.
pub fn tempo(show: Show, shot: Snapshot) -> Int {
  (shot.cage.pace * 60_000.0 / F64(show.tune.beat)).round().to_int_clamped()
}

pub data News { at: Int, words: Text, is_good: Bool }

// The latest landing or change in the band, if it's only just happened. A landing has first call.
pub fn news(show: Show, now: Int) -> News? {
  if show.landings.last_where(it => it.at <= now < it.at + news_ms) is some(landing) {
    words = match landing.mark {
      :on_beat if landing.points > 0 => "Fill! +{landing.points.with_commas()}"
      :on_beat => "Landed on the beat"
      :early => "Landed early"
      else => "Landed late"
    }

    return News { at: landing.at, words, is_good: landing.is_clean() }
  }

  bar = now / show.tune.bar()
  at = bar * show.tune.bar()
  (before, after) = (try show.lineups.get(bar - 1), try show.lineups.get(bar))
  if before == after or now >= at + news_ms { return none }
  who = Member.all[max(before, after) - 1].label
  News {
    at,
    words: if after > before { "{who} in!" } else { "{who} out" },
    is_good: after > before,
  }
}

// The seconds to the curfew, once it's near. A wheel that's in the air then is judged until it
// lands, and the count stays at 0.
pub fn seconds_to_curfew(show: Show, now: Size) -> Int? {
  claim (result is none) == (now < 210_000 or show.ending is not none)
  claim if result is some(seconds) {
    if now >= 240_000 { seconds == 0 } else { 0 <= now + 1_000 * seconds - 240_000 < 1_000 }
  }

  if show.ending is not none or now < curfew_ms - curfew_warning_ms { return none }
  max(0, curfew_ms - now).ceil_div(1_000)
}

// What the band will do if the recent beats stay as they are.
pub fn outlook(band: Band) -> Text {
  if band.lineup > 1 and band.kept_lately() <= too_few_to_stay {
    return "You're losing the {Member.all[band.lineup - 1].name}!"
  }

  next = Member.all.get(band.lineup) else return "The whole band is with you"
  "{enough_to_join} of {beats_remembered} brings in the {next.name}"
}
