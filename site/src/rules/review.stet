// How a show went.
import ./band { Lineup }
import ./show { Show }

pub type Stars = Int where 0 <= it <= 3

pub const two_star_percent = 85
pub const three_star_percent = 95

pub data Review {
  stars: Stars,
  percent_on_time: Int,
  biggest_band: Lineup,
  fills_landed: Int,
  jumps: Int,
}

pub fn Review.new(show: Show) -> Review {
  spec kept = show.paid_beats.size
  spec judged = max(1, kept + show.band.marks.count(mark => mark != :on_beat))
  spec is_finished = show.ending?.is_finished == some(true)
  claim (result.stars >= 1) == is_finished
  claim (result.stars >= 2) == (is_finished and 100 * kept >= 85 * judged)
  claim (result.stars == 3) == (is_finished and 100 * kept >= 95 * judged)
  claim result.percent_on_time == 100 * kept / judged

  // A beat that was kept on old ground counts neither way.
  (paid, lost) = (show.paid_beats.size, show.band.marks.count(mark => mark != :on_beat))
  percent_on_time = 100 * paid / max(1, paid + lost)
  Review {
    stars: stars_for(show.ending?.is_finished else false, percent_on_time),
    percent_on_time,
    biggest_band: show.lineups.max() else 1,
    fills_landed: show.landings.count(landing => landing.is_fill()),
    jumps: show.landings.size,
  }
}

fn stars_for(is_finished: Bool, percent: Int) -> Stars {
  if not is_finished { return 0 }
  if percent >= three_star_percent { 3 } else if percent >= two_star_percent { 2 } else { 1 }
}

pub table verdict(stars: Stars) -> Str {
  0    => "Curfew!"
  1    => "You made it"
  2    => "What a groove"
  else => "Legendary"
}

pub fn clock_text(ms: Int) -> Text { "{ms / 60_000}:{(ms / 1_000 % 60).zero_pad(2)}" }

expect [84, 85, 94, 95].map(percent => Int(stars_for(true, percent))) == [1, 2, 2, 3]
expect stars_for(false, 100) == 0
expect [0, 9_999, 75_000].map(ms => clock_text(ms)) == ["0:00", "0:09", "1:15"]
