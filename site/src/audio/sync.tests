// Each frame has the times of its cues, the show's clock and the card's. This gives all the starts.
fn starts(feed: Feed, frames: [(List<Int>, Int, Int)]) -> List<Int> {
  var sync = Sync(), all = List<Int>()
  for (times, show_now, card_now) in frames {
    all.append(sync.place(kicks(times), feed, show_now, card_now).map(cue => cue.at))
  }

  all
}

fn kicks(times: [Int]) -> List<Cue> { times.map(at => Cue { at, sound: :drum(:kick) }) }

test "the first cue starts in 40 ms, and the next keeps its gap unless it would be late" {
  expect starts(:show, [([990], 1_000, 5_000), ([1_290], 1_300, 5_340)]) == [5_040, 5_340]
  expect starts(:show, [([990], 1_000, 5_000), ([1_290], 1_300, 5_341)]) == [5_040, 5_381]
}

test "a show's sound is hurried once it trails by over 160 ms" {
  expect starts(:show, [([0], 0, 5_000), ([600], 600, 5_480)]) == [5_040, 5_640]
  expect starts(:show, [([0], 0, 5_000), ([600], 600, 5_479)]) == [5_040, 5_519]
}

test "the drum after a stall doesn't overtake those that are still waiting" {
  expect starts(:show, [([1_010, 1_240], 1_250, 5_250), ([1_400], 1_400, 5_400)])
    == [5_290, 5_520, 5_600]
}

test "a playback whose first frame is slow keeps its gaps" {
  expect starts(:playback, [([0, 500], 250, 5_000), ([560], 266, 5_016)]) == [5_040, 5_540, 5_600]
}

test "after a pause, a cue that's read ahead is lined up with the picture again" {
  var sync = Sync()
  expect sync.place(kicks([300]), :playback, 0, 5_000) == kicks([5_340])
  sync.interrupt()
  expect sync.place(kicks([400]), :playback, 100, 5_300) == kicks([5_640])
}

test "however the two clocks run, the sounds start in their order" (
  feed: Feed,
  frames: List<(u8, u8, Bool)>,
) {
  var sync = Sync(), show_now = 0, card_now = 0, last_start = -1
  for (show_time, card_time, is_paused) in frames {
    due = List.filled_by(show_time, i => show_now + i + 1).filter(at => at % 35 == 0)
    (show_now, card_now) = (show_now + show_time, card_now + card_time)
    if is_paused { sync.interrupt() }
    for cue in sync.place(kicks(due), feed, show_now, card_now) {
      expect cue.at > last_start
      last_start = cue.at
    }
  }
}
