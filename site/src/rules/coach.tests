import ./cage { Cage }
import ./rim { standard }
import ./rims { Rims }
import ./roadie

fn advice_for(pace: F64, lateness: Int, is_on_the_one: Bool = false) -> Advice {
  show = Show(:soundcheck)
  advice(show, Snapshot {
    ..Snapshot(show, Rims(standard), 0.0),
    cage: Cage { distance: 0, pace },
    lateness,
    is_on_the_one,
  })
}

test "the advice is the lean that brings the wheel back to the beat" {
  expect [-91, 90, 91].map(late => advice_for(1.0, late))
    == [:lean_back, :in_the_pocket, :lean_forward]
  expect [-91, 90, 91].map(late => advice_for(-1.0, late))
    == [:lean_forward, :in_reverse, :lean_back]
  expect advice_for(0.1, 0) == :get_rolling and advice_for(-2.0, 0) == :ease_off
}

test "only a wheel that's in the pocket going forward is on the one" {
  expect [1.0, -1.0, 0.1, 2.0].map(pace => advice_for(pace, 0, is_on_the_one: true))
    == [:on_the_one, :in_reverse, :get_rolling, :ease_off]
}

test "the roadie gets on the one in The Big Encore's third jump, and stays there all bar" {
  var show = Show(:encore), beats = Set<Int>()
  while show.ending is none {
    show.step(roadie.choose_push(show))
    hint = advice(show, Snapshot(show, Rims(standard), F64(show.now())))
    if show.landings.size == 3 {
      expect hint != :in_the_pocket
      if hint == :on_the_one { beats.add(show.now() / 480 % 4) }
    } else if show.now() >= 8 * 480 {
      expect hint != :on_the_one
    }
  }

  expect beats.size == 4
}

// This player looks up five times a second, and acts on what was there at the last look.
test "a slow player who just does as the coach says gets the whole band, and lands each fill" {
  var show = Show(:soundcheck), seen = Advice.get_rolling
  while not show.is_over() {
    push: cage.Push = match seen {
      :get_rolling | :lean_forward | :spin => :forward
      :lean_back => :back
      else => :upright
    }

    seen = advice(show, Snapshot(show, Rims(standard), F64(show.now())))
    show.advance_to(show.now() + 200, push)
  }

  expect show.lineups.has(6) and show.landings.all(landing => landing.points > 0)
}

test "the news names who has come or gone, for two seconds" {
  var show = Show(:soundcheck)
  roadie.drive_to(edit show, 12_000)
  show.advance_to(20_000, :back)
  words =
    [0, 9_599, 9_600, 11_599, 11_600, 12_000, 16_800].map(now => news(show, now)?.words else "")
  expect words == ["", "", "Guitar in!", "Guitar in!", "", "Organ in!", "Organ out"]
}

test "the outlook names who is next to join, or to leave" {
  var band = Band()
  expect outlook(band) == "7 of 8 brings in the guitar"
  for _ in 0..8 { band.hear(:on_beat) }
  for _ in 0..5 { band.review() }
  for _ in 0..3 { band.hear(:missed) }
  expect outlook(band) == "The whole band is with you"
  band.hear(:early)
  expect outlook(band) == "You're losing the keytar!"
}

test "the news says how a landing went" {
  var headlines = Set<Text>()
  for let_go in 0..12 {
    var show = Show(:soundcheck)
    while show.cage.flight is none { show.step(roadie.choose_push(show)) }
    show.advance_to(show.now() + 3_000 + 50 * let_go, :forward)
    while show.cage.flight is not none { show.step(:upright) }

    hits = show.landings[0].extra_hits
    fill = "Fill! +{(60 * hits).with_commas()}"
    late = show.lateness()
    expected = if late < -90 { "Landed early" } else if late > 90 { "Landed late" } else { fill }
    expect news(show, show.now())?.words == expected
    headlines.add(expected)
  }

  expect headlines.has("Landed early") and headlines.has("Landed late") and headlines.size > 2
}

test "the curfew is counted down from 3:30, rounded up, until the judging ends" {
  var show = Show(:soundcheck)
  times = [209_999, 210_000, 210_999, 211_000, 239_999, 240_000, 243_000]
  expect times.map(now => seconds_to_curfew(show, now) else -1) == [-1, 30, 30, 29, 1, 0, 0]
  show.advance_to(175_000, :upright)
  while show.ending is none { show.step(:forward) }
  expect 210_000 < show.now() < 240_000 and seconds_to_curfew(show, show.now()) is none
}
