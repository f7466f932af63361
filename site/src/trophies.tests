import test_tabs { css, role, wait }
import ./audio/speaker { Speaker }
import ./helpers { FakeSpeaker, finish_show, open_small, race, shrink, unshrink, wait_for_flag }

with test_tabs, Speaker = FakeSpeaker {}

test "a better score is announced and remembered, and doesn't cost the stars already won" {
  set_time_limit(180s)
  tab = open_small()
  expect tab.count(css(".best")) == 0
  tab.store(:local, "bests", `{"courses":{"soundcheck":{"points":0,"stars":2}}}`)
  _ = race(tab)
  expect tab.texts(css(".results dt"))[0].lower_ascii() == "points: a new best!"
  expect tab.count(role(:alert)) == 0 and not tab.has_text(css(".results"), "saved")
  points = tab.texts(css(".results dd"))[0]

  // The roadie's show isn't announced as another.
  tab.click("Courses")
  tab.click("Watch the roadie")
  _ = finish_show(tab)
  expect tab.texts(css(".results dt"))[0].lower_ascii() == "points"

  tab.click("Courses")
  tab.reload()
  expect tab.texts(css(".course[aria-label=Soundcheck] .best")) == [points]
  expect tab.count(css(".best")) == 1 and tab.is_visible(role(:img, "2 of 3 stars"))
}

test "the roadie's score isn't the player's" {
  set_time_limit(180s)
  tab = open_small()
  tab.click("Watch the roadie")
  _ = finish_show(tab)
  expect tab.stored(:local, "bests") is none and tab.is_visible("Your turn")
}

test "saved results that can't be read don't stop the page" {
  tab = open_small()
  tab.store(:local, "bests", `{"courses":{"soundcheck":{"points":5,"stars":9}}}`)
  tab.reload()
  expect tab.count(css(".best")) == 0 and tab.is_visible("Start the show")
}

test "a result is kept even if the player leaves during the applause" {
  set_time_limit(180s)
  tab = open_small()
  tab.click("Start the show")
  tab.key_down("right")
  wait_for_flag(tab)
  points = tab.texts(css(".points"))
  tab.press("escape")
  tab.click("Choose a course")
  expect tab.texts(css(".best")) == points and tab.is_visible(role(:img, "1 of 3 stars"))
}

// This player sits out the first ten beats or so, and then does as the gauge says.
test "a two-star show is saved with just its points and two stars" {
  set_time_limit(180s)
  tab = open_small()
  tab.click("Start the show")
  shrink(tab)
  wait(10s)
  var held: Text? = none
  while tab.texts(css(".gauge p")) is [hint] {
    key = key_for(hint)
    if key != held {
      if held is some(old_key) { tab.key_up(old_key) }
      if key is some(new_key) { tab.key_down(new_key) }
      held = key
    }

    wait(200ms)
  }

  _ = finish_show(tab)
  unshrink(tab)
  [points, share, ..] = tab.texts(css(".results dd")) else panic("the results have four figures")
  expect 85 <= (share.strip_suffix("%")?.to_int() else 0) <= 94
  tab.click("Courses")
  for _ in 0..2 {
    expect tab.texts(css(".best")) == [points] and tab.is_visible(role(:img, "2 of 3 stars"))
    tab.reload()
  }
}

table key_for(hint: Str) -> Text? {
  "Hold → to get rolling" or "Lean forward →" => "right"
  "← Lean back"                               => "left"
  else                                        => none
}
