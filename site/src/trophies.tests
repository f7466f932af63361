import test_tabs { css, role, wait }
import ./audio/speaker { Speaker }
import ./helpers {
  FakeSpeaker, expect_apart_and_inside, expect_playback_fits, finish_show, open_small,
  open_touch_screen, phones, race, resize, shrink, unshrink, wait_for_flag,
}

with test_tabs, Speaker = FakeSpeaker {}

const unsaved_words = "Your best couldn't be saved on this device."

test "a better score is announced and remembered, and doesn't cost the stars already won" {
  set_time_limit(180s)
  tab = open_small()
  expect tab.count(css(".best")) == 0
  tab.store(:local, "bests", `{"courses":{"soundcheck":{"points":0,"stars":2}}}`)
  _ = race(tab)
  expect tab.texts(css(".results dt"))[0].lower_ascii() == "points: a new best!"
  expect tab.count(role(:alert)) == 0 and not tab.has_text(css(".results"), "saved")
  points = tab.texts(css(".results dd"))[0]

  // The roadie's show isn't announced as another.
  tab.click("Courses")
  tab.click("Watch the roadie")
  _ = finish_show(tab)
  expect tab.texts(css(".results dt"))[0].lower_ascii() == "points"

  tab.click("Courses")
  tab.reload()
  expect tab.texts(css(".course[aria-label=Soundcheck] .best")) == [points]
  expect tab.count(css(".best")) == 1 and tab.is_visible(role(:img, "2 of 3 stars"))
}

test "the roadie's score isn't the player's" {
  set_time_limit(180s)
  tab = open_small()
  tab.click("Watch the roadie")
  _ = finish_show(tab)
  expect tab.stored(:local, "bests") is none and tab.is_visible("Your turn")
}

test "saved results that can't be read don't stop the page" {
  tab = open_small()
  tab.store(:local, "bests", `{"courses":{"soundcheck":{"points":5,"stars":9}}}`)
  tab.reload()
  expect tab.count(css(".best")) == 0 and tab.is_visible("Start the show")
}

test "a result is kept even if the player leaves during the applause" {
  set_time_limit(180s)
  tab = open_small()
  tab.click("Start the show")
  tab.key_down("right")
  wait_for_flag(tab)
  points = tab.texts(css(".points"))
  tab.press("escape")
  tab.click("Choose a course")
  expect tab.texts(css(".best")) == points and tab.is_visible(role(:img, "1 of 3 stars"))
}

// This player sits out the first ten beats or so, and then does as the gauge says.
test "a two-star show is saved with just its points and two stars" {
  set_time_limit(180s)
  tab = open_small()
  tab.click("Start the show")
  shrink(tab)
  wait(10s)
  var held: Text? = none
  while tab.texts(css(".gauge p")) is [hint] {
    key = key_for(hint)
    if key != held {
      if held is some(old_key) { tab.key_up(old_key) }
      if key is some(new_key) { tab.key_down(new_key) }
      held = key
    }

    wait(200ms)
  }

  _ = finish_show(tab)
  unshrink(tab)
  [points, share, ..] = tab.texts(css(".results dd")) else panic("the results have four figures")
  expect 85 <= (share.strip_suffix("%")?.to_int() else 0) <= 94
  tab.click("Courses")
  for _ in 0..2 {
    expect tab.texts(css(".best")) == [points] and tab.is_visible(role(:img, "2 of 3 stars"))
    tab.reload()
  }
}

table key_for(hint: Str) -> Text? {
  "Hold → to get rolling" or "Lean forward →" => "right"
  "← Lean back"                               => "left"
  else                                        => none
}

test "the curfew is counted down, and a show that it ends isn't saved" {
  set_time_limit(240s)
  tab = open_small()
  tab.click("Start the show")
  shrink(tab)
  tab.key_down("right")
  wait(1_400ms)
  tab.key_up("right")
  wait(9s)
  tab.key_down("left")

  // The show's clock began at 0.4 s before 0, and is now at 10 s.
  wait(199s)
  expect not tab.has_text(css("main"), "Curfew")
  wait(1_200ms)
  expect tab.texts(role(:timer)) == ["Curfew in 30"]
  for window in phones + [(1280, 760)] {
    resize(tab, window)
    wait(200ms)
    parts = [".scoreboard", ".map", ".corner", ".gauge", ".countdown"]
    expect_apart_and_inside(tab, parts, window)
  }

  tab.press("escape")
  wait(5s)
  expect tab.texts(css(".countdown")) == ["Curfew in 30"]
  tab.click("Carry on")
  shrink(tab)
  wait(29s)
  expect tab.texts(role(:timer)) == ["Curfew in 1"]
  wait(1s)
  expect tab.count(role(:timer)) == 0 and tab.is_visible("Pause")

  _ = finish_show(tab)
  unshrink(tab)
  expect tab.is_visible("Curfew!") and tab.texts(css(".results dd"))[0] != "0"
  tab.click("Courses")
  for _ in 0..2 {
    expect tab.is_visible("Start the show") and tab.count(css(".best")) == 0
    tab.reload()
  }
}

// A step fails if its control is covered.
test "with storage full, Mute just works, the results say so, and every control can be pressed" {
  set_time_limit(180s)
  window = each(phones)
  tab = open_touch_screen(window)
  tab.set_storage_full(true)
  for button in ["Start the show", "Mute"] { tab.tap(button) }
  pad = tab.bounding_box("Lean forward")
  tab.finger_down("Lean forward", pad.width / 2.0, pad.height / 2.0)
  wait(2s)
  expect Speaker.set_muted.calls.last()?.args.is_muted == some(true)
  expect tab.texts(css(".tempo")) != ["0 / 100"] and tab.count(role(:alert)) == 0

  shrink(tab)
  _ = finish_show(tab)
  tab.finger_up()
  resize(tab, window)
  expect tab.texts(css(".results [role=alert]")) == [unsaved_words] and tab.count(role(:alert)) == 1
  expect_playback_fits(tab, window)
  for button in ["Roll again", "Save song", "Courses"] { tab.hover(button) }
  for button in ["Courses", "Build your wheel", "Disco", "Undo", "Done"] { tab.tap(button) }
  expect tab.is_visible("Start the show") and tab.attribute("Mute", "aria-pressed") == "true"
}

test "the results say that the best couldn't be saved just when a reload would lose it" {
  set_time_limit(240s)
  tab = open_small()
  tab.set_storage_full(true)
  _ = race(tab)
  expect tab.texts(role(:alert)) == [unsaved_words]
  best = tab.texts(css(".results dd"))[0]

  // The roadie has no best to lose.
  for button in ["Courses", "Watch the roadie"] { tab.click(button) }
  shrink(tab)
  _ = finish_show(tab)
  expect tab.count(role(:alert)) == 0

  // The same points again are no record, but there's room for them now.
  unshrink(tab)
  tab.click("Courses")
  tab.set_storage_full(false)
  _ = race(tab)
  expect tab.count(role(:alert)) == 0
  tab.click("Courses")
  tab.reload()
  expect tab.texts(css(".best")) == [best]
}

test "a show that doesn't beat the saved best says nothing about saving, even with storage full" {
  set_time_limit(180s)
  tab = open_small()
  tab.store(:local, "bests", `{"courses":{"soundcheck":{"points":7000,"stars":3}}}`)
  tab.set_storage_full(true)
  _ = race(tab)
  expect tab.count(role(:alert)) == 0
}

test "a show that the curfew ends says nothing about saving, even after a save has failed" {
  set_time_limit(360s)
  tab = open_small()
  tab.set_storage_full(true)
  _ = race(tab)
  expect tab.texts(role(:alert)) == [unsaved_words]

  tab.click("Roll again")
  shrink(tab)
  tab.set_frame_rate(4)
  _ = finish_show(tab)
  unshrink(tab)
  expect tab.texts(css(".results .hint")) == ["The stadium closed before you reached the flag."]
  expect tab.count(role(:alert)) == 0 and not tab.has_text(css(".results"), "saved")
}
