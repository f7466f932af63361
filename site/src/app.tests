import test_tabs { becomes_true, css, wait }
import ./helpers {
  FakeSpeaker, expect_apart_and_inside, expect_playback_fits, open_small, phones, race, resize,
}

test "every screen fits a phone, either way up" with test_tabs, Speaker = FakeSpeaker {} {
  set_time_limit(180s)
  window = each(phones)
  tab = open_small()
  resize(tab, window)
  expect_apart_and_inside(tab, [".lobby button", ".keys"], window)
  expect not tab.overflows_horizontally(css(".lobby"))

  tab.click("Start the show")
  parts = [".scoreboard", ".map", ".corner", ".gauge", ".band", ".recent-beats", ".pad"]
  expect_apart_and_inside(tab, parts, window)

  tab.click("Pause")
  tab.click("Choose a course")
  _ = race(tab)
  expect_playback_fits(tab, window)
  expect not tab.overflows_horizontally(css(".panel"))
}

test "clicking about at random, with real sound, breaks nothing" with test_tabs {
  set_time_limit(180s)
  open_small().run_random_steps(40)
}

test "nor does clicking about in the workshop, under Listen" with test_tabs {
  set_time_limit(180s)
  tab = open_small()
  if each(false, true) {
    tab.click("Watch the roadie")
    wait(2s)
    tab.click("Pause")
  }

  tab.click("Build your wheel")
  tab.click("Listen")
  tab.run_random_steps(40)
}

// This has the real speaker, since a fake one can't be reached from a page that's unloading.
test "reloading in the middle of a playback breaks nothing, and keeps the result" with test_tabs {
  set_time_limit(180s)
  tab = open_small()
  tab.click("Start the show")
  tab.key_down("right")
  expect becomes_true(60s, () => tab.is_visible("Pause the song"))
  tab.key_up("right")
  wait(1s)
  points = tab.texts(css(".results dd"))[0]
  tab.reload()
  expect tab.texts(css(".best")) == [points]
}
