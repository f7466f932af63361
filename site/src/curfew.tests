// The count of seconds to the curfew, and how the curfew ends a show.
import test_tabs { css, role, wait }
import ./audio/speaker { Speaker }
import ./helpers {
  FakeSpeaker, expect_apart_and_inside, finish_show, heard, open_small, phones, resize, shrink,
  unshrink,
}

with test_tabs, Speaker = FakeSpeaker {}

test "the curfew is counted down, and a show that it ends isn't saved" {
  set_time_limit(240s)
  tab = open_small()
  tab.click("Start the show")
  shrink(tab)
  tab.key_down("right")
  wait(1_400ms)
  tab.key_up("right")
  wait(9s)
  tab.key_down("left")

  // The show's clock began at 0.4 s before 0, and is now at 10 s.
  wait(199s)
  expect not tab.has_text(css("main"), "Curfew")
  wait(1_200ms)
  expect tab.texts(role(:timer)) == ["Curfew in 30"]
  for window in phones + [(1280, 760)] {
    resize(tab, window)
    wait(200ms)
    parts = [".scoreboard", ".map", ".corner", ".gauge", ".countdown"]
    expect_apart_and_inside(tab, parts, window)
  }

  tab.press("escape")
  wait(5s)
  expect tab.texts(css(".countdown")) == ["Curfew in 30"]
  tab.click("Carry on")
  shrink(tab)
  wait(29s)
  expect tab.texts(role(:timer)) == ["Curfew in 1"]
  wait(1s)
  expect tab.count(role(:timer)) == 0 and tab.is_visible("Pause")

  _ = finish_show(tab)
  unshrink(tab)
  expect tab.is_visible("Curfew!") and tab.texts(css(".results dd"))[0] != "0"
  tab.click("Courses")
  for _ in 0..2 {
    expect tab.is_visible("Start the show") and tab.count(css(".best")) == 0
    tab.reload()
  }
}

test "the curfew's count stands still in the workshop, and until the second Esc" {
  set_time_limit(180s)
  tab = open_small()
  tab.click("Start the show")
  shrink(tab)
  tab.set_frame_rate(4)
  wait(226s)
  tab.press("escape")
  expect tab.texts(css(".countdown")) == ["Curfew in 15"]
  before = heard()
  tab.press_in("Build your wheel", "enter")
  wait(30s)
  tab.press("escape")
  wait(5s)
  expect tab.is_visible("Paused") and tab.texts(css(".countdown")) == ["Curfew in 15"]
  expect heard() == before
  tab.press("escape")
  wait(1s)
  expect not tab.is_visible("Paused") and tab.texts(css(".countdown")) == ["Curfew in 14"]
}
