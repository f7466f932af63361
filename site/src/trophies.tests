import test_tabs { css, role, wait }
import ./audio/speaker { Speaker }
import ./helpers { FakeSpeaker, finish_show, open_small, race }

with test_tabs, Speaker = FakeSpeaker {}

test "a better score is announced and remembered, and doesn't cost the stars already won" {
  set_time_limit(180s)
  tab = open_small()
  expect tab.count(css(".best")) == 0
  tab.store(:local, "bests", `{"courses":{"soundcheck":{"points":0,"stars":2}}}`)
  _ = race(tab)
  expect tab.texts(css(".results dt"))[0].lower_ascii() == "points: a new best!"
  points = tab.texts(css(".results dd"))[0]

  // The roadie's show isn't announced as another.
  tab.click("Courses")
  tab.click("Watch the roadie")
  _ = finish_show(tab)
  expect tab.texts(css(".results dt"))[0].lower_ascii() == "points"

  tab.click("Courses")
  tab.reload()
  expect tab.texts(css(".course[aria-label=Soundcheck] .best")) == [points]
  expect tab.count(css(".best")) == 1 and tab.is_visible(role(:img, "2 of 3 stars"))
}

test "the roadie's score isn't the player's" {
  set_time_limit(180s)
  tab = open_small()
  tab.click("Watch the roadie")
  _ = finish_show(tab)
  expect tab.stored(:local, "bests") is none and tab.is_visible("Your turn")
}

test "saved results that can't be read don't stop the page" {
  tab = open_small()
  tab.store(:local, "bests", `{"courses":{"soundcheck":{"points":5,"stars":9}}}`)
  tab.reload()
  expect tab.count(css(".best")) == 0 and tab.is_visible("Start the show")
}

test "a result is kept even if the player leaves during the applause" {
  set_time_limit(180s)
  tab = open_small()
  tab.click("Start the show")
  tab.key_down("right")

  // The gauge goes as the wheel passes the flag.
  while tab.count(css(".gauge")) == 1 { wait(1s) }
  points = tab.texts(css(".points"))
  tab.press("escape")
  tab.click("Choose a course")
  expect tab.texts(css(".best")) == points and tab.is_visible(role(:img, "1 of 3 stars"))
}
