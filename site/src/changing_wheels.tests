// When a show takes a new wheel, and what a visit to the workshop leaves alone.
import test_tabs { css, wait }
import ./audio/speaker { Speaker }
import ./helpers {
  FakeSpeaker, drums_drawn, finish_show, open_small, picture_window, resize, shrink, store_wheel,
  unshrink,
}
import ./rules/grooves { Groove }
import ./rules/hits { hits_in }
import ./rules/rim { standard }
import ./rules/show { Show }

with test_tabs, Speaker = FakeSpeaker {}

test "a wheel that another tab saves isn't drawn in a show that's under way" {
  tab = open_small()
  resize(tab, picture_window)
  tab.click("Start the show")
  wait(1s)
  store_wheel(tab, Groove.disco.rim())
  wait(600ms)
  expect drums_drawn(tab)[..4] == [:kick, none, :hat, none]
}

test "the playback's picture changes wheels where the show did" {
  set_time_limit(180s)
  tab = open_small()
  tab.click("Start the show")
  wait(2s)
  for button in ["Pause", "Build your wheel", "Disco", "Done", "Carry on"] { tab.click(button) }
  shrink(tab)
  wait(2s)
  tab.key_down("right")
  _ = finish_show(tab)
  resize(tab, picture_window)
  tab.click("Pause the song")
  tab.type("Place in the song", "1")
  wait(400ms)
  expect drums_drawn(tab)[..4] == [:kick, none, :hat, none]
  tab.type("Place in the song", "2")
  wait(400ms)
  expect drums_drawn(tab)[..4] == [:kick, :hat, :open_hat, :hat]
}

test "a lean that's held through a visit gives the same show as with no pause" {
  set_time_limit(180s)
  tab = open_small()
  tab.click("Start the show")
  tab.key_down("right")
  wait(3s)
  tab.press("escape")
  for button in ["Build your wheel", "Done", "Carry on"] { tab.click(button) }
  shrink(tab)
  show = finish_show(tab)

  var unbroken = Show(:soundcheck)
  unbroken.advance_to(999_000, :forward)
  expect show == standard.play(unbroken.tape.entries) and hits_in(show).size == 302
  unshrink(tab)
  expect tab.texts(css(".hits")) == ["302 hits"]
  expect tab.is_visible("Keep 85% of the beats for a second star.")
}
