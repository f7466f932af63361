// When a show takes a new wheel, and what a visit to the workshop leaves alone.
import test_tabs { BrowserTab, css, role, wait }
import ./audio/mixdown
import ./audio/speaker { Speaker }
import ./helpers {
  FakeSpeaker, drums_drawn, finish_show, heard, open_small, open_workshop, pause_after_first_snare,
  picture_window, places, put, resize, shrink, store_wheel, unshrink,
}
import ./rules/hits { drums_in, hits_in }
import ./rules/ready_made { ReadyMade }
import ./rules/rim { standard }
import ./rules/roadie
import ./rules/show { Show }
import ./rules/sounds { Cue }

with test_tabs, Speaker = FakeSpeaker {}

// Returns what's heard meanwhile.
fn carry_on(tab: BrowserTab, time: Duration) -> List<Cue> {
  before = heard().size
  tab.click("Carry on")
  wait(time)
  heard()[before..]
}

test "a show rolls on with the ready-made wheel that was chosen in its pause" {
  set_time_limit(120s)
  tab = pause_after_first_snare()
  expect tab.texts(css(".menu button"))
    == ["Carry on", "Build your wheel", "Start over", "Choose a course"]
  for button in ["Build your wheel", "Disco", "Done"] { tab.click(button) }
  expect hits_in(carry_on(tab, 1s))[..4]
    == [(1_345, :hat), (1_495, :open_hat), (1_645, :hat), (1_795, :kick)]
}

test "a change is heard when its place next crosses the top" {
  set_time_limit(120s)
  tab = pause_after_first_snare()
  tab.click("Build your wheel")
  put(tab, 5, "Cowbell")
  put(tab, 7, "Empty")
  tab.click("Done")
  hits = hits_in(carry_on(tab, 3s))
  expect hits[0] == (1_795, :bass_drum)
  expect hits.filter(hit => hit.1 == :cowbell) == [(3_600, :cowbell)]
}

test "a wheel that's changed in a pause is on the stage at once" {
  tab = open_small()
  resize(tab, picture_window)
  tab.click("Start the show")
  wait(each(0s, 1s))
  for button in ["Pause", "Build your wheel", "Disco", "Done"] { tab.click(button) }
  wait(600ms)
  expect tab.is_visible("Paused")
  expect drums_drawn(tab)[..4] == [:kick, :hat, :open_hat, :hat]
}

test "the playback's picture changes wheels where the show did" {
  set_time_limit(180s)
  tab = open_small()
  tab.click("Start the show")
  wait(2s)
  for button in ["Pause", "Build your wheel", "Disco", "Done", "Carry on"] { tab.click(button) }
  shrink(tab)
  wait(2s)
  tab.key_down("right")
  _ = finish_show(tab)
  resize(tab, picture_window)
  tab.click("Pause the song")
  tab.type("Place in the song", "1")
  wait(400ms)
  expect drums_drawn(tab)[..4] == [:kick, none, :hat, none]
  tab.type("Place in the song", "2")
  wait(400ms)
  expect drums_drawn(tab)[..4] == [:kick, :hat, :open_hat, :hat]
}

test "a change in a pause is saved, and Undo goes back only as far as each opening" {
  set_time_limit(120s)
  tab = open_small()
  for button in ["Start the show", "Pause", "Build your wheel"] { tab.click(button) }
  put(tab, 1, "Crash")
  expect not tab.is_disabled("Undo")
  tab.click("Done")
  tab.click("Build your wheel")
  expect places(tab).starts_with("Crash, -, Hat,") and tab.is_disabled("Undo")
  tab.click("Disco")
  tab.click("Undo")
  expect places(tab).starts_with("Crash, -, Hat,") and tab.is_disabled("Undo")

  tab.click("Done")
  tab.click("Start over")
  before = heard().size
  tab.key_down("right")
  wait(2s)
  tab.key_up("right")
  expect drums_in(heard()[before..])[..2] == [:crash, :hat]

  // A show that's rolling would pause as the page unloads, when a fake speaker can't be reached.
  tab.click("Pause")
  tab.reload()
  tab.click("Build your wheel")
  expect places(tab).starts_with("Crash, -, Hat,")
}

test "a wheel that another tab saves isn't drawn in a show that's under way" {
  tab = open_small()
  resize(tab, picture_window)
  tab.click("Start the show")
  wait(1s)
  store_wheel(tab, ReadyMade.disco.rim())
  wait(600ms)
  expect drums_drawn(tab)[..4] == [:kick, none, :hat, none]
}

test "a show, its playback and its file keep their wheel, whatever another tab does" {
  set_time_limit(180s)
  tab = open_small()
  tab.click("Start the show")
  shrink(tab)
  tab.key_down("right")
  wait(3s)
  tab.press("escape")
  store_wheel(tab, standard, [(1, :cowbell)])
  tab.click("Carry on")
  show = finish_show(tab)
  wait(5s)
  unshrink(tab)
  tab.click("Save song")
  wait(2s)
  expect drums_in(heard()[show.size..]).has(:kick) and not drums_in(heard()).has(:cowbell)
  expect tab.downloads()[0].body == mixdown.song_file(show)

  tab.click("Roll again")
  before = heard().size
  wait(2s)
  expect drums_in(heard()[before..])[0] == :cowbell
}

test "another tab's change reaches a show only through the workshop" {
  set_time_limit(120s)
  tab = pause_after_first_snare()
  other = open_workshop()
  put(other, 1, "Cowbell")
  other.close()
  first_lap = drums_in(carry_on(tab, 2_400ms))
  expect first_lap.has(:kick) and not first_lap.has(:cowbell)

  tab.click("Pause")
  tab.click("Build your wheel")
  expect places(tab).starts_with("Cowbell, -, Hat,")
  tab.click("Done")
  expect drums_in(carry_on(tab, 3s))[..8]
    == first_lap[..8].map(drum => if drum == :kick { :cowbell } else { drum })
}

test "a show takes the wheel that the workshop showed, even in a tab that misses changes" {
  set_time_limit(120s)
  tab = pause_after_first_snare()
  store_wheel(tab, standard, [(7, :cowbell)], is_heard: false)
  tab.click("Build your wheel")
  is_heard = each(false, true)
  store_wheel(tab, standard, [(7, :crash)], is_heard: is_heard)
  expect tab.is_visible(if is_heard { "Place 7: Crash" } else { "Place 7: Cowbell" })
  tab.click("Done")
  expect drums_in(carry_on(tab, 1s))[0] == if is_heard { :crash } else { :cowbell }
}

test "a lean that's held through a visit gives the same show as with no pause" {
  set_time_limit(180s)
  tab = open_small()
  tab.click("Start the show")
  tab.key_down("right")
  wait(3s)
  tab.press("escape")
  for button in ["Build your wheel", "Done", "Carry on"] { tab.click(button) }
  shrink(tab)
  show = finish_show(tab)

  var unbroken = Show(:soundcheck)
  unbroken.advance_to(999_000, :forward)
  expect show == standard.play(unbroken.tape.entries) and hits_in(show).size == 302
  unshrink(tab)
  expect tab.texts(css(".hits")) == ["302 hits"]
  expect tab.is_visible("Keep 85% of the beats for a second star.")
}

test "a visit in mid-air changes only the drums, and the playback and the file have both wheels" {
  set_time_limit(180s)
  tab = open_small()
  tab.click("Watch the roadie")
  shrink(tab)
  wait(27_400ms)
  expect tab.count(css(".gauge:is(.spin, .land)")) == 1
  tab.press("escape")
  first_part = heard()
  paused_at = Speaker.play.calls.last()?.args.now else panic("the show has begun")
  for button in ["Build your wheel", "Reggaeton", "Listen"] { tab.press_in(button, "enter") }
  wait(10s)
  tab.press_in("Done", "enter")
  listened = heard().size
  wait(2s)
  expect listened > first_part.size + 40 and heard().size == listened

  tab.press_in("Carry on", "enter")
  while tab.count(css(".headline p")) == 0 { wait(200ms) }
  expect tab.texts(css(".headline p")) == ["Fill! +780"]
  second_part = finish_show(tab, from: listened)
  var unbroken = Show(:soundcheck)
  roadie.drive_to(edit unbroken, 999_000)
  entries = unbroken.tape.entries
  expect first_part == standard.play(entries.filter(entry => entry.at <= paused_at))
  expect second_part
    == ReadyMade.reggaeton.rim().play(entries.filter(entry => entry.at > paused_at))

  show = first_part + second_part
  wait(32s)
  replayed = heard()[listened + second_part.size..]
  expect drums_in(replayed).has(:shaker) and show.starts_with(replayed)
  unshrink(tab)
  expect tab.texts(css(".results dd")) == ["7,900", "100%", "6 of 6", "2 of 2"]
  expect tab.is_visible(role(:img, "3 of 3 stars"))
  expect tab.texts(css(".hits")) == ["{hits_in(show).size} hits"]
  expect tab.texts(css(".names li")).join(", ")
    == "Kick, Hat, Snare, Ride, Bass drum, Tom, Clap, Open hat, Shaker"
  tab.click("Save song")
  wait(2s)
  expect tab.downloads()[0].body == mixdown.song_file(show)
}
