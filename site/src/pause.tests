import test_tabs { BrowserTab, css, role, wait }
import ./audio/mixdown
import ./audio/speaker { Speaker }
import ./helpers {
  FakeSpeaker, click_at, expect_apart_and_inside, finger_reach, finish_show, heard, is_within,
  middle_of, open_small, open_touch_screen, open_workshop, phones, places, put, resize, shrink,
  sideways_phone, store_wheel, tap_at, unshrink, upright_phone,
}
import ./rules/grooves { Groove }
import ./rules/hits { drums_in, hits_in }
import ./rules/rim { standard }
import ./rules/roadie
import ./rules/show { Show }
import ./rules/sounds { Cue }

with test_tabs, Speaker = FakeSpeaker {}

// The first snare is at 1,195 ms, and place 6 crosses the top at 1,345.
fn pause_after_first_snare() -> BrowserTab {
  tab = open_small()
  tab.set_frame_rate(10)
  tab.click("Watch the roadie")
  while not drums_in(heard()).has(:snare) { wait(50ms) }
  tab.click("Pause")
  tab
}

// Returns what's heard meanwhile.
fn carry_on(tab: BrowserTab, time: Duration) -> List<Cue> {
  before = heard().size
  tab.click("Carry on")
  wait(time)
  heard()[before..]
}

test "a show rolls on with the ready-made wheel that was chosen in its pause" {
  set_time_limit(120s)
  tab = pause_after_first_snare()
  expect tab.texts(css(".menu button"))
    == ["Carry on", "Build your wheel", "Start over", "Choose a course"]
  for button in ["Build your wheel", "Disco", "Done"] { tab.click(button) }
  expect hits_in(carry_on(tab, 1s))[..4]
    == [(1_345, :hat), (1_495, :open_hat), (1_645, :hat), (1_795, :kick)]
}

test "a change is heard when its place next crosses the top" {
  set_time_limit(120s)
  tab = pause_after_first_snare()
  tab.click("Build your wheel")
  put(tab, 5, "Cowbell")
  put(tab, 7, "Empty")
  tab.click("Done")
  hits = hits_in(carry_on(tab, 3s))
  expect hits[0] == (1_795, :bass_drum)
  expect hits.filter(hit => hit.1 == :cowbell) == [(3_600, :cowbell)]
}

test "a change in a pause is saved, and Undo goes back only as far as each opening" {
  set_time_limit(120s)
  tab = open_small()
  for button in ["Start the show", "Pause", "Build your wheel"] { tab.click(button) }
  put(tab, 1, "Crash")
  expect not tab.is_disabled("Undo")
  tab.click("Done")
  tab.click("Build your wheel")
  expect places(tab).starts_with("Crash, -, Hat,") and tab.is_disabled("Undo")
  tab.click("Disco")
  tab.click("Undo")
  expect places(tab).starts_with("Crash, -, Hat,") and tab.is_disabled("Undo")

  tab.click("Done")
  tab.click("Start over")
  before = heard().size
  tab.key_down("right")
  wait(2s)
  tab.key_up("right")
  expect drums_in(heard()[before..])[..2] == [:crash, :hat]

  // A show that's rolling would pause as the page unloads, when a fake speaker can't be reached.
  tab.click("Pause")
  tab.reload()
  tab.click("Build your wheel")
  expect places(tab).starts_with("Crash, -, Hat,")
}

test "another tab's change reaches a show only through the workshop" {
  set_time_limit(120s)
  tab = pause_after_first_snare()
  other = open_workshop()
  put(other, 1, "Cowbell")
  other.close()
  first_lap = drums_in(carry_on(tab, 2_400ms))
  expect first_lap.has(:kick) and not first_lap.has(:cowbell)

  tab.click("Pause")
  tab.click("Build your wheel")
  expect places(tab).starts_with("Cowbell, -, Hat,")
  tab.click("Done")
  expect drums_in(carry_on(tab, 3s))[..8]
    == first_lap[..8].map(drum => if drum == :kick { :cowbell } else { drum })
}

test "a show takes the wheel that the workshop showed, even in a tab that misses changes" {
  set_time_limit(120s)
  tab = pause_after_first_snare()
  store_wheel(tab, standard, [(7, :cowbell)], is_heard: false)
  tab.click("Build your wheel")
  is_heard = each(false, true)
  store_wheel(tab, standard, [(7, :crash)], is_heard: is_heard)
  expect tab.is_visible(if is_heard { "Place 7: Crash" } else { "Place 7: Cowbell" })
  tab.click("Done")
  expect drums_in(carry_on(tab, 1s))[0] == if is_heard { :crash } else { :cowbell }
}

test "the workshop is reached and left by keyboard, and a lean that's let go there stays let go" {
  tab = open_small()
  tab.click("Start the show")
  tab.key_down("right")
  for key in ["escape", "tab", "enter"] { tab.press(key) }
  expect tab.is_focused("Place 1: Kick")
  tab.key_up("right")
  tab.press("escape")
  expect tab.is_focused("Carry on")
  tab.press("escape")
  expect not tab.is_visible("Paused") and tab.count(css(".pad[aria-pressed=true]")) == 0
}

test "the menu's four buttons are in view on a phone, whatever caused the pause" {
  set_time_limit(120s)
  window = each(phones)
  is_interrupted = each(false, true)
  tab = open_small()
  resize(tab, window)
  tab.click("Start the show")
  if is_interrupted {
    Speaker.was_interrupted.answer_next(true)
  } else {
    tab.hide()
    tab.show()
  }

  // It's the same menu after a visit to the workshop.
  for _ in 0..2 {
    wait(400ms)
    expect tab.is_visible("The sound was interrupted") == is_interrupted
    expect_apart_and_inside(tab, [".menu > *"], window)
    (dialog, last) = (tab.bounding_box(css(".pause")), tab.bounding_box("Choose a course"))
    expect last.y + last.height <= dialog.y + dialog.height
    tab.click("Build your wheel")
    tab.click("Done")
  }
}

test "a pause by Esc says that the sound was interrupted, if it went since the last frame" {
  tab = open_small()
  tab.click("Start the show")
  wait(1_100ms)
  Speaker.was_interrupted.answer_next(true)
  tab.press("escape")
  expect tab.is_visible("The sound was interrupted")
}

test "a held key or a double click that leaves the workshop doesn't carry on too" {
  set_time_limit(120s)
  tab = open_small()
  for button in ["Watch the roadie", "Pause", "Build your wheel"] { tab.click(button) }
  if each(some("escape"), some("enter"), none) is some(key) {
    tab.focus("Done")
    tab.key_down(key)
    for _ in 0..3 { tab.key_repeat(key) }
    tab.key_up(key)
  } else {
    tab.double_click("Done")
  }

  wait(1s)
  expect tab.is_visible("Paused") and heard().is_empty()

  // A fresh Esc still does.
  tab.press("escape")
  expect not tab.is_visible("Paused")
}

test "a visit in mid-air changes only the drums, and the playback and the file have both wheels" {
  set_time_limit(180s)
  tab = open_small()
  tab.click("Watch the roadie")
  shrink(tab)
  wait(27_400ms)
  expect tab.count(css(".gauge:is(.spin, .land)")) == 1
  tab.press("escape")
  first_part = heard()
  paused_at = Speaker.play.calls.last()?.args.now else panic("the show has begun")
  for button in ["Build your wheel", "Reggaeton", "Listen"] { tab.press_in(button, "enter") }
  wait(10s)
  tab.press_in("Done", "enter")
  listened = heard().size
  wait(2s)
  expect listened > first_part.size + 40 and heard().size == listened

  tab.press_in("Carry on", "enter")
  while tab.count(css(".headline p")) == 0 { wait(200ms) }
  expect tab.texts(css(".headline p")) == ["Fill! +780"]
  second_part = finish_show(tab, from: listened)
  var unbroken = Show(:soundcheck)
  roadie.drive_to(edit unbroken, 999_000)
  entries = unbroken.tape.entries
  expect first_part == standard.play(entries.filter(entry => entry.at <= paused_at))
  expect second_part == Groove.reggaeton.rim().play(entries.filter(entry => entry.at > paused_at))

  show = first_part + second_part
  wait(32s)
  replayed = heard()[listened + second_part.size..]
  expect drums_in(replayed).has(:shaker) and show.starts_with(replayed)
  unshrink(tab)
  expect tab.texts(css(".results dd")) == ["7,900", "100%", "6 of 6", "2 of 2"]
  expect tab.is_visible(role(:img, "3 of 3 stars"))
  expect tab.texts(css(".hits")) == ["{hits_in(show).size} hits"]
  expect tab.texts(css(".names li")).join(", ")
    == "Kick, Hat, Snare, Ride, Bass drum, Tom, Clap, Open hat, Shaker"
  tab.click("Save song")
  wait(2s)
  expect tab.downloads()[0].body == mixdown.song_file(show)
}

test "the curfew's count stands still in the workshop, and until the second Esc" {
  set_time_limit(180s)
  tab = open_small()
  tab.click("Start the show")
  shrink(tab)
  tab.set_frame_rate(4)
  wait(226s)
  tab.press("escape")
  expect tab.texts(css(".countdown")) == ["Curfew in 15"]
  before = heard()
  tab.press_in("Build your wheel", "enter")
  wait(30s)
  tab.press("escape")
  wait(5s)
  expect tab.is_visible("Paused") and tab.texts(css(".countdown")) == ["Curfew in 15"]
  expect heard() == before
  tab.press("escape")
  wait(1s)
  expect not tab.is_visible("Paused") and tab.texts(css(".countdown")) == ["Curfew in 14"]
}

test "taps on a lean pad don't end a pause for lost sound, and the playback has what was heard" {
  set_time_limit(180s)
  window = each(phones)
  tab = open_touch_screen(window)
  tab.tap("Start the show")
  pad = middle_of(tab.bounding_box("Lean forward"))
  for _ in 0..6 {
    tab.finger_down("Lean forward", 40.0, 40.0)
    wait(250ms)
    tab.finger_up()
    wait(250ms)
  }

  Speaker.was_interrupted.answer_next(true)
  wait(200ms)
  before = heard()
  for _ in 0..12 {
    tap_at(tab, pad)
    wait(500ms)
    expect tab.is_visible("The sound was interrupted")
  }

  expect drums_in(before).size > 0 and heard() == before
  tab.tap("Carry on")
  shrink(tab)
  tab.key_down("right")
  show = finish_show(tab)
  wait(55s)
  expect heard() == show + show
}

test "clicks on Your turn, on Pause and on the crowd leave the roadie's show paused" {
  set_time_limit(120s)
  tab = pause_after_first_snare()
  before = heard()
  spots = ["Your turn", "Pause"].map(button => middle_of(tab.bounding_box(button)))
  for spot in spots + [(100.0, 200.0)] {
    click_at(tab, spot)
    wait(600ms)
    expect tab.is_visible("Paused") and heard() == before
  }

  tab.press("escape")
  wait(1s)
  expect not tab.is_visible("Paused") and tab.is_visible("The roadie is driving")
  expect hits_in(heard()[before.size..])[0] == (1_495, :ride)
}

test "Mute works in a pause, by its button or by M, and leaves the show paused" {
  set_time_limit(120s)
  tab = open_touch_screen(upright_phone)
  tab.tap("Start the show")
  mute = tab.bounding_box("Mute")
  tab.tap("Pause")
  wait(600ms)
  expect tab.bounding_box("Mute") == mute
  tap_at(tab, middle_of(mute))
  expect tab.is_visible("Paused") and tab.attribute("Mute", "aria-pressed") == "true"
  for shown in ["false", "true"] {
    tab.press("m")
    expect tab.is_visible("Paused") and tab.attribute("Mute", "aria-pressed") == shown
  }

  tab.tap("Carry on")
  wait(1s)
  expect not heard().is_empty() and tab.attribute("Mute", "aria-pressed") == "true"
  expect Speaker.set_muted.calls.map(call => call.args.is_muted) == [false, true, false, true]
}

test "nothing but the menu's buttons or a fresh Esc ends a pause, and only Mute and M do anything" {
  set_time_limit(180s)
  (window, start, is_by_touch) =
    each((upright_phone, "Start the show", true), (sideways_phone, "Watch the roadie", false))

  tab = open_touch_screen(window)
  tab.click(start)
  wait(1s)
  (controls, mute) = (tab.bounding_boxes(css("button")), tab.bounding_box("Mute"))
  tab.key_down("escape")
  wait(600ms)
  (before, menu_buttons) = (heard(), tab.bounding_boxes(css(".menu button")))
  var spots = controls.map(box => middle_of(box)) + [middle_of(tab.bounding_box(css(".menu h2")))]
  for x in 5..window.0 by 115 {
    for y in 5..window.1 by 115 { spots.push((F64(x), F64(y))) }
  }

  // Each press may move the focus, so the keys are tried after each.
  var is_muted = false
  reach = if is_by_touch { finger_reach } else { 0.0 }
  for spot in spots.filter(it => not menu_buttons.any(box => is_within(it, box, margin: reach))) {
    if is_by_touch { tap_at(tab, spot) } else { click_at(tab, spot) }
    expect tab.is_visible("Paused")
    if is_within(spot, mute) { is_muted = not is_muted }
    tab.key_repeat("escape")
    tab.press("m")
    is_muted = not is_muted
    expect tab.is_visible("Paused") and tab.attribute("Mute", "aria-pressed") == "{is_muted}"
  }

  tab.key_up("escape")
  for key in ["left", "right", "a", "d", "backspace"] { tab.press(key) }
  for _ in 0..6 {
    for key in ["tab", "m"] { tab.press(key) }
    is_muted = not is_muted
    expect tab.attribute("Mute", "aria-pressed") == "{is_muted}"
  }

  tab.hide()
  tab.show()

  // A phone's Back button asks a dialog to close like this.
  tab.fire_event(css("dialog"), "cancel")
  wait(1s)
  expect tab.is_visible("Paused") and heard() == before
  click_at(tab, (5.0, 5.0))
  tab.press("escape")
  wait(1s)
  expect not tab.is_visible("Paused") and heard().size > before.size
}
