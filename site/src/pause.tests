import test_tabs { css, wait }
import ./audio/speaker { Speaker }
import ./helpers {
  FakeSpeaker, click_at, expect_apart_and_inside, finger_reach, finish_show, heard, is_within,
  middle_of, open_small, open_touch_screen, pause_after_first_snare, phones, resize, shrink,
  sideways_phone, tap_at, upright_phone,
}
import ./rules/hits { drums_in, hits_in }
import ./rules/rim { standard }
import ./rules/roadie
import ./rules/show { Show }

with test_tabs, Speaker = FakeSpeaker {}

test "a pause neither loses a sound nor repeats one" {
  tab = open_small()
  tab.click("Watch the roadie")
  wait(3s)
  tab.click("Pause")
  before = heard().size
  wait(5s)
  expect heard().size == before
  tab.click("Carry on")
  wait(3s)

  var unbroken = Show(:soundcheck)
  roadie.drive_to(edit unbroken, 9_000)
  expect heard().size > before + 10 and standard.play(unbroken.tape.entries).starts_with(heard())
}

test "the workshop is reached and left by keyboard, and a lean that's let go there stays let go" {
  tab = open_small()
  tab.click("Start the show")
  tab.key_down("right")
  for key in ["escape", "tab", "enter"] { tab.press(key) }
  expect tab.is_focused("Place 1: Kick")
  tab.key_up("right")
  tab.press("escape")
  expect tab.is_focused("Carry on")
  tab.press("escape")
  expect not tab.is_visible("Paused") and tab.count(css(".pad[aria-pressed=true]")) == 0
}

test "the menu's four buttons are in view on a phone, whatever caused the pause" {
  set_time_limit(120s)
  window = each(phones)
  is_interrupted = each(false, true)
  tab = open_small()
  resize(tab, window)
  tab.click("Start the show")
  if is_interrupted {
    Speaker.was_interrupted.answer_next(true)
  } else {
    tab.hide()
    tab.show()
  }

  // It's the same menu after a visit to the workshop.
  for _ in 0..2 {
    wait(400ms)
    expect tab.is_visible("The sound was interrupted") == is_interrupted
    expect_apart_and_inside(tab, [".menu > *"], window)
    (dialog, last) = (tab.bounding_box(css(".pause")), tab.bounding_box("Choose a course"))
    expect last.y + last.height <= dialog.y + dialog.height
    tab.click("Build your wheel")
    tab.click("Done")
  }
}

test "a pause by Esc says that the sound was interrupted, if it went since the last frame" {
  tab = open_small()
  tab.click("Start the show")
  wait(1_100ms)
  Speaker.was_interrupted.answer_next(true)
  tab.press("escape")
  expect tab.is_visible("The sound was interrupted")
}

test "a held key or a double click that leaves the workshop doesn't carry on too" {
  set_time_limit(120s)
  tab = open_small()
  for button in ["Watch the roadie", "Pause", "Build your wheel"] { tab.click(button) }
  if each(some("escape"), some("enter"), none) is some(key) {
    tab.focus("Done")
    tab.key_down(key)
    for _ in 0..3 { tab.key_repeat(key) }
    tab.key_up(key)
  } else {
    tab.double_click("Done")
  }

  wait(1s)
  expect tab.is_visible("Paused") and heard().is_empty()

  // A fresh Esc still does.
  tab.press("escape")
  expect not tab.is_visible("Paused")
}

test "taps on a lean pad don't end a pause for lost sound, and the playback has what was heard" {
  set_time_limit(180s)
  window = each(phones)
  tab = open_touch_screen(window)
  tab.tap("Start the show")
  pad = middle_of(tab.bounding_box("Lean forward"))
  for _ in 0..6 {
    tab.finger_down("Lean forward", 40.0, 40.0)
    wait(250ms)
    tab.finger_up()
    wait(250ms)
  }

  Speaker.was_interrupted.answer_next(true)
  wait(200ms)
  before = heard()
  for _ in 0..12 {
    tap_at(tab, pad)
    wait(500ms)
    expect tab.is_visible("The sound was interrupted")
  }

  expect drums_in(before).size > 0 and heard() == before
  tab.tap("Carry on")
  shrink(tab)
  tab.key_down("right")
  show = finish_show(tab)
  wait(55s)
  expect heard() == show + show
}

test "clicks on Your turn, on Pause and on the crowd leave the roadie's show paused" {
  set_time_limit(120s)
  tab = pause_after_first_snare()
  before = heard()
  spots = ["Your turn", "Pause"].map(button => middle_of(tab.bounding_box(button)))
  for spot in spots + [(100.0, 200.0)] {
    click_at(tab, spot)
    wait(600ms)
    expect tab.is_visible("Paused") and heard() == before
  }

  tab.press("escape")
  wait(1s)
  expect not tab.is_visible("Paused") and tab.is_visible("The roadie is driving")
  expect hits_in(heard()[before.size..])[0] == (1_495, :ride)
}

test "nothing but the menu's buttons or a fresh Esc ends a pause, and only Mute and M do anything" {
  set_time_limit(180s)
  (window, start, is_by_touch) =
    each((upright_phone, "Start the show", true), (sideways_phone, "Watch the roadie", false))

  tab = open_touch_screen(window)
  tab.click(start)
  wait(1s)
  (controls, mute) = (tab.bounding_boxes(css("button")), tab.bounding_box("Mute"))
  tab.key_down("escape")
  wait(600ms)
  (before, menu_buttons) = (heard(), tab.bounding_boxes(css(".menu button")))
  var spots = controls.map(box => middle_of(box)) + [middle_of(tab.bounding_box(css(".menu h2")))]
  for x in 5..window.0 by 115 {
    for y in 5..window.1 by 115 { spots.push((F64(x), F64(y))) }
  }

  // Each press may move the focus, so the keys are tried after each.
  var is_muted = false
  reach = if is_by_touch { finger_reach } else { 0.0 }
  for spot in spots.filter(it => not menu_buttons.any(box => is_within(it, box, margin: reach))) {
    if is_by_touch { tap_at(tab, spot) } else { click_at(tab, spot) }
    expect tab.is_visible("Paused")
    if is_within(spot, mute) { is_muted = not is_muted }
    tab.key_repeat("escape")
    tab.press("m")
    is_muted = not is_muted
    expect tab.is_visible("Paused") and tab.attribute("Mute", "aria-pressed") == "{is_muted}"
  }

  tab.key_up("escape")
  for key in ["left", "right", "a", "d", "backspace"] { tab.press(key) }
  for _ in 0..6 {
    for key in ["tab", "m"] { tab.press(key) }
    is_muted = not is_muted
    expect tab.attribute("Mute", "aria-pressed") == "{is_muted}"
  }

  tab.hide()
  tab.show()

  // A phone's Back button asks a dialog to close like this.
  tab.fire_event(css("dialog"), "cancel")
  wait(1s)
  expect tab.is_visible("Paused") and heard() == before
  click_at(tab, (5.0, 5.0))
  tab.press("escape")
  wait(1s)
  expect not tab.is_visible("Paused") and heard().size > before.size
}
