import test_tabs { role, wait }
import ./helpers {
  FakeSpeaker, heard, middle_of, open_small, open_touch_screen, tap_at, upright_phone,
}

with test_tabs, Speaker = FakeSpeaker {}

test "muting reaches the speaker, and is remembered" {
  tab = open_small()
  tab.hover("Mute")
  wait(1s)
  expect tab.texts(role(:tooltip))[0].ends_with("M")
  tab.press("m")
  expect Speaker.set_muted.calls.map(call => call.args.is_muted) == [false, true]
  tab.reload()
  expect tab.attribute("Mute", "aria-pressed") == "true"
  tab.click("Mute")
  expect Speaker.set_muted.calls.map(call => call.args.is_muted) == [false, true, true, false]
}

test "Mute works in a pause, by its button or by M, and leaves the show paused" {
  set_time_limit(120s)
  tab = open_touch_screen(upright_phone)
  tab.tap("Start the show")
  mute = tab.bounding_box("Mute")
  tab.tap("Pause")
  wait(600ms)
  expect tab.bounding_box("Mute") == mute
  tap_at(tab, middle_of(mute))
  expect tab.is_visible("Paused") and tab.attribute("Mute", "aria-pressed") == "true"
  for shown in ["false", "true"] {
    tab.press("m")
    expect tab.is_visible("Paused") and tab.attribute("Mute", "aria-pressed") == shown
  }

  tab.tap("Carry on")
  wait(1s)
  expect not heard().is_empty() and tab.attribute("Mute", "aria-pressed") == "true"
  expect Speaker.set_muted.calls.map(call => call.args.is_muted) == [false, true, false, true]
}
