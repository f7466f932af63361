// What the page does when storage is full. site/test/blocked-storage.js blocks it altogether.
import test_tabs { BrowserTab, css, role, wait }
import ./audio/speaker { Speaker }
import ./helpers {
  FakeSpeaker, all_windows, expect_apart_and_inside, expect_playback_fits, finish_show, heard,
  open_small, open_touch_screen, open_workshop, phones, places, put, race, resize, shrink, unshrink,
  upright_phone,
}
import ./rules/hits { drums_in }

with test_tabs

const unsaved_words = "Your best couldn't be saved on this device."

test "if nothing can be saved, the wheel lasts until a reload" with Speaker = FakeSpeaker {} {
  tab = open_workshop()
  if each(false, true) { put(tab, 16, "Shaker") }
  saved_places = places(tab)
  expect tab.count(role(:alert)) == 0
  tab.set_storage_full(true)
  put(tab, 1, "Crash")
  put(tab, 2, "Tom")
  tab.click("Disco")
  tab.click("Undo")
  expect places(tab).starts_with("Crash, Tom, Hat,")
  expect tab.texts(role(:alert)) == ["This wheel can't be saved, so it lasts until a reload."]
  tab.click("Done")
  tab.click("Watch the roadie")
  before = heard().size
  wait(2s)
  expect drums_in(heard()[before..])[..3] == [:crash, :tom, :hat]
  tab.press("escape")
  tab.click("Choose a course")
  tab.reload()
  tab.click("Build your wheel")
  expect places(tab) == saved_places
}

// A step fails if its control is covered.
test "with storage full, Mute just works, the results say so, and every control can be pressed"
    with Speaker = FakeSpeaker {} {
  set_time_limit(180s)
  window = each(phones)
  tab = open_touch_screen(window)
  tab.set_storage_full(true)
  for button in ["Start the show", "Mute"] { tab.tap(button) }
  pad = tab.bounding_box("Lean forward")
  tab.finger_down("Lean forward", pad.width / 2.0, pad.height / 2.0)
  wait(2s)
  expect Speaker.set_muted.calls.last()?.args.is_muted == some(true)
  expect tab.texts(css(".tempo")) != ["0 / 100"] and tab.count(role(:alert)) == 0

  shrink(tab)
  _ = finish_show(tab)
  tab.finger_up()
  resize(tab, window)
  expect tab.texts(css(".results [role=alert]")) == [unsaved_words] and tab.count(role(:alert)) == 1
  expect_playback_fits(tab, window)
  for button in ["Roll again", "Save song", "Courses"] { tab.hover(button) }
  for button in ["Courses", "Build your wheel", "Disco", "Undo", "Done"] { tab.tap(button) }
  expect tab.is_visible("Start the show") and tab.attribute("Mute", "aria-pressed") == "true"
}

test "the results say that the best couldn't be saved just when a reload would lose it"
    with Speaker = FakeSpeaker {} {
  set_time_limit(240s)
  tab = open_small()
  tab.set_storage_full(true)
  _ = race(tab)
  expect tab.texts(role(:alert)) == [unsaved_words]
  best = tab.texts(css(".results dd"))[0]

  // The roadie has no best to lose.
  for button in ["Courses", "Watch the roadie"] { tab.click(button) }
  shrink(tab)
  _ = finish_show(tab)
  expect tab.count(role(:alert)) == 0

  // The same points again are no record, but there's room for them now.
  unshrink(tab)
  tab.click("Courses")
  tab.set_storage_full(false)
  _ = race(tab)
  expect tab.count(role(:alert)) == 0
  tab.click("Courses")
  tab.reload()
  expect tab.texts(css(".best")) == [best]
}

test "a show that doesn't beat the saved best says nothing about saving, even with storage full"
    with Speaker = FakeSpeaker {} {
  set_time_limit(180s)
  tab = open_small()
  tab.store(:local, "bests", `{"courses":{"soundcheck":{"points":7000,"stars":3}}}`)
  tab.set_storage_full(true)
  _ = race(tab)
  expect tab.count(role(:alert)) == 0
}

test "a show that the curfew ends says nothing about saving, even after a save has failed"
    with Speaker = FakeSpeaker {} {
  set_time_limit(360s)
  tab = open_small()
  tab.set_storage_full(true)
  _ = race(tab)
  expect tab.texts(role(:alert)) == [unsaved_words]

  tab.click("Roll again")
  shrink(tab)
  tab.set_frame_rate(4)
  _ = finish_show(tab)
  unshrink(tab)
  expect tab.texts(css(".results .hint")) == ["The stadium closed before you reached the flag."]
  expect tab.count(role(:alert)) == 0 and not tab.has_text(css(".results"), "saved")
}

// Hovering fails if something covers the control.
fn expect_controls_in_reach(tab: BrowserTab, names: [Str]) {
  for window in phones {
    resize(tab, window)
    for name in names { tab.hover(name) }
    expect tab.count(css("[role=alert]")) == tab.count(css(":is(.results, .workshop) [role=alert]"))
  }
}

test "if nothing can be saved, nothing covers a control on any screen"
    with Speaker = FakeSpeaker {} {
  set_time_limit(180s)
  tab = open_touch_screen(upright_phone)
  tab.set_storage_full(true)
  tour: List<(Text, List<Text>)> = [
    ("Soundcheck", ["Start the show", "Watch the roadie", "Build your wheel"]),
    ("Watch the roadie", ["Your turn", "Pause"]),
    ("Your turn", ["Lean back", "Lean forward", "Pause"]),
    ("Pause", ["Carry on", "Build your wheel", "Start over", "Choose a course"]),
    ("Build your wheel", ["Listen", "Disco", "Done"]),
    ("Disco", ["Listen", "Undo", "Done"]),
    ("Done", ["Carry on"]),
    ("Carry on", ["Lean back", "Lean forward"]),
  ]

  for (button, controls) in tour {
    for pressed in ["Mute", button] { tab.press_in(pressed, "enter") }
    expect_controls_in_reach(tab, controls + ["Mute"])
  }

  shrink(tab)
  tab.key_down("right")
  _ = finish_show(tab)
  expect_controls_in_reach(tab, ["Roll again", "Save song", "Courses", "Pause the song", "Mute"])
  for window in all_windows {
    expect_playback_fits(tab, window)
    expect_apart_and_inside(tab, [".results > *"], window)
  }
}

test "clicking about at random with storage full breaks nothing, and brings up no notice" {
  set_time_limit(180s)
  tab = open_small()
  tab.set_storage_full(true)
  always(
    () => tab.count(css("[role=alert]")) == tab.count(css("main [role=alert]")),
    () => tab.run_random_steps(40),
  )
}
