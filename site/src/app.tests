import test_tabs { BrowserTab, becomes_true, css, open_tab, wait }
import ./helpers {
  FakeSpeaker, all_windows, color_on_wheel, drums_drawn, expect_apart_and_inside,
  expect_playback_fits, finish_show, heard, open_small, open_touch_screen, phones, picture_window,
  race, resize, shrink, upright_phone,
}
import ./picture/paint { color_of }
import ./picture/rig
import ./rules/hits { drums_in }
import ./rules/sounds { Drum }

test "the wheel is drawn with its drums in order, and the kick just short of the top"
    with test_tabs {
  tab = open_tab("/")
  tab.resize(picture_window.0, picture_window.1, pixel_ratio: each(1.0, 2.0))
  tab.click("Start the show")
  wait(100ms)
  for slot in 0..8 {
    expect color_on_wheel(tab, -(F64(slot) + 0.5) / 8.0) == color_of(Drum.all[slot])
  }

  // The places between are bare, and only place 1 has its mark on the rim.
  for slot, drum in drums_drawn(tab) {
    expect (drum is not none) == (slot % 2 == 0)
    rim_color = color_on_wheel(tab, -F64(slot + 1) / 16.0, reach: 68.0)
    expect (rim_color == rig.first_place_color) == (slot == 0)
  }
}

test "a wheel that's changed in a pause is on the stage at once" with test_tabs {
  tab = open_small()
  resize(tab, picture_window)
  tab.click("Start the show")
  wait(each(0s, 1s))
  for button in ["Pause", "Build your wheel", "Disco", "Done"] { tab.click(button) }
  wait(600ms)
  expect tab.is_visible("Paused")
  expect drums_drawn(tab)[..4] == [:kick, :hat, :open_hat, :hat]
}

test "the drum last heard has just passed the top" with test_tabs, Speaker = FakeSpeaker {} {
  tab = open_small()
  resize(tab, picture_window)
  tab.click("Start the show")
  (key, way) = each(("right", 1.0), ("left", -1.0))
  tab.key_down(key)
  for _ in 0..2 {
    wait(1_600ms)
    drum = drums_in(heard()).last() else panic("a drum has sounded by now")
    colors = List.filled_by(6, i => color_on_wheel(tab, way * F64(i) / 40.0))
    expect colors.has(color_of(drum))
  }
}

test "every screen fits a phone, either way up" with test_tabs, Speaker = FakeSpeaker {} {
  set_time_limit(180s)
  window = each(phones)
  tab = open_small()
  resize(tab, window)
  expect_apart_and_inside(tab, [".lobby button", ".keys"], window)
  expect not tab.overflows_horizontally(css(".lobby"))

  tab.click("Start the show")
  parts = [".scoreboard", ".map", ".corner", ".gauge", ".band", ".groove", ".pad"]
  expect_apart_and_inside(tab, parts, window)

  tab.click("Pause")
  tab.click("Choose a course")
  _ = race(tab)
  expect_playback_fits(tab, window)
  expect not tab.overflows_horizontally(css(".panel"))
}

// Hovering fails if something covers the control.
fn expect_controls_in_reach(tab: BrowserTab, names: [Str]) {
  for window in phones {
    resize(tab, window)
    for name in names { tab.hover(name) }
    expect tab.count(css("[role=alert]")) == tab.count(css(":is(.results, .workshop) [role=alert]"))
  }
}

test "if nothing can be saved, nothing covers a control on any screen"
    with test_tabs, Speaker = FakeSpeaker {} {
  set_time_limit(180s)
  tab = open_touch_screen(upright_phone)
  tab.set_storage_full(true)
  tour: List<(Text, List<Text>)> = [
    ("Soundcheck", ["Start the show", "Watch the roadie", "Build your wheel"]),
    ("Watch the roadie", ["Your turn", "Pause"]),
    ("Your turn", ["Lean back", "Lean forward", "Pause"]),
    ("Pause", ["Carry on", "Build your wheel", "Start over", "Choose a course"]),
    ("Build your wheel", ["Listen", "Disco", "Done"]),
    ("Disco", ["Listen", "Undo", "Done"]),
    ("Done", ["Carry on"]),
    ("Carry on", ["Lean back", "Lean forward"]),
  ]

  for (button, controls) in tour {
    for pressed in ["Mute", button] { tab.press_in(pressed, "enter") }
    expect_controls_in_reach(tab, controls + ["Mute"])
  }

  shrink(tab)
  tab.key_down("right")
  _ = finish_show(tab)
  expect_controls_in_reach(tab, ["Roll again", "Save song", "Courses", "Pause the song", "Mute"])
  for window in all_windows {
    expect_playback_fits(tab, window)
    expect_apart_and_inside(tab, [".results > *"], window)
  }
}

test "the whole lobby is in view on a phone, with or without bests" with test_tabs {
  window = each(phones)
  tab = open_small()
  resize(tab, window)
  best = `{"points":12345,"stars":3}`
  for courses in ["", ["soundcheck", "overpass", "encore"].map(it => "\"{it}\":{best}").join(",")] {
    tab.store(:local, "bests", `{"courses":{` + courses + "}}")
    expect tab.count(css(".best")) == if courses.is_empty() { 0 } else { 3 }
    expect_apart_and_inside(tab, [".lobby", ".build"], window)

    // There's nothing to scroll to if the panel has as much room below its lines as above them.
    [panel, first, last] = [".lobby", "h1", ".keys"].map(it => tab.bounding_box(css(it)))
      else panic("there are three boxes")
    expect (panel.y + panel.height - last.y - last.height).is_near(first.y - panel.y, 0.5)
  }
}

test "clicking about at random, with real sound, breaks nothing" with test_tabs {
  set_time_limit(180s)
  open_small().run_random_steps(40)
}

test "nor does clicking about with storage full, which brings up no notice" with test_tabs {
  set_time_limit(180s)
  tab = open_small()
  tab.set_storage_full(true)
  always(
    () => tab.count(css("[role=alert]")) == tab.count(css("main [role=alert]")),
    () => tab.run_random_steps(40),
  )
}

test "nor does clicking about in the workshop, under Listen" with test_tabs {
  set_time_limit(180s)
  tab = open_small()
  if each(false, true) {
    tab.click("Watch the roadie")
    wait(2s)
    tab.click("Pause")
  }

  tab.click("Build your wheel")
  tab.click("Listen")
  tab.run_random_steps(40)
}

// This has the real speaker, since a fake one can't be reached from a page that's unloading.
test "reloading in the middle of a playback breaks nothing, and keeps the result" with test_tabs {
  set_time_limit(180s)
  tab = open_small()
  tab.click("Start the show")
  tab.key_down("right")
  expect becomes_true(60s, () => tab.is_visible("Pause the song"))
  tab.key_up("right")
  wait(1s)
  points = tab.texts(css(".results dd"))[0]
  tab.reload()
  expect tab.texts(css(".best")) == [points]
}
