import test_tabs { css, role, wait }
import ./audio/speaker { Speaker }
import ./helpers {
  FakeSpeaker, expect_apart_and_inside, heard, open_touch_screen, open_workshop, phones, places,
  store_wheel,
}
import ./rules/hits { drums_in }
import ./rules/rim { standard }

with test_tabs, Speaker = FakeSpeaker {}

const standard_places =
  "Kick, -, Hat, -, Snare, -, Ride, -, Bass drum, -, Tom, -, Clap, -, Open hat, -"

test "with nothing saved the workshop shows Standard, and Done or Esc leaves it" {
  tab = open_workshop()
  wait(1s)
  expect places(tab) == standard_places and heard().is_empty()
  expect tab.texts(css(".place small")) == List.filled_by(16, i => "{i + 1}")
  if each(true, false) { tab.click("Done") } else { tab.press("escape") }
  expect tab.is_visible("Start the show") and not tab.is_visible("Done")
}

test "a drum sounds once as it's put in a place, and then it's in the show" {
  tab = open_workshop()
  for (place, drum) in [(14, "Shaker"), (16, "Cowbell"), (3, "Empty"), (16, "Cowbell")] {
    helpers.put(tab, place, drum)
    wait(1s)
  }

  expect drums_in(heard()) == [:shaker, :cowbell, :cowbell] and heard().size == 3
  tab.click("Done")
  tab.click("Start the show")
  tab.key_down("left")
  wait(3s)
  tab.key_up("left")
  expect drums_in(heard())[3..7] == [:cowbell, :open_hat, :shaker, :clap]

  tab.press("escape")
  tab.click("Start over")
  before = heard().size
  tab.key_down("right")
  wait(2s)
  expect drums_in(heard()[before..])[..2] == [:kick, :snare]
}

test "only a small place can be emptied" {
  tab = open_workshop()
  for place in 1..=16 {
    tab.click(css("#place-{place}"))
    is_small = place is not 1 | 5 | 9 | 13
    expect tab.is_visible(role(:menuitemradio, "Empty")) == is_small
    expect tab.count(role(:menuitemradio)) == if is_small { 13 } else { 12 }
    tab.press("escape")
  }
}

test "the workshop works by keyboard, and Esc closes a list before it leaves" {
  tab = open_workshop()
  expect tab.is_focused("Place 1: Kick")
  for key in ["tab", "enter", "c", "o", "enter", "tab", "enter", "home", "down", "down", "enter"] {
    tab.press(key)
  }

  expect places(tab).starts_with("Kick, Cowbell, Snare, -,")
  for key in ["enter", "down", "escape", "m"] { tab.press(key) }
  expect places(tab).starts_with("Kick, Cowbell, Snare, -,") and tab.is_focused("Place 3: Snare")
  expect Speaker.set_muted.calls.last()?.args.is_muted == some(true)

  // The keys are still heard when the button that had the focus has been disabled.
  for _ in 0..2 { tab.press_in("Undo", "enter") }
  expect places(tab) == standard_places and tab.is_disabled("Undo")
  tab.press("escape")
  expect tab.is_visible("Start the show")
}

test "the workshop and its lists fit any window, and work by touch" {
  window = each(phones + [(701, 900), (1280, 760)])
  tab = open_touch_screen(window)
  expect_apart_and_inside(tab, [".build", ".lobby"], window)
  tab.tap("Build your wheel")
  for place in [2, 13, 16] {
    tab.tap(css("#place-{place}"))
    wait(400ms)
    expect_apart_and_inside(tab, ["[role=menuitemradio]"], window)
    tab.tap(role(:menuitemradio, "Crash"))
  }

  expect places(tab).ends_with("Crash, -, Open hat, Crash")
  expect_apart_and_inside(tab, ["button", "canvas", "p"], window)
  expect not tab.overflows_horizontally(css(".workshop"))
    and not tab.overflows_horizontally(css(".place"))
}

test "Undo takes back one change at a time, and a reload shows whichever step was last" {
  crashed = standard_places.replace("Kick", "Crash")
  emptied = standard_places.replace("Kick, -, Hat", "Crash, -, -")
  rock = "Kick, -, Hat, -, Snare, -, Hat, -, Kick, -, Kick, -, Snare, -, Hat, -"
  wheels = [crashed, emptied, rock, emptied, crashed, standard_places]
  last_step = each(0..6)
  tab = open_workshop()
  for step in 0..=last_step {
    match step {
      0 => helpers.put(tab, 1, "Crash")
      1 => helpers.put(tab, 3, "Empty")
      2 => tab.click("Rock")
      else => tab.click("Undo")
    }

    expect places(tab) == wheels[step] and tab.is_disabled("Undo") == (step == 5)
  }

  tab.reload()
  tab.click("Build your wheel")
  expect places(tab) == wheels[last_step] and tab.is_disabled("Undo")
}

test "Undo goes no further back than the opening, and skips what changed nothing" {
  tab = open_workshop()
  var wheels = Set<Text>()
  for title in ["Rock", "Disco", "Standard", "Reggaeton"] {
    tab.click(title)
    expect tab.texts(css(".tools [aria-pressed=true]")) == [title]
    wheels.add(places(tab))
  }

  wait(1s)
  expect wheels.size == 4 and heard().is_empty()
  tab.click("Done")
  tab.click("Build your wheel")
  tab.click("Reggaeton")
  helpers.put(tab, 1, "Kick")
  expect tab.is_disabled("Undo")
}

test "two tabs can build at once, and neither's change or Undo erases the other's work" {
  (first, second) = (open_workshop(), open_workshop())
  helpers.put(first, 2, "Tom")
  helpers.put(second, 4, "Crash")
  expect first.is_disabled("Undo")
  helpers.put(first, 1, "Cowbell")
  expect places(second).starts_with("Cowbell, Tom, Hat, Crash,")
  first.click("Undo")
  expect [first, second].all(tab => places(tab).starts_with("Kick, Tom, Hat, Crash,"))
}

test "nor is a change erased by a tab that didn't hear of it" {
  tab = open_workshop()
  helpers.put(tab, 2, "Tom")
  store_wheel(tab, standard, [(4, :crash)], is_heard: false)
  if each(true, false) { helpers.put(tab, 6, "Clap") }
  tab.click("Undo")
  expect places(tab).starts_with("Kick, -, Hat, Crash, Snare, -,") and tab.is_disabled("Undo")
}
