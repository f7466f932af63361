import test_tabs { BoundingBox, BrowserTab, css, role, wait }
import ./audio/mixdown
import ./audio/speaker { Speaker }
import ./helpers {
  FakeSpeaker, all_windows, attribute_of, expect_playback_fits, finger_reach, finish_show,
  open_small, open_touch_screen, race, resize, shrink, tap_at, upright_phone, wait_for_flag,
}

with test_tabs, Speaker = FakeSpeaker {}

test "a flawless show gets full marks" {
  set_time_limit(180s)
  tab = open_small()
  tab.click("Watch the roadie")
  show = finish_show(tab)
  expect tab.is_visible("Legendary") and tab.is_visible(role(:img, "3 of 3 stars"))

  // The band grows by one in each of bars 4 to 8, and the two jumps last six beats and eight.
  steps = "V11.5h2400".repeat(4) + "V11h2400V10.5h2400V10h2400V9.5h2400V9h2400V9h2400"
  expect attribute_of(tab, ".lineup", "d").starts_with("M0 12{steps}")
    and attribute_of(tab, ".off-beat", "d") == ""
  var extra_hits = 0
  for (number, beats) in [(1, 6), (2, 8)] {
    from = attribute_of(tab, ".flight:nth-of-type({number})", "x").to_int() else 0
    length = attribute_of(tab, ".flight:nth-of-type({number})", "width").to_int() else 0
    expect (length - 600 * beats).abs() <= 10
    extra_hits += show.count(cue => cue.is_hit() and from < cue.at <= from + length) - 2 * beats - 1
  }

  // 111 beats are judged. All but the first 24 are played with the whole band.
  points = 8 * 10 + 4 * (20 + 30 + 40 + 50) + 87 * 60 + extra_hits * 60
  expect tab.texts(css(".results dd")) == [points.with_commas(), "100%", "6 of 6", "2 of 2"]

  // README.md gives this show as its example.
  expect points == 7_900 and tab.texts(css(".hits")) == ["275 hits"]
  expect tab.texts(css(".clock"))[0].ends_with("/ 1:15")

  tab.click("Courses")
  expect tab.is_visible("Start the show")
}

test "the saved file is the song that was heard, even if the next show starts at once" {
  set_time_limit(180s)
  tab = open_small()
  show = race(tab)
  tab.click("Save song")
  tab.click("Roll again")
  wait(2s)
  expect tab.downloads().map(file => file.name) == ["drum-cage-soundcheck.wav"]
  expect tab.downloads()[0].body == mixdown.song_file(show)
}

test "tapping on where a pad was keeps the song, and one tap on Courses still leaves" {
  set_time_limit(180s)
  tab = open_touch_screen(upright_phone)
  tab.tap("Start the show")
  shrink(tab)
  tab.key_down("right")
  wait_for_flag(tab)
  tab.key_up("right")
  resize(tab, upright_phone)
  pad = (each(267.0, 93.0), 630.0)
  while tab.count(css(".pad")) > 0 {
    tap_at(tab, pad)
    wait(600ms)
  }

  show = finish_show(tab)
  tab.set_frame_rate(1)
  for _ in 0..17 {
    tap_at(tab, pad)
    wait(600ms)
    expect tab.count(css(".results")) == 1
  }

  tab.tap("Save song")
  wait(2s)
  expect tab.downloads().map(file => file.body) == [mixdown.song_file(show)]
  tab.tap("Courses")
  expect tab.is_visible("Start the show")
}

// In each window, where the elements are.
fn boxes_by_window(tab: BrowserTab, selector: Str) -> List<List<BoundingBox>> {
  all_windows.map(window => {
    resize(tab, window)
    tab.bounding_boxes(css(selector))
  })
}

fn expect_out_of_reach(tab: BrowserTab, selector: Str, pads: [List<BoundingBox>]) {
  for i, controls in boxes_by_window(tab, selector) {
    for pad in pads[i] {
      reach = BoundingBox {
        x: pad.x - finger_reach,
        y: pad.y - finger_reach,
        width: pad.width + 2.0 * finger_reach,
        height: pad.height + 2.0 * finger_reach,
      }

      expect (all_windows[i], controls.filter(box => box.overlaps(reach))) == (all_windows[i], [])
    }
  }
}

// The pause menu and the results are the two screens that can come while the player is steering.
test "in any window, no control comes up within a finger's reach of where a pad was" {
  set_time_limit(180s)
  tab = open_touch_screen(upright_phone)
  tab.click("Start the show")
  pads = boxes_by_window(tab, ".pad")
  shrink(tab)
  Speaker.was_interrupted.answer_next(true)
  wait(400ms)
  expect_out_of_reach(tab, "dialog button", pads)
  tab.click("Carry on")
  shrink(tab)

  // The roadie's results are the shortest, since three stars need no hint.
  if each(false, true) {
    tab.press("escape")
    for button in ["Choose a course", "Watch the roadie"] { tab.press_in(button, "enter") }
  }

  tab.key_down("right")
  _ = finish_show(tab)
  expect_out_of_reach(tab, "button, input", pads)
  for window in all_windows { expect_playback_fits(tab, window) }
}
