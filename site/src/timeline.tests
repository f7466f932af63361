import test_tabs { BrowserTab, css, role, wait }
import ./audio/speaker { Speaker }
import ./helpers {
  FakeSpeaker, attribute_of, click_at, expect_apart_and_inside, expect_playback_fits, finish_show,
  heard, open_small, open_touch_screen, phones, race, resize, shrink, store_wheel, tap_at, unshrink,
  upright_phone,
}
import ./rules/rim { Rim }

with test_tabs, Speaker = FakeSpeaker {}

fn times_of(cues: [Cue], drum: Drum) -> List<Int> {
  cues.filter(cue => cue.sound == :drum(drum)).map(cue => cue.at)
}

test "the timeline draws each hit that was heard, and the slider plays from where it's put" {
  set_time_limit(180s)
  tab = open_small()
  show = race(tab)
  tab.click("Pause the song")
  for slot in 0..8 {
    ticks = times_of(show, Drum.all[slot]).map(at => "M{at} {slot}v1").join("")
    expect attribute_of(tab, ".lane:nth-of-type({slot + 1})", "d") == ticks
  }

  expect tab.texts(css(".hits")) == ["{show.count(cue => cue.is_hit())} hits"]

  // The first beat that's judged is at 4.8 s, and a racer is off it.
  expect attribute_of(tab, ".off-beat", "d").starts_with("M4500 8.5h600")
  expect tab.is_visible(role(:img, "1 of 3 stars")) and tab.is_visible("You made it")

  // The crowd cheers each fill that lands, and once more at the finish. A racer misses some.
  fills = show.count(cue => cue.sound is :note(note) and note.instrument == :cheer) - 1
  expect fills < 2 and tab.texts(css(".results dd"))[3] == "{fills} of 2"

  before = heard().size
  tab.type("Place in the song", "30")
  expect tab.texts(css(".clock"))[0].starts_with("0:30 / 0:4")
  expect attribute_of(tab, ".cursor", "d") == "M30000 0V12"
  tab.click("Play the song")
  wait(2s)
  expect heard().size > before
    and show.filter(cue => cue.at >= 30_000).starts_with(heard()[before..])

  tab.hide()
  tab.show()
  expect tab.is_visible("Play the song")
  tab.click("Roll again")
  expect tab.texts(css(".points")) == ["0"] and tab.is_visible("Lean forward")
}

test "the timeline has a named lane for each different drum, in any window" {
  set_time_limit(180s)
  beat: List<Drum?> = [:kick, :hat, :hat, :hat, :snare, :hat, :hat, :hat]
  (places, names) = each(
    (beat + beat, "Kick, Hat, Snare"),
    (List.filled(16, some(Drum.crash)), "Crash"),
    (
      List.filled_by(16, i => if i == 1 { none } else { some(Drum.all[(23 - i) % 12]) }),
      "Crash, Rimshot, Cowbell, Open hat, Clap, Tom, Bass drum, Ride, Snare, Hat, Kick, Shaker",
    ),
  )

  tab = open_small()
  store_wheel(tab, Rim { places })
  show = race(tab)
  tab.click("Pause the song")
  labels = tab.texts(css(".names li"))
  expect labels.join(", ") == names and tab.count(css(".lane")) == labels.size
  expect tab.texts(css(".hits")) == ["{show.count(cue => cue.is_hit())} hits"]
  for lane, label in labels {
    drum = Drum.all.first_where(it => it.label == label) else panic("{label} isn't a drum")
    ticks = times_of(show, drum).map(at => "M{at} {lane}v1").join("")
    expect attribute_of(tab, ".lane:nth-of-type({lane + 1})", "d") == ticks
  }

  for window in phones + [(800, 601), (1280, 681)] {
    expect_playback_fits(tab, window)
    parts = [".names span", ".lanes", ".transport", ".legend"]
    expect_apart_and_inside(tab, parts, window)

    // Each name is level with its lane, and large enough to read.
    lanes = tab.bounding_box(css(".lanes"))
    for lane, name in tab.bounding_boxes(css(".names span")) {
      middle = lanes.y + lanes.height * (F64(lane) + 0.5) / F64(labels.size + 4)
      expect (name.y + name.height / 2.0).is_near(middle, 1.0) and name.height >= 10.0
    }
  }
}

fn clock_seconds(tab: BrowserTab) -> Int {
  [minutes, seconds] = tab.texts(css(".clock"))[0]
      .cut(' ').0
      .split(':')
      .filter_map(it => it.to_int())
    else panic("the clock shows minutes and seconds")
  60 * minutes + seconds
}

test "a tap on the lanes of a four-minute song goes to the moment under it" {
  set_time_limit(360s)
  tab = open_touch_screen((200, 200))
  tab.press_in("Start the show", "enter")
  tab.set_frame_rate(4)
  _ = finish_show(tab)
  resize(tab, upright_phone)
  tab.tap("Pause the song")
  expect tab.texts(css(".clock"))[0].ends_with("/ 4:03")
  lanes = tab.bounding_box(css(".lanes"))
  for (share, seconds) in [(0.1, 24), (0.5, 121), (0.9, 219)] {
    tap_at(tab, (lanes.x + share * lanes.width, lanes.y + 20.0))
    expect (clock_seconds(tab) - seconds).abs() <= 2
  }

  tap_at(tab, (lanes.x + 0.5, lanes.y + 20.0))
  expect clock_seconds(tab) == 0
}

type Gesture = tap | click | finger_drag | mouse_drag

fn end_gesture_at(tab: BrowserTab, gesture: Gesture, spot: (F64, F64)) {
  (lanes, box) = (css(".lanes"), tab.bounding_box(css(".lanes")))
  match gesture {
    :tap => tap_at(tab, spot)
    :click => click_at(tab, spot)
    :finger_drag => {
      tab.finger_down(lanes, box.width / 3.0, 5.0)
      tab.finger_move(lanes, spot.0 - box.x, box.height + 30.0)
      tab.finger_up()
    }
    :mouse_drag => {
      tab.point_at(lanes, box.width / 3.0, 5.0)
      tab.pointer_down()
      tab.point_at(lanes, spot.0 - box.x, box.height + 30.0)
      tab.pointer_up()
    }
  }
}

fn cursor_time(tab: BrowserTab) -> Int {
  attribute_of(tab, ".cursor", "d").cut(' ').0[1..].to_int() else panic("the cursor is at a time")
}

test "any press or drag on the lanes goes to the moment that's drawn there, and the keys go on" {
  set_time_limit(360s)
  tab = open_small()
  _ = race(tab)
  tab.click("Pause the song")
  length = attribute_of(tab, ".lanes svg", "viewBox").split(' ').list()[2].to_int()
    else panic("the drawing is as wide as the song is long")
  for window in phones + [(1280, 681)] {
    resize(tab, window)
    box = tab.bounding_box(css(".lanes svg"))
    for gesture in Gesture.all {
      for share in [0.004, 0.93, 0.07, 0.61, 0.996, 0.25] {
        end_gesture_at(tab, gesture, (box.x + share * box.width, box.y + 20.0))
        expect F64(cursor_time(tab)).is_near(share * F64(length), 1_000.0)
      }
    }

    // A drag may go past either end, and a pointer that's only passing moves nothing.
    for (x, time) in [(box.x + box.width + 20.0, length), (box.x - 20.0, 0)] {
      end_gesture_at(tab, :mouse_drag, (x, box.y))
      tab.hover(css(".lanes"))
      expect cursor_time(tab) == time
    }
  }

  // The same spot again goes back there, though the song has moved on.
  box = tab.bounding_box(css(".lanes svg"))
  spot = (box.x + box.width * 20_500.0 / F64(length), box.y + 20.0)
  tab.click("Play the song")
  for _ in 0..2 {
    wait(2s)
    click_at(tab, spot)
    expect (cursor_time(tab) - 20_500).abs() <= 1_000
  }

  second = clock_seconds(tab)
  last = length / 1_000
  for (key, to) in [("right", second + 1), ("left", second), ("end", last), ("home", 0)] {
    tab.press(key)
    expect cursor_time(tab) == 1_000 * to
  }
}

test "a right click on the lanes and Esc do nothing, and the file is named for its course" {
  set_time_limit(180s)
  tab = open_small()
  for button in ["Neon Overpass", "Watch the roadie"] { tab.click(button) }
  shrink(tab)
  _ = finish_show(tab)
  unshrink(tab)
  tab.click("Pause the song")
  (screen, time, before) = (tab.screen(), cursor_time(tab), heard())
  tab.right_click(css(".lanes"))
  tab.press("escape")
  wait(1s)
  expect tab.screen() == screen and cursor_time(tab) == time and heard() == before

  tab.click("Save song")
  wait(2s)
  expect tab.downloads().map(file => file.name) == ["drum-cage-overpass.wav"]
}
