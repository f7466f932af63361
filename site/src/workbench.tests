import test_tabs { BrowserTab, css, wait }
import ./helpers { FakeSpeaker, color_at, heard, open_small, open_workshop, put }
import ./picture/paint { color_of }
import ./rules/hits { drums_in, hits_in }
import ./rules/tune { click }

with test_tabs, Speaker = FakeSpeaker {}

fn hits() -> List<(Int, Drum)> { hits_in(heard()) }

fn wait_for_hits(count: Int) {
  while hits().size < count { wait(20ms) }
}

fn listen_closely() -> BrowserTab {
  tab = open_workshop()
  tab.set_frame_rate(50)
  tab.click("Listen")
  tab
}

fn is_on(tab: BrowserTab, button: Str) -> Bool { tab.attribute(button, "aria-pressed") == "true" }

test "a change is heard when its place next crosses the top, and Reverse turns back on the spot" {
  set_time_limit(120s)
  tab = listen_closely()
  wait_for_hits(4)
  put(tab, 4, "Cowbell")
  wait_for_hits(12)
  expect hits()[..8] == List.filled_by(8, i => (300 * i, Drum.all[i]))
  expect hits()[8..] == [(2_400, :kick), (2_700, :hat), (2_850, :cowbell), (3_000, :snare)]

  tab.click("Reverse")
  wait_for_hits(16)
  expect is_on(tab, "Reverse") and hits()[12].0 < 3_300
  expect hits()[12..].map(it => (it.0 - hits()[12].0, it.1))
    == [(0, :snare), (150, :cowbell), (300, :hat), (600, :kick)]
}

test "Listen has the chosen course's click and no band, and begins again from place 1" {
  set_time_limit(120s)
  (course, beat) = each(("Soundcheck", 600), ("Neon Overpass", 540), ("The Big Encore", 480))
  tab = open_small()
  tab.click(course)
  tab.click("Build your wheel")
  expect tab.is_disabled("Reverse")
  tab.click("Listen")
  wait(4s)
  first_try = heard()
  notes = first_try.filter(cue => not cue.is_hit())
  expect notes.size > 5 and hits()[..2] == [(0, :kick), (beat / 2, :hat)]
  expect notes == List.filled_by(notes.size, i => Cue { at: i * beat, sound: :note(click(i)) })

  tab.click("Reverse")
  tab.click("Listen")
  tab.click("Listen")
  wait(5s)
  expect heard()[first_try.size..].starts_with(first_try) and not is_on(tab, "Reverse")
}

test "a stall moves Listen on by just a quarter of a second, and loses no drum" {
  set_time_limit(120s)
  tab = open_workshop()
  tab.set_frame_rate(4)
  tab.click("Listen")
  wait(3s)
  tab.set_frame_rate(1)
  before = Speaker.play.calls.size
  wait(10s)

  // The test's browser adds a few frames of no length after each step.
  times = Set.of(Speaker.play.calls[before - 1..].map(call => call.args.now)).keys()
  expect times == List.filled_by(11, i => times[0] + 250 * i)
  expect hits() == List.filled_by(times[10] / 300 + 1, i => (300 * i, Drum.all[i % 8]))
}

test "leaving, hiding the page or losing the sound turns Listen off, and it stays off" {
  set_time_limit(120s)
  tab = open_workshop()
  tab.click("Listen")
  wait(1s)
  expect is_on(tab, "Listen")
  before = heard()
  match each("done", "escape", "hide", "lose") {
    "done" => tab.click("Done")
    "escape" => tab.press("escape")
    "hide" => {
      tab.hide()
      tab.show()
    }
    else => Speaker.was_interrupted.answer_next(true)
  }

  wait(1s)
  if tab.is_visible("Start the show") { tab.click("Build your wheel") }
  wait(2s)
  expect not is_on(tab, "Listen") and heard() == before
}

test "a ready-made wheel, and then Undo, are heard from where the wheel stands" {
  set_time_limit(120s)
  tab = listen_closely()
  wait_for_hits(2)
  tab.click("Disco")
  wait_for_hits(5)
  tab.click("Undo")
  wait_for_hits(6)
  expect hits()[2..] == [(450, :hat), (600, :kick), (750, :hat), (900, :ride)]
}

test "the workshop's picture has the drum last heard at the top" {
  set_time_limit(120s)
  tab = listen_closely()
  for count in 1..=4 {
    wait_for_hits(count)

    // The picture is 208 units across, and the drums are 53 from its middle. `color_at` takes it
    // to be stretched over the whole box.
    box = tab.bounding_box(css("canvas"))
    above = box.height * 53.0 / 208.0
    color = color_at(tab, box.width / 2.0, box.height / 2.0 - above)
    expect color == color_of(drums_in(heard())[count - 1])
  }
}
