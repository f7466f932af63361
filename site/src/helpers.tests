// What the page tests share.
import json
import math { tau }
import test_tabs { BoundingBox, BrowserTab, css, open_blank_tab, open_tab, role, wait }
import ./audio/speaker { Speaker }
import ./audio/sync { Feed }
import ./picture/paint { color_of }
import ./rules/hits { drums_in }
import ./rules/rim { Rim }
import ./rules/sounds { Cue, Drum, Sound }

pub data FakeSpeaker {}

pub FakeSpeaker is Speaker {
  fn wake(self) {}
  fn is_asleep(self) -> Bool { false }
  fn was_interrupted(self) -> Bool { false }
  fn prepare(self, _sound: Sound) {}
  fn play(self, _cues: [Cue], _feed: Feed, _now: Int) {}
  fn hold(self) {}
  fn hush(self) {}
  fn set_aside(self) {}
  fn bring_back(self) {}
  fn set_muted(self, _is_muted: Bool) {}
}

// All that the page has sent to the speaker so far.
pub fn heard() -> List<Cue> { Speaker.play.calls.flat_map(call => call.args.cues) }

// A window's width and height.
pub type WindowSize = (Int, Int)

// These two are the smallest that have to work.
pub const upright_phone: WindowSize = (360, 680)
pub const sideways_phone: WindowSize = (740, 360)
pub const phones: List<WindowSize> = [upright_phone, sideways_phone]

// The phones, two large windows, and each side of each change of layout.
pub const all_windows = phones + [
  (360, 681), (680, 680), (681, 680), (700, 681), (700, 900), (701, 900), (740, 500), (740, 501),
  (740, 600), (740, 601), (740, 680), (740, 681), (1280, 360), (1280, 681), (1920, 1080),
]

pub fn resize(tab: BrowserTab, window: WindowSize) { tab.resize(window.0, window.1) }

// A long show is quicker to test with next to nothing to draw.
pub fn shrink(tab: BrowserTab) { tab.resize(200, 200) }
pub fn unshrink(tab: BrowserTab) { tab.resize(800, 520) }

// A small window with few frames makes a whole show quick to test.
pub fn open_small() -> BrowserTab {
  tab = open_tab("/")
  unshrink(tab)
  tab.set_frame_rate(5)
  tab
}

// The buttons are taller on a touch screen.
pub fn open_touch_screen(window: WindowSize) -> BrowserTab {
  tab = open_blank_tab()
  tab.add_touch_screen()
  tab.visit("/")
  resize(tab, window)
  tab.set_frame_rate(5)
  tab
}

pub fn attribute_of(tab: BrowserTab, selector: Str, name: Str) -> Text {
  tab.attribute(css(selector), name) else panic("{selector} has no {name}")
}

pub fn number_of(tab: BrowserTab, selector: Str, name: Str) -> F64 {
  attribute_of(tab, selector, name).to_float() else panic("{selector}'s {name} isn't a number")
}

pub fn middle_of(box: BoundingBox) -> (F64, F64) {
  (box.x + box.width / 2.0, box.y + box.height / 2.0)
}

// The browser gives a tap to a button that's as near as this.
pub const finger_reach = 16.0

pub fn is_within(spot: (F64, F64), box: BoundingBox, margin: F64 = 0.0) -> Bool {
  box.x - margin <= spot.0 <= box.x + box.width + margin
    and box.y - margin <= spot.1 <= box.y + box.height + margin
}

// These two press a spot of the window, whatever is there.
pub fn tap_at(tab: BrowserTab, spot: (F64, F64)) {
  (layer, x, y) = on_top_layer(tab, spot)
  tab.finger_down(layer, x, y)
  tab.finger_up()
}

pub fn click_at(tab: BrowserTab, spot: (F64, F64)) {
  (layer, x, y) = on_top_layer(tab, spot)
  tab.point_at(layer, x, y)
  tab.pointer_down()
  tab.pointer_up()
}

// A step can't name an element that's behind a dialog.
fn on_top_layer(tab: BrowserTab, spot: (F64, F64)) -> (Text, F64, F64) {
  layer = if tab.count(css("dialog")) > 0 { css("dialog") } else { css("main") }
  box = tab.bounding_box(layer)
  (layer, spot.0 - box.x, spot.1 - box.y)
}

// The canvas's color, as `color_of` writes it.
pub fn color_at(tab: BrowserTab, x: F64, y: F64) -> Text {
  color = tab.color_at(css("canvas"), x, y)
  "#{color.r.hex(2)}{color.g.hex(2)}{color.b.hex(2)}"
}

// In this window the hub is at (320, 353), and the drums are 53 pixels from it. The next two
// helpers count on that.
pub const picture_window: WindowSize = (1000, 620)

pub fn color_on_wheel(tab: BrowserTab, laps: F64, reach: F64 = 53.0) -> Text {
  color_at(tab, 320.0 + reach * (tau * laps).sin(), 353.0 - reach * (tau * laps).cos())
}

// What's drawn in each place of a wheel that hasn't rolled yet.
pub fn drums_drawn(tab: BrowserTab) -> List<Drum?> {
  List.filled_by(16, slot => {
    color = color_on_wheel(tab, -F64(slot + 1) / 16.0)
    Drum.all.first_where(drum => color == color_of(drum))
  })
}

pub fn open_workshop() -> BrowserTab {
  tab = open_small()
  tab.click("Build your wheel")
  tab
}

pub fn put(tab: BrowserTab, place: Int, drum: Str) {
  tab.click(css("#place-{place}"))
  tab.click(role(:menuitemradio, drum))
}

// What the workshop says is in each place, with a dash for an empty one.
pub fn places(tab: BrowserTab) -> Text {
  tab.texts(css(".place .name")).join(", ").replace("Empty", "-")
}

// Saves a wheel as another tab would. The changes go by the places' numbers, from 1.
pub fn store_wheel(tab: BrowserTab, rim: Rim, changes: [(Int, Drum)] = [], is_heard: Bool = true) {
  var changed = copy rim
  for (place, drum) in changes { changed.put(place - 1, drum) }
  tab.store(:local, "wheel", json.encode(changed), is_heard: is_heard)
}

pub fn expect_apart_and_inside(tab: BrowserTab, selectors: [Str], window: WindowSize) {
  (width, height) = window
  boxes = selectors.flat_map(selector => tab.bounding_boxes(css(selector)))
  for i, box in boxes {
    expect box.x >= 0.0 and box.x + box.width <= F64(width)
    expect box.y >= 0.0 and box.y + box.height <= F64(height)
    expect not boxes[..i].any(other => other.overlaps(box))
  }
}

// The playback's screen has room for all its parts in this window.
pub fn expect_playback_fits(tab: BrowserTab, window: WindowSize) {
  resize(tab, window)
  expect_apart_and_inside(tab, [".timeline", ".results", ".corner"], window)
}

// The gauge goes as the wheel passes the flag.
pub fn wait_for_flag(tab: BrowserTab) {
  while tab.count(css(".gauge")) == 1 { wait(1s) }
}

// Waits for the show to end, and returns what was heard of it, from cue number `from`.
pub fn finish_show(tab: BrowserTab, from: Int = 0) -> List<Cue> {
  while tab.count(css(".results")) == 0 { wait(2s) }

  // The playback may have begun already, and that's where the cues' times go back.
  all = heard()[from..]
  for i in 1..all.size {
    if all[i].at < all[i - 1].at { return all[..i] }
  }

  all
}

// Holding one key all the way is the quickest show, at about 43 seconds.
pub fn race(tab: BrowserTab) -> List<Cue> {
  tab.click("Start the show")
  tab.key_down("right")
  show = finish_show(tab)
  tab.key_up("right")
  show
}

// The first snare is at 1,195 ms, and place 6 crosses the top at 1,345.
pub fn pause_after_first_snare() -> BrowserTab {
  tab = open_small()
  tab.set_frame_rate(10)
  tab.click("Watch the roadie")
  while not drums_in(heard()).has(:snare) { wait(50ms) }
  tab.click("Pause")
  tab
}
