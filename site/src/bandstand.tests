import test_tabs { BrowserTab, css, wait }
import ./audio/speaker { Speaker }
import ./helpers { FakeSpeaker, finish_show, heard, open_small, phones, resize, shrink }

with test_tabs, Speaker = FakeSpeaker {}

fn playing(tab: BrowserTab) -> List<Text> {
  tab.texts(css(".band .playing")).map(name => name.lower_ascii())
}

test "members join a player who keeps time, and leave one who races off" {
  tab = open_small()
  tab.click("Start the show")
  expect playing(tab) == ["bass"] and tab.count(css(".marks .waiting")) == 8
  tab.key_down("right")
  wait(1_400ms)
  tab.key_up("right")
  wait(11_400ms)
  expect playing(tab) == ["bass", "guitar", "organ"]
  expect tab.count(css(".marks .on_beat")) == 8 and tab.is_visible("7 of 8 brings in the horns")
  expect heard().any(cue => cue.sound is :note(note) and note.instrument == :organ)

  tab.key_down("right")
  wait(4_200ms)
  expect tab.is_visible("You're losing the organ!") and tab.count(css(".marks span")) == 8
  expect tab.count(css(".marks .on_beat")) <= 4
  wait(400ms)
  expect playing(tab) == ["bass", "guitar"] and tab.is_visible("Organ out")
}

// Flames and the edge of the deck are bright, and the front of the stage is dim.
fn is_bright_behind_heads(tab: BrowserTab) -> Bool {
  band = tab.bounding_box(css(".band"))
  for step in 0..(band.width / 3.0).to_int_clamped() {
    color = tab.color_at(css("canvas"), band.x + 3.0 * F64(step), band.y)
    if max(color.r, color.g) > 150 { return true }
  }

  false
}

test "the band is clear of a jump's flames, and of the foot of a loop" {
  set_time_limit(120s)
  tab = open_small()
  tab.click("Neon Overpass")
  tab.click("Watch the roadie")
  shrink(tab)

  // These are the tops of the first jump and the first loop.
  wait(each(19_800ms, 28_800ms))
  tab.resize(1280, 760)
  wait(400ms)
  expect not is_bright_behind_heads(tab)
}

test "the band is clear of the highest jump in any window, and in the playback" {
  set_time_limit(180s)
  tab = open_small()
  tab.click("Neon Overpass")
  tab.click("Watch the roadie")
  shrink(tab)
  wait(43_400ms)
  tab.press("escape")
  for window in phones + [(700, 720), (1024, 1366), (1920, 1080)] {
    resize(tab, window)
    wait(400ms)
    expect not is_bright_behind_heads(tab)
  }

  tab.click("Carry on")
  shrink(tab)
  _ = finish_show(tab)
  tab.resize(1280, 760)
  tab.type("Place in the song", "43")
  wait(200ms)
  expect not is_bright_behind_heads(tab)
}
