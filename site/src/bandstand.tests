import test_tabs { BrowserTab, css, wait }
import ./audio/speaker { Speaker }
import ./helpers { FakeSpeaker, heard, open_small }

with test_tabs, Speaker = FakeSpeaker {}

fn playing(tab: BrowserTab) -> List<Text> {
  tab.texts(css(".band .playing")).map(name => name.lower_ascii())
}

test "members join a player who keeps time, and leave one who races off" {
  tab = open_small()
  tab.click("Start the show")
  expect playing(tab) == ["bass"] and tab.count(css(".marks .waiting")) == 8
  tab.key_down("right")
  wait(1_400ms)
  tab.key_up("right")
  wait(11_400ms)
  expect playing(tab) == ["bass", "guitar", "organ"]
  expect tab.count(css(".marks .on_beat")) == 8 and tab.is_visible("7 of 8 brings in the horns")
  expect heard().any(cue => cue.sound is :note(note) and note.instrument == :organ)

  tab.key_down("right")
  wait(4_200ms)
  expect tab.is_visible("You're losing the organ!") and tab.count(css(".marks span")) == 8
  expect tab.count(css(".marks .on_beat")) <= 4
  wait(400ms)
  expect playing(tab) == ["bass", "guitar"] and tab.is_visible("Organ out")
}
