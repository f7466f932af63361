import test_tabs { wait }
import ./helpers { FakeSpeaker, heard, open_small }
import ./rules/hits { drums_in }
import ./rules/rim { standard }

with test_tabs, Speaker = FakeSpeaker {}

test "the lobby is silent, and a wheel that stands still plays no drums" {
  tab = open_small()
  wait(3s)
  expect heard().is_empty()
  tab.click("Start the show")
  wait(3s)
  clicks = heard().filter(cue => cue.sound is :note(note) and note.instrument == :click)
  expect clicks.map(cue => cue.at) == [0, 600, 1_200, 1_800, 2_400]
  expect drums_in(heard()).is_empty()
}

test "leaning forward plays the pattern" {
  tab = open_small()
  tab.click("Start the show")
  tab.key_down("right")
  wait(4s)
  expect drums_in(heard())[..10]
    == [:kick, :hat, :snare, :ride, :bass_drum, :tom, :clap, :open_hat, :kick, :hat]
}

test "leaning back plays the pattern in reverse" {
  tab = open_small()
  tab.click("Start the show")
  tab.key_down("left")
  wait(4s)
  expect drums_in(heard())[..10]
    == [:open_hat, :clap, :tom, :bass_drum, :ride, :snare, :hat, :kick, :open_hat, :clap]
}

test "starting over goes back to the first click" {
  tab = open_small()
  tab.click("Watch the roadie")
  wait(3s)
  tab.press("escape")
  first_try = heard()
  tab.click("Start over")
  wait(4s)
  expect heard()[first_try.size..].starts_with(first_try)
}

test "the keys do nothing while the roadie drives, until the player takes a turn" {
  tab = open_small()
  tab.click("Watch the roadie")
  tab.key_down("left")
  wait(4s)
  expect drums_in(heard())[..4] == [:kick, :hat, :snare, :ride]
  before = heard().size
  tab.click("Your turn")
  wait(4s)
  expect drums_in(heard()[before..])[..4] == [:open_hat, :clap, :tom, :bass_drum]
}

test "a stall moves the show on by just a quarter of a second, and loses no sound" {
  tab = open_small()
  tab.click("Watch the roadie")
  wait(2s)
  tab.set_frame_rate(1)
  wait(5s)
  times = Speaker.play.calls.map(call => call.args.now)
  expect List.filled_by(times.size - 1, i => times[i + 1] - times[i]).max() == 250

  var unbroken = Show(:soundcheck)
  roadie.drive_to(edit unbroken, times[times.size - 1])
  expect heard() == standard.play(unbroken.tape.entries)
}
