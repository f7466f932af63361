import test_tabs { wait }
import ./helpers { FakeSpeaker, finish_show, heard, open_small, race }

with test_tabs, Speaker = FakeSpeaker {}

test "the playback has the same sounds at the same times, even if it's paused" {
  set_time_limit(180s)
  tab = open_small()
  tab.click("Start the show")
  tab.key_down("left")
  wait(3s)
  tab.key_up("left")
  tab.key_down("right")
  show = finish_show(tab)
  expect show.count(cue => cue.is_hit()) > 200

  wait(5s)
  tab.click("Pause the song")
  so_far = heard().size
  wait(3s)
  expect heard().size == so_far
  tab.click("Play the song")
  wait(55s)
  expect heard() == show + show

  // It stops at the end, and playing it again starts from the top.
  tab.click("Play the song")
  wait(2s)
  again = heard()[2 * show.size..]
  expect again.size > 5 and show.starts_with(again)
}

test "a playback keeps the speaker a slow frame ahead, and a seek cuts off what it was given" {
  set_time_limit(180s)
  tab = open_small()
  show = race(tab)
  (before, hushes) = (heard().size, Speaker.hush.calls.size)
  tab.type("Place in the song", "20")
  expect Speaker.hush.calls.size == hushes + 1

  // Whatever would fall due in a frame of 250 ms has been handed over before that frame begins.
  for _ in 0..10 {
    wait(200ms)
    now = Speaker.play.calls.last()?.args.now else panic("the song is playing")
    due = show.filter(cue => 20_000 <= cue.at <= now + 250)
    expect due.size > 0 and heard()[before..].starts_with(due)
  }

  tab.click(each("Roll again", "Courses"))
  expect Speaker.hush.calls.size == hushes + 2
}
