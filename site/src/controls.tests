import test_tabs { BrowserTab, css, open_tab, wait }
import ./audio/speaker { Speaker }
import ./helpers { FakeSpeaker, finish_show, open_small }

with test_tabs, Speaker = FakeSpeaker {}

type Hand = key | mouse | finger

fn start_show() -> BrowserTab {
  tab = open_tab("/")
  tab.click("Start the show")
  tab
}

fn leaning(tab: BrowserTab) -> List<Text> { tab.texts(css(".pad[aria-pressed=true]")) }

fn lean_with(tab: BrowserTab, hand: Hand) {
  match hand {
    :key => tab.key_down("right")
    :mouse => {
      tab.point_at("Lean forward", 40.0, 40.0)
      tab.pointer_down()
    }
    :finger => tab.finger_down("Lean forward", 40.0, 40.0)
  }
}

fn let_go(tab: BrowserTab, hand: Hand) {
  match hand {
    :key => tab.key_up("right")
    :mouse => tab.pointer_up()
    :finger => tab.finger_up()
  }
}

test "the latest key wins, and letting it go hands back to the one before" {
  tab = start_show()
  expect leaning(tab).is_empty()
  tab.key_down("right")
  expect leaning(tab) == ["Lean forward"]
  tab.key_down("a")
  expect leaning(tab) == ["Lean back"]
  tab.key_up("a")
  expect leaning(tab) == ["Lean forward"]
  tab.key_up("right")
  expect leaning(tab).is_empty()
}

test "D leans forward, and an arrow doesn't lean with Ctrl, Alt or Meta down" {
  tab = start_show()
  tab.key_down("d")
  expect leaning(tab) == ["Lean forward"]
  tab.key_up("d")
  tab.key_down(each("ctrl", "alt", "meta"))
  tab.key_down("right")
  expect leaning(tab).is_empty()
}

test "two fingers can take turns, and a touch that's interrupted lets go" {
  tab = start_show()
  tab.finger_down("Lean forward", 40.0, 40.0)
  tab.finger_down("Lean back", 40.0, 40.0, finger: 2)
  expect leaning(tab) == ["Lean back"]
  tab.finger_up(finger: 2)
  expect leaning(tab) == ["Lean forward"]
  tab.cancel_touch()
  expect leaning(tab).is_empty()
}

test "a pointer that slides off a pad lets go when it's lifted" {
  tab = start_show()
  tab.point_at("Lean forward", 40.0, 40.0)
  tab.pointer_down()
  tab.point_at("Lean forward", -300.0, -300.0)
  expect leaning(tab) == ["Lean forward"]
  tab.pointer_up()
  expect leaning(tab).is_empty()
}

test "a key that's let go during a pause doesn't stay down" {
  tab = start_show()
  tab.key_down("right")
  tab.press("escape")
  expect tab.is_visible("Paused")
  tab.key_up("right")
  tab.press("escape")
  expect not tab.is_visible("Paused") and leaning(tab).is_empty()
}

test "whatever is let go while the sound is interrupted doesn't stay down" {
  tab = start_show()
  hand = each(Hand.all)
  lean_with(tab, hand)
  Speaker.was_interrupted.answer_next(true)
  wait(100ms)
  expect tab.is_visible("The sound was interrupted")
  let_go(tab, hand)
  tab.click("Carry on")
  expect not tab.is_visible("Paused") and leaning(tab).is_empty()
}

test "leaving the tab pauses the show, and lets go of the keys" {
  tab = start_show()
  tab.key_down("right")
  tab.hide()
  tab.show()
  tab.click("Carry on")
  expect leaning(tab).is_empty()
}

test "a finger that's lifted after the finish doesn't lean in the next show" {
  set_time_limit(180s)
  tab = open_small()
  tab.click("Start the show")
  tab.finger_down("Lean forward", 40.0, 40.0)
  _ = finish_show(tab)
  tab.finger_up()
  tab.click("Roll again")
  expect leaning(tab).is_empty()
}

test "whatever screen it's let go on, nothing leans once it has been let go" {
  set_time_limit(180s)
  tab = open_small()
  tab.click("Start the show")
  hand = each(Hand.all)
  lean_with(tab, hand)
  expect leaning(tab) == ["Lean forward"]
  tab.press("escape")
  way_back = ["Choose a course", "Watch the roadie", "Your turn"]
  let_go_after = each(0..=way_back.size)
  for button in way_back[..let_go_after] { tab.press_in(button, "enter") }
  let_go(tab, hand)
  for button in way_back[let_go_after..] { tab.press_in(button, "enter") }
  expect tab.is_visible("Lean forward") and leaning(tab).is_empty()
}
