import ./rotation { Slot }
import ./sounds { Note }

fn hit(slot: Slot, at: Int) -> Entry { Entry { at, event: :crossing(slot) } }

test "a big drum is on the beat up to 90 ms from it" {
  marks = [909, 910, 1000, 1090, 1091].map(at => judge_beat([hit(4, at)], 1000, 500))
  expect marks == [:early, :on_beat, :on_beat, :on_beat, :late]
}

test "silence, a small drum or the band's own click is a miss" {
  expect judge_beat([], 1000, 500) == :missed
  expect judge_beat([hit(each(1, 2, 3), 1000)], 1000, 500) == :missed
  click = Entry { at: 1000, event: :note(Note { instrument: :click }) }
  expect judge_beat([click], 1000, 500) == :missed
}

test "two big drums to a beat are a miss, even if one is dead on" {
  expect judge_beat([hit(0, 1000), hit(4, 1240)], 1000, 500) == :missed
  expect judge_beat([hit(0, 990), hit(0, 1010)], 1000, 500) == :missed
}

test "a hit midway between two beats belongs to the later one" {
  expect judge_beat([hit(0, 1250)], 1000, 500) == :missed
  expect judge_beat([hit(0, 1250)], 1500, 500) == :early
}

test "lateness is measured to the nearest beat, whichever way the wheel rolls" {
  expect lateness(40_000, :forward, 1000, 500) == 0
  expect lateness(38_000, :forward, 1000, 500) == 50
  expect lateness(42_000, :forward, 3000, 500) == -50
  expect lateness(42_000, :backward, 1000, 500) == 50
  expect lateness(-2_000, :backward, 1000, 500) == -50
}

test "lateness is how late the next big drum comes, if the wheel rolls on at the band's tempo" (
  turn: i32,
  heading: Heading,
  now: u16,
) {
  beat = each(400, 500, 1_000)
  ticks_a_ms = (if heading == :forward { 20_000 } else { -20_000 }) / beat
  var at = Int(now), turned = Int(turn)
  while turned.floor_div(20_000) == Int(turn).floor_div(20_000) {
    (at, turned) = (at + 1, turned + ticks_a_ms)
  }

  // Going back, a drum that stops just at the top sounds in the next millisecond.
  expect (at - lateness(turn, heading, now, beat)).floor_mod(beat) <= 1
}

test "the wheel is on the one just if place 1 is within 90 ms of the bar line" {
  expect [1_909, 1_910, 2_000, 2_090, 2_091].map(now => is_on_the_one(80_000, now, 500))
    == [false, true, true, true, false]
  expect [0, 1, 2, 3].map(beat => is_on_the_one(-20_000, 4_000 + 500 * beat, 500))
    == [false, false, false, true]
}

test "a wheel that's on the beat is on the one for just one of its four big drums" (
  turn: i32,
  now: u16,
) {
  beat = each(480, 540, 600)
  turns = [0, 1, 2, 3].map(beats => Int(turn) + 20_000 * beats)
  is_on_beat = lateness(turn, :forward, now, beat).abs() <= 90
  expect turns.count(it => is_on_the_one(it, now, beat)) == if is_on_beat { 1 } else { 0 }
}
