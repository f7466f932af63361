// A drum sounds at each of 5, 10, 15 and 20 ms.
fn four_hits() -> Tape {
  var tape = Tape(-1)
  for _ in 0..4 { tape.roll(5_000) }
  tape
}

test "a playhead gives each entry once, when it's due" {
  tape = four_hits()
  var playhead = Playhead(tape, 0)
  expect playhead.read(tape, 4).is_empty()
  expect playhead.read(tape, 10).map(entry => entry.at) == [5, 10]
  expect playhead.read(tape, 10).is_empty() and playhead.read(tape, 0).is_empty()
  expect playhead.read(tape, 99).map(entry => entry.at) == [15, 20]
}

test "a playhead that starts partway includes the entry at that time" {
  tape = four_hits()
  var playhead = Playhead(tape, 15)
  expect playhead.read(tape, 99).map(entry => entry.at) == [15, 20]
}
