fn slots_crossed(from: Int, to: Int) -> List<Int> {
  pegs_crossed(from, to).map(peg => Int(slot_of(peg)))
}

test "a lap forward plays every place in order, and a lap back plays them in reverse" {
  expect slots_crossed(-1, 79_999) == List.filled_by(16, i => i)
  expect slots_crossed(-1, -80_001) == List.filled_by(16, i => 15 - i)
}

test "a drum that stops at the top sounds once, and again only if it goes back over" {
  expect slots_crossed(9_999, 10_000) == [2]
  expect slots_crossed(10_000, 10_000) == []
  expect slots_crossed(10_000, 10_001) == []
  expect slots_crossed(10_000, 9_999) == [2]
}

test "it makes no difference where a roll is cut in two" (start: i16, first: u16, second: u16) {
  (from, middle, to) = (Int(start), Int(start) + first, Int(start) + first + second)
  expect pegs_crossed(from, middle) + pegs_crossed(middle, to) == pegs_crossed(from, to)
  expect pegs_crossed(to, middle) + pegs_crossed(middle, from) == pegs_crossed(to, from)
}
