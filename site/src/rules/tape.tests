test "each hit is kept with the time of its step, among the band's notes" {
  var tape = Tape(-1)
  tape.roll(1)
  tape.add(Note { instrument: :click })
  tape.roll(4_500)
  tape.roll(8_000)
  tape.roll(-3_000)
  expect tape.now() == 20 and tape.turn() == 9_500
  expect tape.entries == [
    Entry { at: 5, event: :crossing(0) },
    Entry { at: 5, event: :note(Note { instrument: :click }) },
    Entry { at: 15, event: :crossing(1) },
    Entry { at: 15, event: :crossing(2) },
    Entry { at: 20, event: :crossing(2) },
  ]
}

// The model turns a real ring of places, a hundred ticks at a time, and knows nothing of pegs.
test "the hits match a wheel that's turned by hand" (moves: List<i8>) {
  var tape = Tape(50), expected = List<Entry>()
  var last_over = 0, past_top = 50
  for i, move in moves {
    tape.roll(Int(move) * 300)
    for _ in 0..Int(move).abs() * 3 {
      past_top += if move > 0 { 100 } else { -100 }
      if past_top > 5_000 {
        (last_over, past_top) = ((last_over + 1) % 16, 50)
        expected.push(Entry { at: 5 * i + 5, event: :crossing(last_over) })
      } else if past_top < 0 {
        expected.push(Entry { at: 5 * i + 5, event: :crossing(last_over) })
        (last_over, past_top) = ((last_over + 15) % 16, 4_950)
      }
    }
  }

  expect tape.crossings() == expected
}
