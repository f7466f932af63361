test "each hit is kept with the time of its step, among the band's notes" {
  var tape = Tape(-1)
  tape.roll(1)
  tape.add(Note { instrument: :click })
  tape.roll(9_000)
  tape.roll(16_000)
  tape.roll(-6_000)
  expect tape.now() == 20 and tape.turn() == 19_000
  expect tape.cues == [
    Cue { at: 5, sound: :drum(0) },
    Cue { at: 5, sound: :note(Note { instrument: :click }) },
    Cue { at: 15, sound: :drum(1) },
    Cue { at: 15, sound: :drum(2) },
    Cue { at: 20, sound: :drum(2) },
  ]
}

// The model turns a real ring of drums, a hundred ticks at a time, and knows nothing of pegs.
test "the hits match a wheel that's turned by hand" (moves: List<i8>) {
  var tape = Tape(50), expected = List<Cue>()
  var last_over = 0, past_top = 50
  for i, move in moves {
    tape.roll(Int(move) * 300)
    for _ in 0..Int(move).abs() * 3 {
      past_top += if move > 0 { 100 } else { -100 }
      if past_top > 10_000 {
        (last_over, past_top) = ((last_over + 1) % 8, 50)
        expected.push(Cue { at: 5 * i + 5, sound: :drum(last_over) })
      } else if past_top < 0 {
        expected.push(Cue { at: 5 * i + 5, sound: :drum(last_over) })
        (last_over, past_top) = ((last_over + 7) % 8, 9_950)
      }
    }
  }

  expect tape.hits() == expected
}
