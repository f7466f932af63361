const beat_length = 109.956

test "a beat of flat track is a quarter of the wheel's rim" {
  track = Track(flat(4))
  expect track.finish() - track.start() == 80_000
  expect (track.at(track.finish()).x - track.at(track.start()).x).is_near(4.0 * beat_length, 0.01)
  expect track.at(1_000).x.is_near(beat_length / 20.0, 0.01)
  expect track.at(-5) == track.points[0] and track.at(99_000_000) == track.points.last()
}

test "hills, loops and jumps all come back down to a level stage" {
  track = Track(each(hill(3, 20), loop_the_loop(), jump(6)))
  end = track.at(track.finish())
  expect end.y.abs() < 0.01 and end.slope.sin().abs() < 0.0001 and end.slope.cos() > 0.0
  expect track.points.any(point => point.y > 100.0)
}

test "the ground is under the wheel, and over it at the top of a loop" {
  track = Track(loop_the_loop())
  expect track.at(0).ground() == (0.0, -70.0)
  top = track.at(track.start() + 90_000)
  expect (top.ground().1 - top.y).is_near(70.0, 0.01)
}

test "a gap is as long as its beats, from either side" {
  track = Track(jump(6))
  lip = track.start() + 40_000
  expect not track.at(lip - 1).is_gap and track.at(lip).is_gap
  expect track.at(lip + 119_999).is_gap and not track.at(lip + 120_000).is_gap
  expect track.flight_left(lip + 500, 1) == 119_500 and track.flight_left(lip + 500, -1) == 500
  expect track.flight_left(lip - 500, 1) == 0 and track.flight_left(lip - 500, -1) == 0
}
