import ./track { flat, jump, loop_the_loop, ramp }

// Pushes for some beats with no band to be behind, and returns how far the wheel turned.
fn ride(edit cage: Cage, track: Track, push: Push, beats: Int) -> Int {
  var turned = 0
  for _ in 0..beats * 100 { turned += cage.advance(track, push, 0.0, 0.01) }
  turned
}

test "a cage stands still until the drummer leans, and then rolls that way without slipping" {
  track = Track(flat(20))
  var cage = Cage { distance: track.start() }
  expect ride(edit cage, track, :upright, 4) == 0

  push = each(Push.forward, Push.back)
  turned = ride(edit cage, track, push, 3)
  expect cage.distance == track.start() + turned
  expect if push == :forward { turned > 20_000 } else { turned < -20_000 }
}

test "on the flat it settles at the band's tempo, in either direction" {
  track = Track(flat(20))
  pace = each(0.6, 1.4, -0.6, -1.4)
  var cage = Cage { distance: track.start(), pace }
  _ = ride(edit cage, track, :upright, 5)
  expect cage.pace.is_near(pace.sign(), 0.01)
}

test "a climb slows it, and a drop speeds it up" {
  degrees = each(20, -20)
  track = Track(ramp(8, degrees))
  var cage = Cage { distance: track.start(), pace: 1.0 }
  _ = ride(edit cage, track, :upright, 5)
  expect if degrees > 0 { cage.pace < 0.9 } else { cage.pace > 1.1 }
}

test "leaning gets it round a loop, even from a standstill on the wall" {
  track = Track(loop_the_loop())
  var cage = Cage { distance: track.start() + 60_000 }
  _ = ride(edit cage, track, :forward, 12)
  expect cage.distance > track.finish()
}

test "it stays on the stage at both ends" {
  track = Track(flat(1))
  var cage = Cage { distance: track.start() }
  push = each(Push.forward, Push.back)
  turned = ride(edit cage, track, push, 40)
  expect 0 <= cage.distance <= track.length() and cage.distance == track.start() + turned
}

test "in the air it spins freely, and flies the same way whatever the spin" {
  track = Track(jump(6))
  var steady = Cage { distance: track.start() + 40_000, pace: 1.0, flight: :forward }
  var fast = copy steady, reversed = copy steady
  expect ride(edit steady, track, :upright, 5) == 100_000
  expect ride(edit fast, track, :forward, 5) > 250_000
  expect ride(edit reversed, track, :back, 5) < -200_000
  expect fast.distance == steady.distance and reversed.distance == steady.distance

  _ = ride(edit reversed, track, :back, 1)
  expect reversed.flight is none and reversed.pace > 0.0
}

test "rolling backward into a gap flies back over it" {
  track = Track(jump(6))
  var cage = Cage { distance: track.start() + 165_000, pace: -1.0 }
  _ = ride(edit cage, track, :upright, 1)
  expect cage.flight == some(:backward)
  _ = ride(edit cage, track, :upright, 6)
  expect cage.flight is none and cage.distance < track.start() + 40_000
}
