import ./courses { Course }

fn pitches(notes: [Note]) -> List<Int> { notes.map(note => note.pitch) }

test "the bass follows the chords, and holds a note for its dashes" {
  tune = Course.soundcheck.tune()
  expect tune.notes_at(0, 1) == [Note { instrument: :bass, pitch: 45, length: 450 }]
  expect tune.notes_at(1, 1).is_empty()

  // A minor, F, C, G, and round again.
  expect [0, 16, 32, 48, 64].flat_map(at => pitches(tune.notes_at(at, 1))) == [45, 41, 48, 43, 45]
}

test "the guitar plays the bar's chord, but only once it has joined" {
  tune = Course.soundcheck.tune()
  expect tune.notes_at(2, 1).is_empty()
  expect pitches(tune.notes_at(2, 2)) == [57, 60, 52]
}

test "every member on stage is heard within two bars, and in the tune's key" {
  (tune, lineup) = (each(Course.all).tune(), each(1..=6))
  notes = List.filled_by(32, at => tune.notes_at(at, lineup)).flat_map(it => it)
  expect Set.of(notes.map(note => note.instrument)).size == lineup
  expect notes.all(note => tune.scale.has((note.pitch - tune.home).floor_mod(12)))
  expect Set.of(tune.last_chord(lineup).map(note => note.instrument)).size == lineup
}

test "every course starts and finishes on a level floor" {
  track = each(Course.all).track()
  end = track.at(track.finish())
  expect end.y.abs() < 0.1 and end.slope.sin().abs() < 0.001
  expect track.points.all(point => point.y > -0.1)
}
