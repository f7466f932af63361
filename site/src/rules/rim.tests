import ./cage { Push }
import ./coach
import ./courses { Course }
import ./hits { hits_in }
import ./roadie
import ./show { Show }

const only_big = Rim {
  places: List.filled_by(16, i => if i % 4 == 0 { standard.places[i] } else { none }),
}

const all_filled = Rim { places: List.filled_by(16, i => some(Drum.all[i % 8])) }

fn driven(course: Course) -> Show {
  var show = Show(course)
  roadie.drive_to(edit show, 999_000)
  show
}

fn hits_of(rim: Rim, show: Show) -> List<(Int, Drum)> { hits_in(rim.play(show.tape.entries)) }

test "with its small places empty, the wheel plays just the big drums" {
  hits = hits_of(only_big, driven(:soundcheck))
  expect hits.size == 138
  expect hits[..4] == [(560, :kick), (1_195, :snare), (1_795, :bass_drum), (2_400, :clap)]
}

test "with every place filled, the wheel plays sixteenth notes" {
  expect Course.all.map(course => hits_of(all_filled, driven(course)).size) == [549, 629, 769]
  expect hits_of(all_filled, driven(:soundcheck))[..4]
    == [(560, :kick), (740, :hat), (895, :snare), (1_045, :ride)]
}

test "a fill pays what it would on Standard, and its headline has no count of hits" {
  show = driven(:soundcheck)
  expect show.landings.map(it => coach.news(show, it.at)?.words else "")
    == ["Fill! +780", "Fill! +1,260"]
}

// The model follows each drum round the rim, and knows nothing of pegs or entries.
test "on any wheel, a show sounds each drum as it crosses the top, and nothing else" (
  course: Course,
  big: [Drum; 4],
  small: [Drum?; 16],
  leans: List<(Push, u8)>,
) {
  places = List.filled_by(16, i => if i % 4 == 0 { some(big[i / 4]) } else { small[i] })
  var show = Show(course), expected = List<(Int, Drum)>()
  for (push, length) in leans { show.advance_to(show.now() + 10 * Int(length), push) }
  for step in 1..show.tape.turns.size {
    for i, place in places {
      // A step is far less than half a lap, so a greater change than that is a wrap at the top.
      before = (show.tape.turns[step - 1] - 5_000 * i).floor_mod(80_000)
      after = (show.tape.turns[step] - 5_000 * i).floor_mod(80_000)
      if (after - before).abs() > 40_000 and place is some(drum) { expected.push((5 * step, drum)) }
    }
  }

  expect hits_of(Rim { places }, show) == expected
}
