import ./courses { Course }

fn crossings(entries: [Entry]) -> List<(Int, Int)> {
  entries.filter_map(entry => if entry.event is :crossing(slot) {
    (entry.at, Int(slot))
  } else {
    none
  })
}

test "place 1 comes with the first click, and still does after 300 bars" {
  beat = each(Course.all).tune().beat
  var rehearsal = Rehearsal(beat)
  entries = rehearsal.advance_to(1_200 * beat - 1)
  expect crossings(entries) == List.filled_by(4_800, i => (i * beat / 4, i % 16))
  expect entries.filter(entry => not entry.is_crossing())
    == List.filled_by(1_200, i => Entry { at: i * beat, event: :note(click(i)) })
}

test "a place that's turned back as it reaches the top crosses it again" {
  var rehearsal = Rehearsal(600)
  expect crossings(rehearsal.advance_to(150)) == [(0, 0), (150, 1)]
  rehearsal.turn_round()
  expect crossings(rehearsal.advance_to(460)) == [(151, 1), (301, 0), (451, 15)]
}

// The model counts the milliseconds since a place was at the top, and knows nothing of ticks.
test "however it's reversed, each place crosses once, in the rotation's order" (
  course: Course,
  frames: List<(u8, Bool)>,
) {
  beat = course.tune().beat
  var rehearsal = Rehearsal(beat), heard = List<Entry>(), expected = List<(Int, Int)>()
  var now = -1, way = 1, last_over = 15, past_top = beat / 4 - 1
  for (length, is_reversed) in frames {
    if is_reversed {
      rehearsal.turn_round()
      way = -way
    }

    heard.append(rehearsal.advance_to(now + length))
    for _ in 0..length {
      (now, past_top) = (now + 1, past_top + way)
      if past_top == beat / 4 {
        (last_over, past_top) = ((last_over + 1) % 16, 0)
        expected.push((now, last_over))
      } else if past_top < 0 {
        expected.push((now, last_over))
        (last_over, past_top) = ((last_over + 15) % 16, beat / 4 - 1)
      }
    }
  }

  expect crossings(heard) == expected
}
