import ./courses { Course }
import ./roadie

test "a show that stalls keeps its biggest band and its fill, but gets no stars" {
  var show = Show(:soundcheck)
  roadie.drive_to(edit show, 30_000)
  while not show.is_over() {
    show.step(if show.cage.pace > 0.0 { :back } else { :upright })
  }

  // It keeps 42 or 43 of the 392 beats before the curfew, and a percentage is rounded down.
  expect show.band.marks.size == 392 and show.band.lineup == 1
  expect Review(show)
    == Review { stars: 0, percent_on_time: 10, biggest_band: 6, fills_landed: 1, jumps: 1 }
}

test "the roadie gets full marks on each course" {
  (course, points) = each((Course.soundcheck, 7_900), (:overpass, 8_860), (:encore, 11_920))
  var show = Show(course)
  roadie.drive_to(edit show, 999_000)
  expect (Review(show).percent_on_time, Review(show).stars, show.points) == (100, 3, points)
}

test "a jump with no extra hits isn't a fill" {
  var show = Show(:soundcheck)
  while not show.is_over() {
    show.step(if show.cage.flight is none { roadie.choose_push(show) } else { :upright })
  }

  expect Review(show)
    == Review { stars: 3, percent_on_time: 100, biggest_band: 6, fills_landed: 0, jumps: 2 }
}
