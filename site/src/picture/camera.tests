import ../rules/courses { Course }
import ../rules/rim { standard }
import ../rules/rims { Rims }
import ../rules/roadie
import ../rules/track { tick_length, wheel_radius }
import ./deck

type Width = Int where 360 <= it <= 3_840
type Height = Int where 360 <= it <= 2_160

// The style sheet puts the band's heads from 60% to 85% of the way down the window.
type BandPlace = Int where 60 <= it <= 85

test "wherever the wheel goes, it's in view, under the figures, and the floor is above the band" (
  course: Course,
  width: Width,
  height: Height,
  band_place: BandPlace,
  is_racing: Bool,
  has_figures: Bool,
) {
  set_time_limit(120s)
  var show = Show(course)
  if is_racing { show.advance_to(999_000, :forward) } else { roadie.drive_to(edit show, 999_000) }
  band_top = F64(height * band_place / 100)

  // The figures and the gauge take up to a third of the lowest window.
  ceiling = if has_figures { some(120.0) } else { none }
  var wheel_tops = List<F64>(), tops_with_no_band = List<F64>()
  for time in 0..show.now() by 100 {
    shot = Snapshot(show, Rims(standard), F64(time))
    camera = Camera(show, shot, (width, height), band_top, ceiling)
    expect camera.screen_y(deck.floor) < band_top
    expect camera.screen_y(gauge_foot(shot)) > (ceiling else 0.0) - 0.001
    top = shot.hub.y + wheel_radius
    wheel_tops.push(camera.screen_y(top))
    tops_with_no_band.push(Camera(show, shot, (width, height), none, none).screen_y(top))
  }

  // Making room for the band never takes the wheel higher up the window, where the figures are.
  highest = tops_with_no_band.min() else panic("a show has frames")
  expect highest > 0.0 and wheel_tops.all(top => top > highest - 0.001)
}

test "on the flat, any window shows four beats ahead of the hub" (width: Width, height: Height) {
  show = Show(:soundcheck)
  shot = Snapshot(show, Rims(standard), 0.0)
  for size in [(Int(width), Int(height)), (360, 680), (390, 844)] {
    camera = Camera(show, shot, (size.0, size.1), none, none)
    expect camera.screen_x(shot.hub.x + 4.0 * 20_000.0 * tick_length) < F64(size.0)
  }
}
