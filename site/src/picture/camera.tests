import ../rules/courses { Course }
import ../rules/roadie
import ../rules/track { wheel_radius }
import ./deck

type Width = Int where 360 <= it <= 3_840
type Height = Int where 360 <= it <= 2_160

// The style sheet puts the band's heads from 60% to 85% of the way down the window.
type BandPlace = Int where 60 <= it <= 85

test "wherever the wheel goes, the floor is above the band and the wheel is in view" (
  course: Course,
  width: Width,
  height: Height,
  band_place: BandPlace,
  is_racing: Bool,
) {
  set_time_limit(120s)
  var show = Show(course)
  if is_racing { show.advance_to(999_000, :forward) } else { roadie.drive_to(edit show, 999_000) }
  band_top = F64(height * band_place / 100)
  for time in 0..show.now() by 100 {
    shot = Snapshot(show, F64(time))
    camera = Camera(show, shot, (width, height), band_top)
    expect camera.screen_y(deck.floor) < band_top
    expect camera.screen_y(shot.hub.y + wheel_radius) > 0.2 * F64(height)
  }
}
