// Where the stage falls in the window.
import ../rules/show { Show }
import ../rules/snapshot { Snapshot }
import ../rules/tape { step_ms }
import ../rules/track { wheel_radius }
import ./deck { floor }

// A side of the picture, in pixels. The drawings divide by these, and the number of fans in a row
// grows as the height shrinks.
pub const shortest_side = 100
pub type Side = Int where it >= shortest_side

// However narrow the window, this much of the stage shows, with over four beats of it ahead.
const narrowest_view = 670.0

// `x` and `y` are the point of the stage that's at the window's anchor. `scale` is how many pixels
// there are to a unit of the stage.
pub data Camera { width: F64, height: F64, scale: F64, x: F64, y: F64 }

// `band_top` is how far down the window the band's heads are, if the band is on show. `ceiling` is
// how far down the gauge's foot has to stay, if there are figures above it.
pub fn Camera.new(
  show: Show,
  shot: Snapshot,
  size: (Side, Side),
  band_top: F64?,
  ceiling: F64?,
) -> Camera {
  (width, height) = (F64(size.0), F64(size.1))

  // It follows the wheel's recent height, and pulls back as that rises to keep the floor in view.
  step = shot.time.to_int_clamped(0, show.now()) / step_ms
  heights = List.filled_by(16, i => show.track.at(show.past_cages[max(0, step - 9 * i)].distance).y)
  rise = heights.sum() / 16.0
  scale = min(height / 620.0, width / narrowest_view) / (1.0 + rise / 800.0)
  var camera = Camera { width, height, scale, x: shot.hub.x, y: 0.62 * rise }
  if band_top.map(top => top - 0.015 * height) is some(limit) and camera.screen_y(floor) > limit {
    camera.pull_back(floor, limit, rise + wheel_radius)
  }

  if ceiling is some(limit) and camera.screen_y(gauge_foot(shot)) < limit {
    camera.pull_back(gauge_foot(shot), limit, floor)
  }

  camera
}

// The height on the stage at which the gauge rides.
pub fn gauge_foot(shot: Snapshot) -> F64 { shot.hub.y + wheel_radius + 20.0 }

// Pulls back until the height `level` is `limit` pixels down the window. What's at the height
// `pivot` stays where it is. A window that's too small to play in may have no room for that.
fn Camera.pull_back(edit self, level: F64, limit: F64, pivot: F64) {
  scale = max((limit - @screen_y(pivot)) / (pivot - level), @scale / 4.0)
  (@scale, @y) = (scale, pivot - (pivot - @y) * @scale / scale)
}

// The wheel stays left of the middle, so that there's time to see what's coming.
pub fn Camera.screen_x(self, x: F64) -> F64 { 0.32 * @width + (x - @x) * @scale }
pub fn Camera.screen_y(self, y: F64) -> F64 { 0.57 * @height - (y - @y) * @scale }

pub fn Camera.can_see(self, x: F64, margin: F64) -> Bool {
  -margin * @scale < @screen_x(x) < @width + margin * @scale
}
