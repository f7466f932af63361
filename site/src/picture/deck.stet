// Draws the stage that the wheel rolls on. The pen is in the stage's units here, with y up.
import browser
import ../rules/rotation { slot_count }
import ../rules/snapshot { Snapshot }
import ../rules/track { Point, Track, points_per_beat, wheel_radius }
import ./camera { Camera }
import ./paint { Pen, disc, fill_shape, glow, hsl, line, scatter, stroke, use_fade }

const thickness = 14.0

// The whole course stands on this, flames and all.
pub const floor = -wheel_radius - thickness

// A meter follows a pair of neighboring places. Standard leaves every other place empty, so with a
// meter for each place, half of the wall would never answer a drum.
const places_a_meter = 2
const meters_a_lap = slot_count / places_a_meter

pub fn draw(pen: Pen, track: Track, shot: Snapshot, camera: Camera, hue: Int) {
  first = track.points.find_where(point => camera.can_see(point.x, 250.0)) else return
  last = track.points.find_last_where(point => camera.can_see(point.x, 250.0)) else return
  draw_front(pen, shot, camera, hue)
  draw_scaffold(pen, track, first, last, hue)
  draw_gaps(pen, track, first, last, shot)

  // The deck is a wide stroke along the ground, and its neon edge is two more.
  trace_ground(pen, track, first, last, thickness / 2.0)
  stroke(pen, thickness, hsl(hue, 17, saturation: 35))
  trace_ground(pen, track, first, last, 1.0)
  stroke(pen, 11.0, hsl(hue, 60, opacity: 0.15 + 0.15 * shot.pulse()))
  stroke(pen, 3.0, hsl(hue, 78))

  for i in first..=last {
    if i % points_per_beat != 0 or track.points[i].is_gap { continue }
    (x, y) = track.points[i].ground(depth: 8.5)
    disc(pen, x, y, 2.6, hsl(48, 75, opacity: 0.45 + 0.55 * shot.pulse()))
  }

  draw_finish(pen, track.at(track.finish()).x)
  draw_bumper(pen, track.at(0).x - wheel_radius - 36.0)
  draw_bumper(pen, track.at(track.length()).x + wheel_radius)
}

fn trace_ground(pen: Pen, track: Track, first: Int, last: Int, depth: F64) {
  pen.begin_path()
  for i in first..=last {
    (x, y) = track.points[i].ground(depth: depth)
    is_after_gap = i > 0 and track.points[i - 1].is_gap
    if is_after_gap { pen.move_to(x, y) } else { pen.line_to(x, y) }
  }
}

// The front of the stage is a wall of meters that jump with the drums.
fn draw_front(pen: Pen, shot: Snapshot, camera: Camera, hue: Int) {
  reach = max(camera.width, camera.height) / camera.scale
  use_fade(pen, floor, hsl(hue, 9, saturation: 50), floor - 170.0, "#05030b")
  pen.fill_rect(camera.x - reach, floor - reach, 2.0 * reach, reach)

  first = ((camera.x - reach / 2.0) / 26.0).to_int_clamped()
  for column in first..first + (1.3 * reach / 26.0).to_int_clamped() {
    slot = places_a_meter * column.floor_mod(meters_a_lap)
    lit = max(shot.pose.glow_of(slot), shot.pose.glow_of(slot + 1))
    level = 0.2 + 0.8 * lit + 0.35 * scatter(column) * shot.pulse()
    for row in 0..(level * 5.0).to_int_clamped(1, 5) {
      pen.fill_style = hsl(hue + 14 * row, 58, opacity: 0.36 - 0.05 * F64(row))
      pen.fill_rect(F64(column) * 26.0, floor - 12.0 - 8.0 * F64(row), 20, 5)
    }
  }
}

// Posts and braces hold up whatever part of the deck is off the floor and faces upward.
fn draw_scaffold(pen: Pen, track: Track, first: Int, last: Int, hue: Int) {
  pen.begin_path()
  for i in first..last {
    if i % 5 != 0 { continue }
    (here, next) = (track.points[i], track.points[min(i + 5, last)])
    is_in_air = here.is_gap and track.points[i - 1].is_gap
    if is_in_air or here.y < 4.0 or here.slope.cos() < 0.3 { continue }
    ((x, top), (next_x, next_top)) = (here.ground(depth: thickness), next.ground(depth: thickness))
    pen.move_to(x, floor)
    pen.line_to(x, top)
    var y = floor
    while not here.is_gap and y + 50.0 < min(top, next_top) {
      pen.move_to(x, y)
      pen.line_to(next_x, y + 50.0)
      pen.line_to(x, y + 50.0)
      y += 50.0
    }
  }

  stroke(pen, 2.5, hsl(hue, 34, saturation: 30))
}

// A gap has flames beneath it, and a dot along the flight for each half beat.
fn draw_gaps(pen: Pen, track: Track, first: Int, last: Int, shot: Snapshot) {
  for i in first..=last {
    point = track.points[i]
    if not point.is_gap { continue }
    if i % 5 == 0 { disc(pen, point.x, point.y, 2.5, "#ffffff70") }
    is_clear_of_lips = track.points[i - 6].is_gap and track.points[i + 6].is_gap
    if i % 4 == 0 and is_clear_of_lips { draw_flame(pen, point, i, shot) }
  }
}

fn draw_flame(pen: Pen, point: Point, seed: Int, shot: Snapshot) {
  x = point.x
  flicker = (shot.time / 70.0 + 40.0 * scatter(seed)).sin()
  height = 40.0 + 0.2 * point.y + 42.0 * shot.pulse() * scatter(seed, 1) + 6.0 * flicker
  glow(pen, x, floor + 20.0, 70.0, 22, 0.22)
  for (size, color) in [(1.0, "#ff5a1fe0"), (0.62, "#ffd35c")] {
    pen.fill_style = color
    pen.begin_path()
    pen.move_to(x - 5.0, floor + 6.0)
    pen.quadratic_curve_to(x - 26.0 * size, floor + 26.0, x + 5.0 * flicker, floor + height * size)
    pen.quadratic_curve_to(x + 26.0 * size, floor + 26.0, x + 5.0, floor + 6.0)
    pen.fill()
  }

  pen.fill_style = "#3b3550"
  fill_shape(pen, [
    (x - 11.0, floor),
    (x - 7.0, floor + 9.0),
    (x + 7.0, floor + 9.0),
    (x + 11.0, floor),
  ])
}

fn draw_finish(pen: Pen, x: F64) {
  line(pen, [(x, -wheel_radius), (x, 190.0)], 5.0, "#d9d4f0")
  for square in 0..24 {
    (column, row) = (square / 4, square % 4)
    pen.fill_style = if (column + row) % 2 == 0 { "#ffffff" } else { "#171226" }
    pen.fill_rect(x + 16.0 * F64(column), 124.0 + 16.0 * F64(row), 16, 16)
  }
}

// A bumper is a stack of amplifiers.
fn draw_bumper(pen: Pen, left: F64) {
  for row in 0..3 {
    bottom = floor + 44.0 * F64(row)
    pen.fill_style = "#2c2740"
    pen.fill_rect(left, bottom, 36, 42)
    disc(pen, left + 18.0, bottom + 21.0, 13.0, "#0d0a18")
    disc(pen, left + 18.0, bottom + 21.0, 4.0, "#5a527d")
  }
}
