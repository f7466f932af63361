// The shape of a stage, as the path that the wheel's hub takes.
//
// A distance along it is in the wheel's ticks, so a wheel that rolls a tick also turns a tick.
// Positions are in the picture's units, with y pointing up.
import math { tau }
import ./rotation { beat_ticks, lap_ticks }

pub const wheel_radius = 70.0
pub const tick_length = tau * wheel_radius / F64(lap_ticks)

pub const points_per_beat = 10
pub const point_ticks = beat_ticks / points_per_beat
const point_length = F64(point_ticks) * tick_length

// There's room to roll backward from the start, and to slow down after the finish.
const run_up_beats = 10
const run_out_beats = 12

// A kicker has a spring in it, which throws the wheel higher than its slope alone would.
const spring = 1.8

// A piece is as long as the beats that it takes at the band's tempo. A bend turns upward by its
// degrees, and a gap is a flight that comes down as steeply as it went up.
pub type Piece = straight(beats: Int) | bend(beats: Int, degrees: Int) | gap(beats: Int)

// `slope` is in radians. It and `is_gap` describe the way on to the next point.
pub data Point { x: F64 = 0.0, y: F64 = 0.0, slope: F64 = 0.0, is_gap: Bool = false }

pub type Track { pub readonly points: List<Point> }
  claim @points.size >= 1

pub fn Track.new(pieces: [Piece]) -> Track {
  var points = List<Point>(), end = Point {}
  for piece in [Piece.straight(run_up_beats)] + pieces + [Piece.straight(run_out_beats)] {
    end = match piece {
      :straight(beats) => lay_bend(edit points, end, beats, 0)
      :bend(beats, degrees) => lay_bend(edit points, end, beats, degrees)
      :gap(beats) => lay_gap(edit points, end, beats)
    }
  }

  points.push(end)
  Track { points }
}

// Adds a piece's points, and returns where the next piece begins.
fn lay_bend(edit points: List<Point>, start: Point, beats: Int, degrees: Int) -> Point {
  count = beats * points_per_beat
  swing = F64(degrees).to_radians() / F64(count)
  var here = start
  for _ in 0..count {
    points.push(here)
    here.x += point_length * (here.slope + swing / 2.0).cos()
    here.y += point_length * (here.slope + swing / 2.0).sin()
    here.slope += swing
  }

  here
}

fn lay_gap(edit points: List<Point>, start: Point, beats: Int) -> Point {
  count = beats * points_per_beat
  width = F64(count) * point_length
  for i in 0..count {
    part = F64(i) / F64(count)
    rise = spring * start.slope.tan() * width * part * (1.0 - part)
    points.push(Point { ..start, x: start.x + width * part, y: start.y + rise, is_gap: true })
  }

  Point { ..start, x: start.x + width, slope: -start.slope }
}

pub fn Track.length(self) -> Int { (@points.size - 1) * point_ticks }
pub fn Track.start(self) -> Int { run_up_beats * beat_ticks }
pub fn Track.finish(self) -> Int { @length() - run_out_beats * beat_ticks }

// Where the hub is at a distance along the track. Beyond either end, it's at that end.
pub fn Track.at(self, distance: Int) -> Point {
  along = distance.clamp(0, @length())
  here = @points[along / point_ticks]
  next = @points.get(along / point_ticks + 1) else return here
  part = F64(along % point_ticks) / F64(point_ticks)
  Point { ..here, x: here.x + (next.x - here.x) * part, y: here.y + (next.y - here.y) * part }
}

// How far a wheel at this distance has to fly in the direction of `sign`, before it lands.
pub fn Track.flight_left(self, distance: Int, sign: Int) -> Int {
  var landing = distance / point_ticks
  while @points.get(landing)?.is_gap else false { landing += sign }
  edge = if sign > 0 { landing } else { landing + 1 }
  max(0, (edge * point_ticks - distance) * sign)
}

// The point of the ground that's `depth` below a wheel whose hub is here.
pub fn Point.ground(self, depth: F64 = 0.0) -> (F64, F64) {
  reach = wheel_radius + depth
  (@x + reach * @slope.sin(), @y - reach * @slope.cos())
}

pub fn flat(beats: Int) -> List<Piece> { [:straight(beats)] }

// A ramp that climbs, or that drops if `degrees` is negative. It takes two beats more than `beats`.
pub fn ramp(beats: Int, degrees: Int) -> List<Piece> {
  [:bend(1, degrees), :straight(beats), :bend(1, -degrees)]
}

pub fn hill(beats: Int, degrees: Int) -> List<Piece> {
  ramp(beats, degrees) + flat(1) + ramp(beats, -degrees)
}

// Its top is tighter than its sides, so it comes out further on than it went in.
pub fn loop_the_loop() -> List<Piece> { [:bend(3, 90), :bend(3, 180), :bend(3, 90)] }

pub fn jump(beats: Int) -> List<Piece> { [:bend(2, 30), :gap(beats), :bend(2, 30)] }
