// A whole course as one SVG path, with its jumps left open.
import ../rules/track { Track }

pub data Outline { path: Text, view_box: Text }

pub fn Outline.new(track: Track) -> Outline {
  var path = "", is_pen_down = false
  for i in 0..track.points.size by 2 {
    point = track.points[i]
    if not point.is_gap {
      path.add("{if is_pen_down { "L" } else { "M" }}{point.x.round()} {(-point.y).round()}")
    }

    is_pen_down = not point.is_gap
  }

  Outline { path, view_box: "-200 -750 {track.at(track.length()).x.round() + 400.0} 950" }
}
