// Draws one frame, from back to front.
import browser
import ../rules/show { Show }
import ../rules/snapshot { Snapshot }
import ./camera { Camera }
import ./deck
import ./paint { Pen, use_fade }
import ./rig
import ./stadium

// `sharpness` is how many of the canvas's pixels there are across one of the window's.
pub fn draw(pen: Pen, show: Show, shot: Snapshot, camera: Camera, sharpness: F64) {
  hue = show.course.hue
  pen.set_transform(sharpness, 0, 0, sharpness, 0, 0)
  pen.line_cap = :round
  pen.line_join = :round

  stadium.draw_sky(pen, camera, hue)
  for at in celebrations(show) {
    stadium.draw_fireworks(pen, camera, shot.time - F64(at), at % 360)
  }

  stadium.draw_stands(pen, shot, camera, hue)
  stadium.draw_beams(pen, shot, camera, hue)

  pen.translate(camera.screen_x(0.0), camera.screen_y(0.0))
  pen.scale(camera.scale, -camera.scale)
  deck.draw(pen, show.track, shot, camera, hue)
  pen.translate(shot.hub.x, shot.hub.y)
  rig.draw(pen, shot.pose, hue, fever: shot.fever())

  pen.set_transform(sharpness, 0, 0, sharpness, 0, 0)
  shade_edges(pen, camera.width, camera.height)
}

// The figures at the top and the band at the bottom need a dark ground to stand out from.
fn shade_edges(pen: Pen, width: F64, height: F64) {
  use_fade(pen, 50.0, "#05030bb0", 110.0, "#05030b00")
  pen.fill_rect(0, 0, width, 110)
  use_fade(pen, 0.74 * height, "#05030b00", 0.92 * height, "#05030be8")
  pen.fill_rect(0, 0.74 * height, width, 0.26 * height)
}

// There are fireworks for each fill that lands, and for finishing the course.
fn celebrations(show: Show) -> List<Int> {
  fills = show.landings.filter(landing => landing.points > 0).map(landing => landing.at)
  if show.ending is some(ending) and ending.is_finished {
    fills + [ending.last_chord_at]
  } else {
    fills
  }
}
