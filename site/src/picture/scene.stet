// Draws one frame, from back to front.
import browser
import ../rules/show { Show }
import ../rules/snapshot { Snapshot }
import ./camera { Camera }
import ./deck
import ./paint { Pen }
import ./rig
import ./stadium

// `sharpness` is how many of the canvas's pixels there are across one of the window's.
pub fn draw(pen: Pen, show: Show, shot: Snapshot, camera: Camera, sharpness: F64) {
  hue = show.course.hue
  pen.set_transform(sharpness, 0, 0, sharpness, 0, 0)
  pen.line_cap = :round
  pen.line_join = :round

  stadium.draw_sky(pen, camera, hue)
  for at in celebrations(show) {
    stadium.draw_fireworks(pen, camera, shot.time - F64(at), at % 360)
  }

  stadium.draw_stands(pen, shot, camera, hue)
  stadium.draw_beams(pen, shot, camera, hue)

  pen.translate(camera.screen_x(0.0), camera.screen_y(0.0))
  pen.scale(camera.scale, -camera.scale)
  deck.draw(pen, show.track, shot, camera, hue)
  pen.translate(shot.hub.x, shot.hub.y)
  rig.draw(pen, shot, hue)
}

// There are fireworks for each fill that lands, and for finishing the course.
fn celebrations(show: Show) -> List<Int> {
  fills = show.landings.filter(landing => landing.points > 0).map(landing => landing.at)
  if show.ending is some(ending) and ending.is_finished {
    fills + [ending.last_chord_at]
  } else {
    fills
  }
}
