// Draws one frame, from back to front.
import browser
import ../rules/show { Show }
import ../rules/snapshot { Snapshot }
import ./camera { Camera }
import ./deck
import ./paint { Pen }
import ./rig

// `sharpness` is how many of the canvas's pixels there are across one of the window's.
pub fn draw(pen: Pen, show: Show, shot: Snapshot, camera: Camera, sharpness: F64) {
  hue = show.course.hue
  pen.set_transform(sharpness, 0, 0, sharpness, 0, 0)
  pen.line_cap = :round
  pen.line_join = :round
  pen.fill_style = "#05030b"
  pen.fill_rect(0, 0, camera.width, camera.height)

  pen.translate(camera.screen_x(0.0), camera.screen_y(0.0))
  pen.scale(camera.scale, -camera.scale)
  deck.draw(pen, show.track, shot, camera, hue)
  pen.translate(shot.hub.x, shot.hub.y)
  rig.draw(pen, shot, hue)
}
