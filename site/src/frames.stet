// The loop of frames behind each canvas, and how much time a frame counts for.
import browser
import ./audio/speaker { Speaker }
import ./audio/waking
import ./picture/paint { Pen }

// A stall of the page counts for no more than this, so the wheel can't run far unattended.
const longest_frame = 250.0

// Draws every frame, and gives `pass_time` the milliseconds from one to the next. No time passes
// while the sound card is waking, or in a frame that finds the sound gone while `is_sounding`.
// That frame calls `lose_sound` instead.
pub fn animate(
  canvas: HTMLCanvasElement,
  draw: fn(Pen),
  pass_time: fn(F64),
  is_sounding: fn() -> Bool,
  lose_sound: fn(),
) {
  pen = canvas.get_context("2d") else return
  var last_frame = await Window.next_frame()
  loop {
    draw(pen)
    now = await Window.next_frame()
    frame = now - last_frame
    last_frame = now
    if is_sounding() and Speaker.was_interrupted() {
      lose_sound()
    } else if not waking.waits_through(frame) {
      pass_time(min(frame, longest_frame))
    }
  }
}
