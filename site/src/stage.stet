// The canvas that fills the window, and the camera that points it at the wheel.
import browser
import page
import ./frames
import ./game
import ./picture/camera { Camera, Side, shortest_side }
import ./picture/paint { Pen }
import ./picture/scene
import ./ride

var picture_size = measure_window()
var sharpness = 1.0
var band_top: F64? = none
var ceiling: F64? = none

pub live camera = Camera(ride.show, game.shot, @picture_size, @band_top, @ceiling)

// A window can be squeezed to nothing, and then the style sheet shrinks the picture to fit.
fn measure_window() -> (Side, Side) {
  (width, height) = Window.size()
  (max(width, shortest_side), max(height, shortest_side))
}

task follow_window {
  loop {
    @picture_size = measure_window()

    // More pixels than this cost a phone its frame rate, and can hardly be seen.
    @sharpness = window.device_pixel_ratio.clamp(1.0, 2.0)
    await Window.wait_for(["resize"])
  }
}

// The style sheet places the band, and leaves it out of some screens.
task follow_band {
  restart on game.phase, @picture_size

  await next_draw()
  @band_top = if page.rect(".band") is some(box) and box.height > 0.0 { box.y } else { none }
}

// It sizes the gauge and the figures too. The gauge is gone once the judging has ended.
task follow_figures {
  restart on game.phase, @picture_size, ride.show.ending

  await next_draw()
  @ceiling = measure_ceiling()
}

fn measure_ceiling() -> F64? {
  (figures, map) = (try page.rect(".scoreboard"), try page.rect(".map"))
  gauge = try page.rect(".gauge")
  max(figures.y + figures.height, map.y + map.height) + 2.0 + gauge.height
}

fn draw(pen: Pen) { scene.draw(pen, ride.show, game.shot, @camera, @sharpness) }

fn animate(canvas: HTMLCanvasElement) {
  await frames.animate(canvas, draw, game.pass_time, game.is_sounding, game.lose_sound)
}

pub view Stage() {
  <canvas
    width={(F64(@picture_size.0) * @sharpness).to_int_clamped()}
    height={(F64(@picture_size.1) * @sharpness).to_int_clamped()}
    role="img"
    aria-label="A drummer in a wheel of drums, on a stadium stage"
    on.mount={await animate(element)}
  ></canvas>
}
