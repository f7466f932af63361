// The canvas that fills the window, and the loop that moves the show on and draws it.
import browser
import ./game
import ./picture/camera { Camera }
import ./picture/scene

var window_size = Window.size()
var sharpness = 1.0

pub live camera = Camera(game.show, game.shot, (@window_size.0, @window_size.1))

task follow_window {
  loop {
    @window_size = Window.size()

    // More pixels than this cost a phone its frame rate, and can hardly be seen.
    @sharpness = window.device_pixel_ratio.clamp(1.0, 2.0)
    await Window.wait_for(["resize"])
  }
}

fn animate(canvas: HTMLCanvasElement) {
  pen = canvas.get_context("2d") else return
  var last_frame = await Window.next_frame()
  loop {
    scene.draw(pen, game.show, game.shot, @camera, @sharpness)
    now = await Window.next_frame()
    game.pass_time(now - last_frame)
    last_frame = now
  }
}

pub view Stage() {
  <canvas
    width={(F64(@window_size.0) * @sharpness).to_int_clamped()}
    height={(F64(@window_size.1) * @sharpness).to_int_clamped()}
    role="img"
    aria-label="A drummer in a wheel of eight drums, on a stadium stage"
    on.mount={await animate(element)}
  ></canvas>
}
