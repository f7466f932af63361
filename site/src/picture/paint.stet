// Small things that all the drawings use.
import browser
import math { tau }
import ../rules/sounds { Drum }

pub type Pen = CanvasRenderingContext2D

pub table color_of(drum: Drum) -> Literal {
  :kick      => "#ff5470"
  :hat       => "#ffd84d"
  :snare     => "#4dd8ff"
  :ride      => "#ffab4d"
  :bass_drum => "#c77dff"
  :tom       => "#5cf2a0"
  :clap      => "#7c9bff"
  :open_hat  => "#fff0b3"
  :cowbell   => "#c9824f"
  :rimshot   => "#ff8ae0"
  :shaker    => "#b4f03c"
  :crash     => "#1fb8a6"
}

pub fn hsl(hue: Int, lightness: Int, opacity: F64 = 1.0, saturation: Int = 95) -> Text {
  "hsl({hue} {saturation}% {lightness}% / {opacity.clamp(0.0, 1.0).to_fixed(3)})"
}

// A number from 0 to 1 that looks random, but is always the same for the same seeds.
pub fn scatter(first: Int, second: Int = 0) -> F64 {
  ((F64(first) * 127.1 + F64(second) * 311.7).sin() * 43758.5453).floor_mod(1.0)
}

pub fn disc(pen: Pen, x: F64, y: F64, radius: F64, color: Str) {
  pen.fill_style = color
  pen.begin_path()
  pen.arc(x, y, radius, 0, tau)
  pen.fill()
}

pub fn ring(pen: Pen, x: F64, y: F64, radius: F64, width: F64, color: Str) {
  pen.begin_path()
  pen.arc(x, y, radius, 0, tau)
  stroke(pen, width, color)
}

pub fn line(pen: Pen, points: [(F64, F64)], width: F64, color: Str) {
  pen.begin_path()
  for (x, y) in points { pen.line_to(x, y) }
  stroke(pen, width, color)
}

pub fn stroke(pen: Pen, width: F64, color: Str) {
  pen.line_width = width
  pen.stroke_style = color
  pen.stroke()
}

// Fills a shape with the pen's current style.
pub fn fill_shape(pen: Pen, corners: [(F64, F64)]) {
  pen.begin_path()
  for (x, y) in corners { pen.line_to(x, y) }
  pen.fill()
}

pub fn glow(pen: Pen, x: F64, y: F64, radius: F64, hue: Int, opacity: F64) {
  light = pen.create_radial_gradient(x, y, 0, x, y, radius)
  light.add_color_stop(0, hsl(hue, 70, opacity: opacity))
  light.add_color_stop(1, hsl(hue, 55, opacity: 0.0))
  pen.fill_style = light
  pen.fill_rect(x - radius, y - radius, 2.0 * radius, 2.0 * radius)
}

// Has the pen fill with one color at `top`, fading to another at `bottom`.
pub fn use_fade(pen: Pen, top: F64, top_color: Str, bottom: F64, bottom_color: Str) {
  fade = pen.create_linear_gradient(0, top, 0, bottom)
  fade.add_color_stop(0, top_color)
  fade.add_color_stop(1, bottom_color)
  pen.fill_style = fade
}
