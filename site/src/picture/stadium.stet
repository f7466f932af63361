// Draws all that's behind the stage: the sky, the stands, the lights and the fireworks. The pen is
// in the window's pixels here.
import browser
import math { tau }
import ../rules/snapshot { Snapshot }
import ./camera { Camera }
import ./paint { Pen, disc, fill_shape, glow, hsl, line, scatter, stroke, use_fade }

const row_count = 13

pub fn draw_sky(pen: Pen, camera: Camera, hue: Int) {
  use_fade(pen, 0.0, "#05030f", 0.4 * camera.height, hsl(hue, 20, saturation: 65))
  pen.fill_rect(0, 0, camera.width, camera.height)
  pen.fill_style = "#ffffff70"
  for star in 0..50 {
    pen.fill_rect(
      scatter(star, 1) * camera.width,
      scatter(star, 2) * 0.25 * camera.height,
      1.5,
      1.5,
    )
  }
}

// The stands are a bowl, so each row curves up toward the sides of the window.
fn row_height(camera: Camera, row: F64, x: F64) -> F64 {
  from_middle = (x - camera.width / 2.0) / camera.height
  bowl = 0.11 * from_middle * from_middle * (1.0 - row / 18.0)
  camera.height * (0.29 + 0.022 * row + 0.0007 * row * row - bowl) + 0.12 * camera.y
}

pub fn draw_stands(pen: Pen, shot: Snapshot, camera: Camera, hue: Int) {
  draw_floodlights(pen, shot, camera, hue)
  trace_row(pen, camera, -0.9)
  pen.line_to(camera.width, camera.height)
  pen.line_to(0, camera.height)
  use_fade(pen, 0.2 * camera.height, hsl(hue, 10, saturation: 45), 0.8 * camera.height, "#070410")
  pen.fill()

  for row in 0..row_count {
    if row == 4 { continue }
    draw_fans(pen, shot, camera, row, hue)
  }

  // A ribbon of lights runs along the rim, and another between the tiers.
  for row in [-0.9, 4.2] {
    trace_row(pen, camera, row)
    stroke(pen, camera.height / 220.0, hsl(hue + 35, 62, opacity: 0.25 + 0.3 * shot.pulse()))
  }
}

fn trace_row(pen: Pen, camera: Camera, row: F64) {
  pen.begin_path()
  for part in 0..=24 {
    x = camera.width * F64(part) / 24.0
    pen.line_to(x, row_height(camera, row, x))
  }
}

// The fans jump higher, and more of them hold up lights, as the band grows.
fn draw_fans(pen: Pen, shot: Snapshot, camera: Camera, row: Int, hue: Int) {
  gap = camera.height * (0.017 + 0.0016 * F64(row))
  shift = camera.x * (0.05 + 0.014 * F64(row))
  first = (shift / gap).floor().to_int_clamped() - 1
  var heads = List<(F64, F64)>(), lights = List<(F64, F64)>()
  for seat in first..first + (camera.width / gap).to_int_clamped() + 3 {
    luck = scatter(seat, row)
    x = (F64(seat) + 0.6 * luck) * gap - shift
    bounce = (tau / 2.0 * (shot.pose.beats + 0.3 * luck)).sin().abs() * (0.06 + 0.34 * shot.fever())
    y = row_height(camera, F64(row), x) - gap * (bounce + 0.25 * scatter(row, seat))
    heads.push((x, y))
    if scatter(seat, row + 50) < 0.04 + 0.3 * shot.fever() {
      lights.push((x + 0.3 * gap * (tau / 4.0 * shot.pose.beats).sin(), y - 0.6 * gap))
    }
  }

  tint = hue + 12 * (row % 3)
  draw_pills(pen, heads, 0.58 * gap, 1.0 * gap, 0.76 * gap, hsl(tint, 16 - row / 2, saturation: 42))
  draw_pills(pen, heads, 0.0, 0.05 * gap, 0.46 * gap, hsl(tint, 25 - row / 2, saturation: 34))
  pen.fill_style = hsl(48, 86, opacity: 0.55 + 0.3 * shot.pulse())
  for (x, y) in lights { pen.fill_rect(x, y, 0.11 * gap, 0.16 * gap) }
}

// Draws a rounded upright bar at each place. One stroke for a whole row keeps a crowd cheap.
fn draw_pills(pen: Pen, places: [(F64, F64)], top: F64, bottom: F64, width: F64, color: Str) {
  pen.begin_path()
  for (x, y) in places {
    pen.move_to(x, y + top)
    pen.line_to(x, y + bottom)
  }

  stroke(pen, width, color)
}

fn draw_floodlights(pen: Pen, shot: Snapshot, camera: Camera, hue: Int) {
  (gap, size) = (0.62 * camera.height, camera.height / 110.0)
  for mast in -1..(camera.width / gap).to_int_clamped() + 2 {
    x = F64(mast) * gap - (0.04 * camera.x - 0.3 * gap).floor_mod(gap)
    foot = row_height(camera, 0.0, x)
    top = foot - 15.0 * size
    line(pen, [(x, foot), (x, top)], 0.5 * size, hsl(hue, 30, saturation: 30))
    glow(pen, x, top, 13.0 * size, hue, 0.25 + 0.2 * shot.fever())
    for lamp in 0..8 {
      (across, down) = (F64(lamp % 4) - 1.5, F64(lamp / 4) - 0.5)
      disc(pen, x + 1.3 * size * across, top + 1.3 * size * down, 0.45 * size, "#fff8e6")
    }
  }
}

// There's a sweeping beam for each member of the band.
pub fn draw_beams(pen: Pen, shot: Snapshot, camera: Camera, hue: Int) {
  pen.global_composite_operation = :lighter
  for beam in 0..shot.lineup {
    x = camera.width * [0.58, 0.12, 0.9, 0.42, 0.74, 0.26][beam]
    sweep = 0.42 * camera.height * (tau * shot.pose.beats / 8.0 + 2.2 * F64(beam)).sin()
    (foot, spread) = (camera.screen_y(-100.0), 0.09 * camera.height)
    tint = hue + 45 * (beam % 3 - 1)
    bright = hsl(tint, 62, opacity: 0.2 + 0.12 * shot.pulse())
    use_fade(pen, 0.0, hsl(tint, 60, opacity: 0.02), foot, bright)
    fill_shape(pen, [(x, foot), (x + sweep - spread, 0.0), (x + sweep + spread, 0.0)])
  }

  pen.global_composite_operation = :source_over
}

// Draws a salvo that was set off `age` milliseconds ago. `seed` varies where its shells burst.
pub fn draw_fireworks(pen: Pen, camera: Camera, age: F64, seed: Int) {
  for shell in 0..5 {
    life = (age - 220.0 * F64(shell)) / 1500.0
    if not (0.0 < life < 1.0) { continue }
    x = camera.width * (0.1 + 0.8 * scatter(seed, shell))
    y = camera.height * (0.08 + 0.14 * scatter(shell, seed) + 0.05 * life * life)
    radius = 0.15 * camera.height * (1.0 - (1.0 - life).powi(3))
    pen.begin_path()
    for ray in 0..28 {
      (angle, reach) = (tau * F64(ray) / 28.0, radius * (0.6 + 0.4 * scatter(ray, shell)))
      pen.move_to(x + 0.78 * reach * angle.cos(), y + 0.78 * reach * angle.sin())
      pen.line_to(x + reach * angle.cos(), y + reach * angle.sin())
    }

    stroke(pen, 2.5, hsl(seed + 70 * shell, 70, opacity: 1.5 * (1.0 - life)))
  }
}
