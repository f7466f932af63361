// Draws the wheel, its drums and the drummer. The pen's origin is the hub here, with y up.
import browser
import math { tau }
import ../rules/pose { Pose }
import ../rules/rotation { Slot, slot_count, is_big }
import ../rules/track { wheel_radius }
import ./paint { Pen, color_of, disc, fill_shape, glow, line, ring, scatter }

// How far the middle of a drum is from the hub.
pub const drum_reach = 53.0

pub const first_place_color = "#ffe600"
const skin = "#f2b78d"
const steel = "#cfcbe6"

// The glow behind the wheel rises with the stadium's `fever`.
pub fn draw(pen: Pen, pose: Pose, hue: Int, fever: F64 = 0.0) {
  glow(pen, 0.0, 0.0, 135.0, hue, 0.2 + 0.2 * fever)
  draw_frame(pen, pose)
  for slot in 0..slot_count { draw_drum(pen, pose, slot) }
  draw_drummer(pen, pose)
  draw_sparks(pen, pose)

  // This pointer stays at the top, where the drums sound.
  top = wheel_radius + 4.0
  pen.fill_style = "#ffffff"
  fill_shape(pen, [(0.0, top), (-7.0, top + 11.0), (7.0, top + 11.0)])
}

// The wheel by itself, with each place's number, filling a square canvas.
pub fn draw_numbered(pen: Pen, pose: Pose, hue: Int, side: F64) {
  scale = side / 208.0
  pen.set_transform(scale, 0, 0, -scale, side / 2.0, side / 2.0)
  pen.clear_rect(-side, -side, 2.0 * side, 2.0 * side)
  pen.line_cap = :round
  pen.line_join = :round
  draw(pen, pose, hue)

  pen.scale(1, -1)
  pen.font = "bold 10px sans-serif"
  pen.text_align = :center
  pen.text_baseline = :middle
  for slot in 0..slot_count {
    (x, y) = around(pose.place_of(slot), wheel_radius + 22.0)
    pen.fill_style = if slot == 0 {
      first_place_color
    } else if is_big(slot) {
      "#ffffff"
    } else {
      "#b9b2d8"
    }

    pen.fill_text("{slot + 1}", x, -y)
  }
}

// The point that's `laps` clockwise from the top.
fn around(laps: F64, radius: F64) -> (F64, F64) {
  (radius * (tau * laps).sin(), radius * (tau * laps).cos())
}

fn draw_frame(pen: Pen, pose: Pose) {
  disc(pen, 0.0, 0.0, wheel_radius - 2.0, "#0b0718d8")
  for slot in 0..slot_count {
    between = pose.place_of(slot) + 0.5 / F64(slot_count)
    line(pen, [around(between, 37.0), around(between, wheel_radius - 3.0)], 1.2, "#77719b")
  }

  ring(pen, 0.0, 0.0, 37.0, 2.0, "#77719b")
  ring(pen, 0.0, 0.0, wheel_radius - 2.5, 5.0, steel)
  for bolt in 0..24 {
    (x, y) = around(pose.place_of(0) + F64(bolt) / 24.0, wheel_radius - 2.5)
    disc(pen, x, y, 1.2, "#4a4466")
  }

  // The rim is painted where place 1 is.
  arc = List.filled_by(5, i => around(pose.place_of(0) + F64(i - 2) / 70.0, wheel_radius - 2.0))
  line(pen, arc, 8.0, first_place_color)
}

fn draw_drum(pen: Pen, pose: Pose, slot: Slot) {
  (x, y) = around(pose.place_of(slot), drum_reach)
  drum = pose.rim.drum_in(slot) else return
  (color, lit) = (color_of(drum), pose.glow_of(slot))
  radius = (if is_big(slot) { 12.5 } else { 8.0 }) * (1.0 + 0.35 * lit)

  pen.global_alpha = 0.45 * lit
  disc(pen, x, y, radius + 10.0, color)
  pen.global_alpha = 1
  disc(pen, x, y, radius, color)
  ring(pen, x, y, radius - 1.0, if is_big(slot) { 2.0 } else { 0.8 }, "#ffffffd0")
  ring(pen, x, y, 0.55 * radius, 1.0, "#00000045")
}

// The seat hangs level inside the wheel, so the drummer's lean is always plain to see.
fn draw_drummer(pen: Pen, pose: Pose) {
  lean = pose.lean
  hip = (-3.0 + 2.0 * lean, -15.0)
  neck = (-2.0 + 14.0 * lean, 6.0 - 3.0 * lean.abs())
  head = (neck.0 + 1.0 + 5.0 * lean, neck.1 + 10.0 - 2.0 * pose.pulse())

  line(pen, [(-36.0, -8.0), (-12.0, -22.0), (10.0, -22.0), (36.0, -8.0)], 2.5, "#77719b")
  draw_arm(pen, pose, neck, -1.0)
  line(pen, [hip, (13.0, -13.0 + 3.0 * pose.glow_of(0)), (15.0, -29.0)], 7.0, "#4f6bd8")
  line(pen, [(15.0, -30.0), (21.0, -29.0)], 5.0, "#ffffff")
  line(pen, [hip, neck], 14.0, "#f4f1ff")

  // The harness.
  line(pen, [(hip.0 - 7.0, hip.1), (neck.0 + 5.0, neck.1 + 2.0)], 2.6, "#ff4f3c")
  line(pen, [(hip.0 + 7.0, hip.1), (neck.0 - 5.0, neck.1 + 2.0)], 2.6, "#ff4f3c")
  draw_head(pen, head.0, head.1, lean)
  draw_arm(pen, pose, neck, 1.0)
}

fn draw_head(pen: Pen, x: F64, y: F64, lean: F64) {
  for spike in 0..5 {
    (out_x, out_y) = around(0.04 - 0.07 * F64(spike) - 0.04 * lean, 12.5)
    line(pen, [(x, y), (x + out_x, y + out_y)], 4.0, "#ff3d9a")
  }

  disc(pen, x, y, 7.5, skin)
  line(pen, [(x + 0.5, y + 1.2), (x + 7.0, y + 1.2)], 3.4, "#171226")
}

// The right hand plays the big drums, and the left hand the small ones.
fn draw_arm(pen: Pen, pose: Pose, neck: (F64, F64), side: F64) {
  latest = pose.hits.last_where(hit => is_big(hit.slot) == (side > 0.0))
  reach = latest.map(hit => (-hit.age / 130.0).exp()) else 0.0
  elbow = (neck.0 / 2.0 + side * (17.0 - 3.0 * reach), 2.0 + 11.0 * reach)
  hand = (side * (24.0 - 11.0 * reach), 12.0 + 14.0 * reach)
  tip = (side * (29.0 - 26.0 * reach), 30.0 + 15.0 * reach)
  line(pen, [hand, tip], 2.0, "#ffe9b8")
  line(pen, [(neck.0 + 4.0 * side, neck.1), elbow, hand], 4.5, skin)
}

// Each hit throws sparks of its drum's color from the top of the wheel.
fn draw_sparks(pen: Pen, pose: Pose) {
  for hit in pose.hits {
    life = hit.age / 450.0
    if life >= 1.0 { continue }
    pen.global_alpha = 1.0 - life
    for spark in 0..(if is_big(hit.slot) { 10 } else { 5 }) {
      speed = 35.0 + 50.0 * scatter(spark, hit.slot)
      (x, y) = around(0.5 * scatter(hit.slot, spark) - 0.25, speed * life.sqrt())
      disc(pen, x, y + wheel_radius - 26.0 * life * life, 2.2, color_of(hit.drum))
    }
  }

  pen.global_alpha = 1
}
