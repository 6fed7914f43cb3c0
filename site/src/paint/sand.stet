// The backdrop, which is painted only when the board moves or changes its size.
import browser
import math { tau }
import random { Rng }
import ../grid { Ground }
import ./plane { Point, Viewport, polar }
import ./strokes { Pen, line, oval, placed, shadow, stroke_shape }

pub fn paint_sand(pen: Pen, viewport: Viewport, ground: Ground) {
  var rng = random.new(ground.columns * 10 + ground.rows)
  drying = pen.create_linear_gradient(0, viewport.low_water, 0, viewport.top + viewport.height)
  drying.add_color_stop(0, "#e2c595")
  drying.add_color_stop(0.25, "#eed6a8")
  drying.add_color_stop(1, "#f6e5c0")
  pen.fill_style = drying
  pen.fill_rect(viewport.left, viewport.top, viewport.width, viewport.height)
  for _ in 0..170 {
    at = anywhere(viewport, edit rng)
    if is_clear(at, ground) {
      paint_ripple(pen, at, (22.0 + 40.0 * rng.float()) / viewport.scale)
    }
  }

  paint_grains(pen, viewport, edit rng)
  for i in 0..34 {
    at = anywhere(viewport, edit rng)
    if not is_clear(at, ground) or at.y > F64(ground.rows) { continue }
    placed(pen, at, (45.0 + 50.0 * rng.float()) / viewport.scale, 0.0, () => {
      if i % 8 == 0 {
        paint_starfish(pen, at.x)
      } else if i % 3 == 0 {
        paint_grass(pen)
      } else {
        paint_pebbles(pen)
      }
    })
  }
}

fn anywhere(viewport: Viewport, edit rng: Rng) -> Point {
  x = viewport.left + viewport.width * rng.float()
  Point(x, viewport.top + viewport.height * rng.float())
}

// Ornaments keep away from the labyrinth, where they could be taken for part of the puzzle.
fn is_clear(at: Point, ground: Ground) -> Bool {
  not (-0.7 < at.x < F64(ground.columns) + 0.7 and -0.5 < at.y < F64(ground.rows) + 0.3)
}

fn paint_grains(pen: Pen, viewport: Viewport, edit rng: Rng) {
  for color in ["rgb(140 100 50 / 0.16)", "rgb(255 255 255 / 0.4)"] {
    pen.fill_style = color
    for _ in 0..(viewport.width * viewport.scale * 4.0).to_int_clamped() {
      at = anywhere(viewport, edit rng)
      size = (0.8 + rng.float()) / viewport.scale
      pen.fill_rect(at.x, at.y, size, size)
    }
  }
}

fn paint_ripple(pen: Pen, at: Point, size: F64) {
  ripple = "M-1 .1 C-.5 -.2 .3 .2 1 -.12"
  placed(pen, at, size, 0.0, () => stroke_shape(pen, ripple, 0.08, "rgb(255 250 230 / 0.3)"))
  below = at + Point(0.0, 0.07 * size)
  placed(pen, below, size, 0.0, () => stroke_shape(pen, ripple, 0.07, "rgb(170 125 65 / 0.1)"))
}

fn paint_pebbles(pen: Pen) {
  for (at, size) in [(Point {}, 0.1), (Point(0.19, 0.08), 0.055)] {
    oval(pen, at + Point(0.015, 0.025), size, size * 0.75, shadow)
    oval(pen, at, size, size * 0.75, "#c2b299")
    oval(pen, at - Point(0.2, 0.2) * size, size * 0.6, size * 0.4, "#dbcfba")
  }
}

fn paint_grass(pen: Pen) {
  oval(pen, Point(0.05, 0.01), 0.2, 0.05, "rgb(92 58 20 / 0.12)")
  stroke_shape(pen, "M-.04 0 Q-.08 -.25 -.26 -.34 M.02 0 Q.04 -.3 .16 -.46", 0.03, "#8e9f5f")
  blades = "M0 0 Q0 -.3 -.1 -.5 M.05 0 Q.12 -.2 .3 -.25 M-.07 0 Q-.14 -.13 -.27 -.14"
  stroke_shape(pen, blades, 0.026, "#adb673")
}

fn paint_starfish(pen: Pen, angle: F64) {
  layers = [
    (Point(0.02, 0.03), 0.11, "#d9bd8d"),
    (Point {}, 0.1, "#e9a268"),
    (Point {}, 0.022, "#f8d2a2"),
  ]
  for (middle, width, color) in layers {
    for arm in 0..5 {
      line(pen, [middle, middle + polar(angle + F64(arm) * tau / 5.0, 0.21)], width, color)
    }
  }
}
