// The marks of a shell that's home, and the crabs that come out to dance for a win.
import browser
import math { tau }
import ../grid { Ground }
import ./plane { Point, Viewport, polar }
import ./strokes { Pen, disc, fill_shape, oval, placed, shadow, stroke_shape }

const crab_red = "#e2683c"

pub fn paint_sparkles(pen: Pen, around: Point, seconds: F64) {
  star = "M0 -1 Q.1 -.1 1 0 Q.1 .1 0 1 Q-.1 .1 -1 0 Q-.1 -.1 0 -1Z"
  for i in 0..5 {
    at = around + polar(F64(i) * tau / 5.0 + seconds * 0.4, 0.44)
    placed(pen, at, 0.06 + 0.03 * (seconds * 3.0 + F64(i) * 2.4).sin(), 0.0, () => {
      stroke_shape(pen, star, 0.4, "#f0a818")
      fill_shape(pen, star, "#fffbe0")
    })
  }
}

pub fn paint_tick(pen: Pen, shell: Point) {
  placed(pen, shell + Point(0.15, 0.08), 0.1, 0.0, () => {
    disc(pen, Point {}, 1.15, "#fffdf6")
    disc(pen, Point {}, 1.0, "#ffc93c")
    stroke_shape(pen, "M-.5 0 L-.15 .4 L.5 -.4", 0.32, "#33200f")
  })
}

// They scuttle in from either side as `joy` goes from 0 to 1.
pub fn paint_crabs(pen: Pen, viewport: Viewport, ground: Ground, joy: F64, seconds: F64) {
  for i, mark in dance_floor(viewport, ground) {
    beat = seconds * 5.0 + F64(i)
    entrance = if mark.x < F64(ground.columns) / 2.0 { -3.0 } else { 3.0 }
    at = mark + Point(entrance * (1.0 - joy) + 0.12 * (beat / 2.0).sin(), 0.0)
    oval(pen, at + Point(0.02, 0.15), 0.26 * joy, 0.06 * joy, shadow)
    placed(pen, at, 0.17 * joy, 0.12 * beat.sin(), () => paint_crab(pen, beat))
  }
}

// The crabs stand beside the labyrinth if there's room, and otherwise below it.
fn dance_floor(viewport: Viewport, ground: Ground) -> List<Point> {
  (width, height) = (F64(ground.columns), F64(ground.rows))
  if viewport.left > -1.0 {
    return [0.2, 0.5, 0.8].map(share => Point(width * share, height + 0.1))
  }

  var marks = List<Point>()
  for (out, share) in [(0.6, 0.24), (1.05, 0.52), (0.6, 0.8)] {
    marks.extend([Point(-out, height * share), Point(width + out, height * share)])
  }

  marks
}

fn paint_crab(pen: Pen, beat: F64) {
  for side in [1.0, -1.0] {
    pen.scale(side, 1)
    stroke_shape(
      pen,
      "M.7 0 l.65 0 .25 .5 M.7 .25 l.45 .15 .1 .45 M.5 .4 l.25 .2 0 .35 M.3 -.5 v-.45",
      0.17,
      crab_red,
    )
    placed(pen, Point(0.75, -0.25), 1.0, 0.4 * side * beat.sin(), () => {
      stroke_shape(pen, "M0 0 L.5 -.55", 0.2, crab_red)
      fill_shape(pen, "M.6 -.85 L.45 -1.35 A.46 .46 0 1 0 .95 -1.2Z", crab_red)
    })

    disc(pen, Point(0.3, -1.0), 0.22, "white")
    disc(pen, Point(0.3, -1.0), 0.11, "#33200f")
  }

  oval(pen, Point {}, 1.0, 0.66, crab_red)
  stroke_shape(pen, "M-.3 0 Q0 .3 .3 0", 0.1, "#7c2c12")
}
