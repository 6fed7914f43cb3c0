// The raker, in a striped shirt and a straw hat.
import browser
import ./plane { Point, mix }
import ./strokes { Pen, disc, fill_shape, line, oval, placed, shadow, stroke_shape }

const skin = "#c98a5e"

// `swing` runs from -1 to 1 as the legs pass each other, and `hop` is a height off the sand.
// `standing_back` goes from 0 to 1 as the raker moves to the far side of the spot.
pub data Pose { at: Point, faces_left: Bool, swing: F64, hop: F64, standing_back: F64 }

pub fn paint_raker(pen: Pen, pose: Pose, seconds: F64) {
  at = pose.at - Point(0.0, 0.19 * pose.standing_back)
  size = mix(1.0, 0.75, pose.standing_back)
  oval(pen, at + Point(0.02, 0.23) * size, 0.2 * size, 0.08 * size, shadow)
  placed(pen, at + Point(0.0, 0.1 * size - pose.hop), 0.1 * size, 0.0, () => {
    if pose.faces_left { pen.scale(-1, 1) }
    paint_legs(pen, pose.swing)
    pen.translate(0, 0.07 * (seconds * 2.2).sin())
    paint_rake(pen)
    paint_body(pen)
    paint_head(pen)
  })
}

fn paint_legs(pen: Pen, swing: F64) {
  for side in [-1.0, 1.0] {
    foot = Point(side * (0.6 + 0.6 * swing), 1.2 + 0.3 * side * swing)
    line(pen, [Point(side * 0.5, -0.6), foot], 0.75, "#27406b")
    oval(pen, foot + Point(0.15, 0.1), 0.58, 0.38, "#f2b632")
  }
}

fn paint_rake(pen: Pen) {
  stroke_shape(pen, "M1.9 -3 L-2.8 .9", 0.3, "#7a4d24")
  tines = "M-3.7 .3 L-1.9 1.5 M-3.7 .3 v.8 M-3.1 .7 v.8 M-2.5 1.1 v.8 M-1.9 1.5 v.8"
  stroke_shape(pen, tines, 0.26, "#543316")
}

fn paint_body(pen: Pen) {
  shirt = "M-1.2 -.3 Q-1.4 -2.8 0 -2.8 Q1.4 -2.8 1.2 -.3Z"
  stroke_shape(pen, shirt, 0.2, "#27406b")
  fill_shape(pen, shirt, "#fffdf6")
  stroke_shape(pen, "M-1.1 -.75 h2.2 M-1.1 -1.35 h2.2 M-.95 -1.95 h1.9", 0.24, "#27406b")
  disc(pen, Point(-1.15, -0.5), 0.38, skin)
  disc(pen, Point(1.3, -2.35), 0.38, skin)
}

fn paint_head(pen: Pen) {
  disc(pen, Point(0.0, -3.3), 1.12, skin)
  disc(pen, Point(-0.15, -3.1), 0.13, "#33200f")
  disc(pen, Point(0.6, -3.1), 0.13, "#33200f")
  stroke_shape(pen, "M0 -2.7 q.23 .2 .46 0", 0.1, "#33200f")
  oval(pen, Point(0.0, -4.1), 2.35, 0.72, "#b9862f")
  oval(pen, Point(0.0, -4.25), 2.3, 0.68, "#f4cf6e")
  fill_shape(pen, "M-1.15 -4.3 C-1.2 -6 1.2 -6 1.15 -4.3Z", "#e9bb4f")
  stroke_shape(pen, "M-1.05 -4.45 Q0 -4.05 1.05 -4.45", 0.34, "#27406b")
}
