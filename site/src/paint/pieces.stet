// Shells, dishes and rocks. A kind of shell has its own outline as well as its own color, and its
// dish bears both.
import browser
import ../shells { Dish, Kind }
import ./plane { Point, center }
import ./strokes { Pen, disc, fill, fill_shape, oval, placed, shadow, stroke_shape }

pub table color_of(kind: Kind) -> Literal {
  :scallop => "#e8503f"
  :mussel  => "#2f62c9"
  :snail   => "#a349b8"
  :auger   => "#2f8f3e"
}

table tint_of(kind: Kind) -> Str {
  :scallop => "#ffd9cd"
  :mussel  => "#cfe0ff"
  :snail   => "#f3d7f8"
  :auger   => "#d9f2c4"
}

pub table outline_of(kind: Kind) -> Literal {
  :scallop => "M-.42 .9 L-.34 .55 L-.95 -.05 Q-1.05 -.45 -.7 -.55 Q-.6 -.9 -.26 -.82 Q0 -1.05 .26 -.82 Q.6 -.9 .7 -.55 Q1.05 -.45 .95 -.05 L.34 .55 L.42 .9Z"
  :mussel  => "M-.85 .85 C-.9 .1 -.45 -.85 .35 -.92 C1 -.95 1.1 -.2 .6 .25 C.2 .6 -.4 .65 -.85 .85Z"
  :snail   => "M.72 .1 A.82 .82 0 1 0 -.1 .82 L.8 .82 Q1.15 .45 .72 .1Z"
  :auger   => "M.95 -1 L.25 .55 Q-.15 1 -.85 .95 Q-.95 .2 -.55 -.2Z"
}

table ridges_of(kind: Kind) -> Str {
  :scallop => "M-.16 .45 L-.66 -.34 M-.06 .4 L-.24 -.62 M.06 .4 L.24 -.62 M.16 .45 L.66 -.34"
  :mussel  => "M-.58 .2 Q-.25 .1 -.25 .45 M-.4 -.2 Q.2 -.35 .15 .28 M-.1 -.55 Q.7 -.75 .52 0"
  :snail   => "M-.1 0 A.13 .13 0 0 1 .14 .08 A.27 .27 0 0 1 -.4 .05 A.44 .44 0 0 1 .48 -.05 Q.5 .4 .15 .6"
  :auger   => "M-.5 0 Q-.3 .35 .05 .5 M-.15 -.25 Q0 0 .28 .12 M.22 -.48 Q.3 -.35 .47 -.28"
}

pub fn paint_shell(pen: Pen, kind: Kind, at: Point, size: F64, angle: F64) {
  outline = outline_of(kind)
  placed(pen, at + Point(0.02, 0.04), size * 1.08, angle, () => fill_shape(pen, outline, shadow))
  placed(pen, at, size, angle, () => {
    stroke_shape(pen, outline, 0.26, "#fffdf6")
    fill_shape(pen, outline, color_of(kind))
    stroke_shape(pen, ridges_of(kind), 0.1, tint_of(kind))
  })
}

pub fn paint_dish(pen: Pen, kind: Kind, dish: Dish) {
  placed(pen, center(dish.spot), 1.0, 0.0, () => match dish.shape {
    :bowl => paint_bowl(pen, kind)
    :saucer => paint_saucer(pen, kind)
  })

  placed(
    pen,
    center(dish.spot),
    0.15,
    0.0,
    () => stroke_shape(pen, outline_of(kind), 0.15, color_of(kind)),
  )
}

fn paint_bowl(pen: Pen, kind: Kind) {
  disc(pen, Point(0.02, 0.035), 0.36, shadow)
  disc(pen, Point {}, 0.355, color_of(kind))
  disc(pen, Point {}, 0.285, "rgb(30 10 30 / 0.35)")
  disc(pen, Point(0.015, 0.028), 0.25, tint_of(kind))
  stroke_shape(pen, "M-.29 -.135 A.32 .32 0 0 1 -.11 -.3", 0.022, "rgb(255 255 255 / 0.7)")
}

fn paint_saucer(pen: Pen, kind: Kind) {
  placed(pen, Point(0.012, 0.022), 1.0, 0.0, () => tile(pen, 0.345, shadow))
  tile(pen, 0.345, color_of(kind))
  tile(pen, 0.29, "#fffdf6")
  tile(pen, 0.235, tint_of(kind))
}

fn tile(pen: Pen, half: F64, color: Str) {
  pen.begin_path()
  pen.round_rect(-half, -half, 2.0 * half, 2.0 * half, [half * 0.2])
  fill(pen, color)
}

pub const rock_outline: Literal = "M-.9 .3 L-.7 -.45 L-.1 -.82 L.6 -.6 L.92 .1 L.6 .7 L-.4 .75Z"
pub const rock_top: Literal = "M-.92 .28 L-.72 -.47 L-.1 -.85 L.6 -.62 L.55 .1 L-.25 .5Z"

// `variety` is any number, and keeps the rocks from looking alike.
pub fn paint_rock(pen: Pen, at: Point, variety: F64) {
  oval(pen, at + Point(0.05, 0.14), 0.41, 0.27, shadow)
  placed(pen, at, 0.39 + 0.03 * variety.cos(), 0.35 * (variety * 2.3).sin(), () => {
    stroke_shape(pen, rock_outline, 0.16, "#6f6c6b")
    fill_shape(pen, rock_outline, "#6f6c6b")
    fill_shape(pen, rock_top, "#8f8b86")
    fill_shape(pen, "M-.68 -.44 L-.1 -.8 L.5 -.6 L.2 -.15 L-.45 -.02Z", "#aeaaa1")
    stroke_shape(pen, "M-.72 .55 Q-.4 .8 .05 .76", 0.2, "#6f8a52")
    disc(pen, Point(0.45, 0.38), 0.07, "#ddd8ca")
    disc(pen, Point(0.63, 0.22), 0.05, "#ddd8ca")
  })
}
