// The grooves are drawn as a river system, which widens on its way to the raker.
import browser
import math { pi }
import ../grid { Spot, spot_count }
import ../labyrinth { Labyrinth }
import ./strokes { Pen, disc, line, placed, stroke, stroke_shape, chevron }
import ./plane { Point, center, mix }

pub data Groove { from: Point, to: Point, width: F64 }

// A groove is built up from its banks to its water. The light comes from the top left.
table Layer  | extra_width: F64 | shift: F64 | color: Str {
  bank_shade | 0.17             | 0.018      | "#e0c391"
  bank       | 0.15             | -0.008     | "#faedcd"
  wall       | 0.04             | 0.0        | "#b58d57"
  bed        | -0.01            | 0.016      | "#d3b47f"
  water      | -0.08            | 0.012      | "#8fd3cc"
}

// The grooves partway through a step. The new one lengthens behind the raker, and the old one
// draws back from them.
pub fn grooves_between(before: Labyrinth, after: Labyrinth, share: F64) -> List<Groove> {
  (old_widths, new_widths) = (groove_widths(before), groove_widths(after))
  after.ground.sand().filter_map(spot => {
    from = center(spot)
    width = mix(old_widths[spot], new_widths[spot], share)
    match (before.outlets[spot], after.outlets[spot]) {
      (some(_), some(next)) => some(Groove { from, to: center(next), width })
      (none, some(next)) => some(Groove { from, to: from.toward(center(next), share), width })
      (some(next), none) if share < 1.0 => some(Groove {
        from: from.toward(center(next), share),
        to: center(next),
        width: mix(width, 0.1, share),
      })
      else => none
    }
  })
}

// The more sand that drains through a spot, the wider its groove.
fn groove_widths(labyrinth: Labyrinth) -> List<F64> {
  sand = labyrinth.ground.sand()
  var sources = List.filled(spot_count, 0.0)
  for source in sand {
    for spot in labyrinth.stream(source) { sources[spot] += 1.0 }
  }

  sources.map(count => 0.17 + 0.19 * (count / F64(sand.size)).sqrt())
}

// Bends a point on a groove a little aside, as a hand would. The middle of a spot stays put.
pub fn meander(at: Point) -> Point {
  across = (pi * at.y).cos() * (2.1 * at.x + 2.3 * at.y).sin()
  down = (pi * at.x).cos() * (2.6 * at.x + 1.9 * at.y).sin()
  at + Point(across, down) * 0.045
}

fn Groove.course(self) -> List<Point> {
  List.filled_by(9, i => meander(@from.toward(@to, F64(i) / 8.0)))
}

// This needs a canvas to itself, since the tine marks erase what's between them.
pub fn paint_grooves(pen: Pen, grooves: [Groove]) {
  courses = grooves.map(groove => groove.course())
  paint_tine_marks(pen, courses)
  for layer in Layer.all {
    placed(pen, Point(0.6, 1.0) * layer.shift, 1.0, 0.0, () => {
      for i, groove in grooves {
        width = groove.width + layer.extra_width
        line(pen, courses[i], width, layer.color)

        // A pool marks each spot, so that the player can count them.
        disc(pen, courses[i][0], width / 2.0 + 0.045, layer.color)
      }
    })
  }
}

// Each mark is a wide stroke along all the grooves, with a narrower one rubbed out of it.
fn paint_tine_marks(pen: Pen, courses: [List<Point>]) {
  pen.begin_path()
  for course in courses {
    pen.move_to(course[0].x, course[0].y)
    for point in course { pen.line_to(point.x, point.y) }
  }

  for width in [0.88, 0.74, 0.6] {
    stroke(pen, width, "rgb(170 122 58 / {0.5 - 0.42 * width})")
    pen.global_composite_operation = :destination_out
    stroke(pen, width - 0.045, "black")
    pen.global_composite_operation = :source_over
  }
}

// An arrow drifts down each groove, and fades as the next one appears.
pub fn paint_current(pen: Pen, groove: Groove, seconds: F64) {
  run = groove.to - groove.from
  for lag in [0.0, 0.5] {
    age = (seconds * 0.35 + lag).floor_mod(1.0)
    at = meander(groove.from + run * (0.27 + 0.46 * age)) + Point(0.007, 0.012)
    color = "rgb(14 92 108 / {1.0 - (2.0 * age - 1.0).abs()})"
    placed(pen, at, 0.052, run.y.atan2(run.x), () => stroke_shape(pen, chevron, 0.55, color))
  }
}
