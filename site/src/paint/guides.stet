// Marks that help the player to plan: where they can step, and what the wave would then do.
import browser
import ../grid { Spot }
import ../held { Held }
import ../labyrinth { Labyrinth }
import ../shells { Kind }
import ./grooves { meander }
import ./pieces { color_of, outline_of, paint_rock, paint_shell }
import ./plane { Point, center }
import ./strokes { Pen, chevron, disc, fill_shape, line, placed, stroke, stroke_shape }

// Each kind has its own lane and its own corner of a spot, so that routes can share a groove.
const lanes = [0.028, -0.028, 0.084, -0.084]
const corners = [Point(0.3, 0.3), Point(-0.3, 0.3), Point(0.33, -0.3), Point(-0.33, -0.3)]

// `aim` is the step that the pointer is resting on, and `held` is what a maker is placing.
pub data Guides { aim: Spot?, hinted: Spot?, held: Held?, has_forecast: Bool }

pub fn paint_choices(pen: Pen, labyrinth: Labyrinth, guides: Guides) {
  if guides.held is not none { return }
  for spot in labyrinth.ground.sand_around(labyrinth.raker) {
    disc(pen, center(spot), 0.42, "rgb(255 255 255 / {if guides.aim == spot { 0.5 } else { 0.2 }})")
    pen.set_line_dash([0.05, 0.06])
    stroke(pen, 0.02, "rgb(122 77 36 / 0.6)")
    pen.set_line_dash(List<F64>())
  }

  if guides.hinted is some(spot) { paint_gold_ring(pen, spot) }
  if guides.aim is some(to) { paint_aim(pen, labyrinth, to) }
}

fn paint_gold_ring(pen: Pen, spot: Spot) {
  disc(pen, center(spot), 0.44, "rgb(255 200 60 / 0.35)")
  stroke(pen, 0.12, "#fffdf6")
  stroke(pen, 0.07, "#f0a818")
}

// The shell or rock hangs on the ring's rim, clear of whatever is on the spot.
pub fn paint_held(pen: Pen, held: Held) {
  paint_gold_ring(pen, held.spot)
  rim = center(held.spot) + Point(0.3, -0.3)
  match held.thing {
    :shell(kind) => paint_shell(pen, kind, rim, 0.19, 0.3)
    :rock => placed(pen, rim, 0.5, 0.0, () => paint_rock(pen, Point {}, 0.0))
  }
}

// Sketches the groove that a step would cut, and crosses out the one that it would smooth.
fn paint_aim(pen: Pen, labyrinth: Labyrinth, to: Spot) {
  if labyrinth.outlets[to] is some(next) and next != labyrinth.raker {
    placed(pen, meander(center(to).toward(center(next), 0.5)), 0.06, 0.0, () => {
      disc(pen, Point {}, 2.5, "#faedcd")
      stroke_shape(pen, "M-1 -1 L1 1 M1 -1 L-1 1", 0.65, "#7a4d24")
    })
  }

  run = center(to) - center(labyrinth.raker)
  line(pen, [center(labyrinth.raker), center(to)], 0.24, "rgb(226 250 246 / 0.92)")
  placed(
    pen,
    center(to) - run * 0.45,
    0.07,
    run.y.atan2(run.x),
    () => stroke_shape(pen, chevron, 0.5, "#0e5c6c"),
  )
}

pub fn paint_route(pen: Pen, kind: Kind, route: [Point], seconds: F64) {
  lane = Point(1.0, 1.0) * lanes[Int(kind)]
  creep = (seconds * 0.65 + F64(Int(kind)) * 0.5).floor_mod(1.0)
  for i in 1..route.size {
    for dot in 0..4 {
      at = meander(route[i - 1].toward(route[i], (F64(dot) + creep) / 4.0)) + lane
      disc(pen, at, 0.046, "#fffdf6")
      disc(pen, at, 0.034, color_of(kind))
    }
  }
}

// A pin that bears the shell's outline, and points at the spot where it would stop.
pub fn paint_landing(pen: Pen, kind: Kind, spot: Point) {
  corner = corners[Int(kind)]
  placed(pen, spot + corner, 0.115, corner.y.atan2(corner.x), () => {
    pin = "M-1.75 0 L-.57 -.82 A1 1 0 1 1 -.57 .82Z"
    stroke_shape(pen, pin, 0.3, "#fffdf6")
    fill_shape(pen, pin, color_of(kind))
  })

  placed(pen, spot + corner, 0.07, 0.0, () => fill_shape(pen, outline_of(kind), "#fffdf6"))
}
