// Puts the whole picture together, from the back to the front.
import ../beach { Beach }
import ../shells { Shell }
import ./grooves { grooves_of, paint_grooves }
import ./pieces { paint_dish, paint_rock, paint_shell }
import ./plane { Point, Viewport, center }
import ./raker { Pose, paint_raker }
import ./sea { paint_sea }
import ./strokes { Pen }

// Where each kind of shell lies when it has to share a spot.
const corners = [Point(0.25, 0.22), Point(-0.25, 0.22), Point(0.32, -0.14), Point(-0.32, -0.14)]

// How a shell lies on its spot.
data Berth { offset: Point = Point {}, size: F64 }

pub fn paint_scene(pen: Pen, viewport: Viewport, beach: Beach, seconds: F64) {
  paint_grooves(pen, grooves_of(beach.labyrinth), seconds)
  for rock in beach.labyrinth.ground.rocks { paint_rock(pen, center(rock), F64(rock)) }
  for shell in beach.shells { paint_dish(pen, shell.kind, shell.dish) }
  paint_raker(pen, Pose { at: center(beach.labyrinth.raker) }, seconds)
  for shell in beach.shells {
    berth = berth_of(shell, beach)
    paint_shell(pen, shell.kind, center(shell.spot) + berth.offset, berth.size, 0.0)
  }

  paint_sea(pen, viewport, viewport.low_water, seconds)
}

fn berth_of(shell: Shell, beach: Beach) -> Berth {
  is_crowded = not shell.is_home() and beach.shells.any(other => {
    other.kind != shell.kind and (other.spot == shell.spot or other.dish.spot == shell.spot)
  })

  if is_crowded or shell.spot == beach.labyrinth.raker {
    return Berth { offset: corners[Int(shell.kind)], size: 0.165 }
  }

  Berth { size: if shell.is_home() { 0.2 } else { 0.24 } }
}
