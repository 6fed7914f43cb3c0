// Paints all that lies over the grooves, from the back to the front.
import ../forecast { forecast }
import ./cheer { paint_crabs, paint_sparkles, paint_tick }
import ./grooves { paint_current }
import ./guides { Guides, paint_choices, paint_held, paint_landing, paint_route }
import ./motion { Turn }
import ./pieces { paint_dish, paint_rock, paint_shell }
import ./plane { Viewport, center }
import ./raker { paint_raker }
import ./sea { paint_sea }
import ./strokes { Pen }

// There are `guides` only while the game is waiting for a step.
pub fn paint_scene(pen: Pen, viewport: Viewport, turn: Turn, guides: Guides?, seconds: F64) {
  labyrinth = turn.after.labyrinth
  for groove in turn.grooves() { paint_current(pen, groove, seconds) }
  if guides is some(shown) { paint_choices(pen, labyrinth, shown) }
  paint_sea(pen, viewport, turn.sea_edge(viewport.low_water), seconds)
  for rock in labyrinth.ground.rocks { paint_rock(pen, center(rock), F64(rock)) }
  for shell in turn.after.shells {
    if shell.dish is some(dish) { paint_dish(pen, shell.kind, dish) }
  }

  routes = if guides is some(shown) and shown.has_forecast {
    forecast(turn.after, shown.aim)
  } else {
    []
  }

  for route in routes {
    paint_route(pen, route.kind, route.spots.map(center), seconds)
  }

  paint_raker(pen, turn.pose(seconds), seconds)
  for i, shell in turn.drifters() {
    // Sparkles would seem to belong to any other shells round the dish, so there it gets a tick.
    spot = turn.after.shells[i].spot
    has_company = turn.lying().any(other => other.spot == spot and other.kind != shell.kind)
    if shell.is_home and not has_company { paint_sparkles(pen, center(spot), seconds) }
    paint_shell(pen, shell.kind, shell.at, shell.size, shell.angle)
    if shell.is_home and has_company { paint_tick(pen, shell.at) }
  }

  // A shell that would stay where it is gets no pin.
  for route in routes {
    if route.spots[1..].last() is some(end) { paint_landing(pen, route.kind, center(end)) }
  }

  if guides?.held is some(held) { paint_held(pen, held) }
  if turn.joy() > 0.0 {
    paint_crabs(pen, viewport, labyrinth.ground, turn.joy(), seconds)
  }
}
