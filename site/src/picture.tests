import test_tabs { TestColor, css }
import ./beach { Beach, Tide }
import ./grid { Spot }
import ./helpers/looking {
  colors_at, dotted_spots, expect_picture, paint_of, pinned_spots, scallop_pins,
}
import ./helpers/playing { open_beach, play, point_at_spot, settle }
import ./helpers/sketches { at, sketch }
import ./paint/grooves { meander }
import ./paint/plane { Point, center, polar }
import ./places { Place }
import ./shells { Dish, Kind, Shell }

with test_tabs

fn ninth(rows: [Str], scallop: Spot, mussel: Spot) -> Beach {
  shells = [
    Shell { kind: :scallop, spot: scallop, dish: Dish { spot: at(4, 2) } },
    Shell { kind: :mussel, spot: mussel, dish: Dish { spot: at(3, 4), shape: :saucer } },
  ]

  Beach(sketch(rows), shells, Tide { stride: 3, waves: 2, reach: 4 })
}

test "the canvas shows the grooves, the raker, the shells and their dishes" {
  index = each(0, 17)
  expect_picture(open_beach("/?beach={index + 1}"), Place.cove(index).puzzle().start)
}

test "the canvas follows a step, a wave and a restart" {
  tab = open_beach("/?beach=9")
  play(tab, "left")
  expect_picture(tab, ninth([">>v<#", "^v<^<", "^>v@<", "^#>>^"], at(2, 3), at(4, 4)))
  play(tab, "up up")
  expect_picture(tab, ninth([">>v@#", "^v<^<", "^>v^<", "^#>>^"], at(5, 4), at(4, 2)))
  play(tab, "r")
  expect_picture(tab, ninth([">>v<#", "^v<^<", "^>vv@", "^#>>^"], at(2, 3), at(4, 4)))
}

test "the sea stays over the labyrinth at high tide, but draws back after a win" {
  tab = open_beach("/")
  between_grooves = [Point(2.0, 2.0)]
  play(tab, "up down up")
  expect colors_at(tab, 4, between_grooves)[0].a > 90
  play(tab, "r right up right")
  expect colors_at(tab, 4, between_grooves)[0].a == 0
}

test "the pin shows where the wave would leave a shell, after the step that's aimed at" {
  tab = open_beach("/?beach=9")
  spots = [at(5, 4), at(4, 4), at(3, 3)]
  expect scallop_pins(tab, spots) == [true, false, false]
  play(tab, "left")
  point_at_spot(tab, 3, 3)
  settle(tab)
  expect scallop_pins(tab, spots) == [false, false, true]
  play(tab, "z y")
  expect scallop_pins(tab, spots) == [true, false, false]
  play(tab, "down")
  expect scallop_pins(tab, spots) == [false, true, false]
}

// The waves on beach 18 carry 6. The scallop and the snail get to the raker sooner.
test "every kind of shell has dots along its whole route, and one pin at the end" {
  tab = open_beach("/?beach=18")
  tab.set_reduced_motion(true)
  settle(tab)
  labyrinth = sketch([">>>v>>v", "^v^>^v<", "v<#^#v^", "v#v#>v#", "v<>@<v<", ">>^^<<^"])
  routes: List<List<Spot>> = [
    [at(4, 6), at(4, 5)],
    [at(7, 1), at(7, 2), at(6, 2), at(6, 3), at(6, 4), at(6, 5), at(6, 6)],
    [at(1, 5), at(1, 6), at(2, 6), at(3, 6), at(3, 5), at(4, 5)],
    [at(7, 2), at(6, 2), at(6, 3), at(6, 4), at(6, 5), at(6, 6), at(5, 6)],
  ]

  for i, route in routes {
    last = route.size - 1
    expect pinned_spots(tab, labyrinth, Kind.all[i]) == [route[last]]
    expect dotted_spots(tab, labyrinth, Kind.all[i]) == route[..last].sorted()
  }
}

test "a shell that's home has no pin" {
  tab = open_beach("/?beach=9")
  labyrinth = Place.cove(8).puzzle().start.labyrinth
  expect pinned_spots(tab, labyrinth, :mussel) == [at(5, 3)]
  play(tab, "left down left up")
  expect pinned_spots(tab, labyrinth, :mussel).is_empty()
}

test "a gold ring marks the hinted spot" {
  tab = open_beach("/?beach=9")
  play(tab, "h")
  rims = [at(4, 3), at(5, 2)].map(spot => center(spot) - Point(0.31, 0.31))
  expect colors_at(tab, 5, rims).map(it => (it.r, it.g, it.b) == (240, 168, 24)) == [true, false]
}

test "the arrows in the grooves point downstream" {
  tab = open_beach("/?beach=9")

  // With less motion, each arrow rests halfway along its groove.
  tab.set_reduced_motion(true)
  settle(tab)
  for (from, to) in [(at(1, 1), at(2, 1)), (at(4, 1), at(3, 1)), (at(1, 3), at(1, 2))] {
    middle = meander(center(from).toward(center(to), 0.5)) + Point(0.007, 0.012)
    ahead = (center(to) - center(from)) * 0.03
    expect colors_at(tab, 5, [middle + ahead, middle - ahead]).map(it => it.a > 128)
      == [true, false]
  }
}

test "every canvas is sharp after the window moves to a finer screen" {
  tab = open_beach("/?beach=9")
  tab.resize(900, 640, pixel_ratio: 2.0)
  settle(tab)
  for canvas in ["#scene", "#grooves", "#sand"] {
    expect tab.attribute(css(canvas), "width") == "1800"
  }
}

test "a crowded saucer shows its corners, with its own shell ticked inside and the rest outside" {
  set_time_limit(120s)
  tab = open_beach("/?beach=18")
  tab.resize(each(1280, 360), 720)
  play(tab, "down right right up down up down left left left")
  middle = center(at(3, 6))
  corners = [Point(1.0, 1.0), Point(1.0, -1.0), Point(-1.0, 1.0), Point(-1.0, -1.0)]
  expect colors_at(tab, 7, corners.map(corner => middle + corner * 0.312))
    .all(color => color == paint_of(:mussel))

  gold = TestColor { r: 255, g: 201, b: 60, a: 255 }
  for i, offset in [Point(-0.43, 0.08), Point(0.0, 0.09), Point(0.43, -0.08), Point(0.0, 0.45)] {
    (kind, shell) = (Kind.all[i], middle + offset)
    expect colors_at(tab, 7, ring(shell, 0.07)).has(paint_of(kind))
    expect colors_at(tab, 7, ring(shell + Point(0.15, 0.08), 0.07)).has(gold) == (kind == :mussel)
  }
}

fn ring(middle: Point, radius: F64) -> List<Point> {
  List.filled_by(6, i => middle + polar(F64(i), radius))
}
