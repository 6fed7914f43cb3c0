// Helpers that read the canvas back. Positions are in spots, so (0.5, 0.5) is the middle of the
// first spot.
import test_tabs { BrowserTab, TestColor, css }
import ../beach { Beach }
import ../grid { Ground, Spot }
import ../labyrinth { Labyrinth }
import ../paint/grooves { meander }
import ../paint/plane { Point, center }
import ../shells { Kind }

pub fn colors_at(
  tab: BrowserTab,
  columns: Int,
  points: [Point],
  canvas: Str = "#scene",
) -> List<TestColor> {
  board = tab.bounding_box(css("#board"))
  scale = board.width / F64(columns)
  points.map(at => tab.color_at(css(canvas), board.x + at.x * scale, board.y + at.y * scale))
}

// The sand is on another canvas, so this one is opaque between two spots only if a groove is
// there.
fn expect_grooves(tab: BrowserTab, labyrinth: Labyrinth) {
  var gaps = List<Point>(), are_joined = List<Bool>()
  for a in labyrinth.ground.sand() {
    for b in labyrinth.ground.sand_around(a).filter(b => b > a) {
      gaps.push(center(a).toward(center(b), 0.5))
      are_joined.push(labyrinth.outlets[a] == b or labyrinth.outlets[b] == a)
    }
  }

  expect colors_at(tab, labyrinth.ground.columns, gaps, canvas: "#grooves")
      .map(color => color.a == 255)
    == are_joined
}

pub table paint_of(kind: Kind) -> TestColor {
  :scallop => TestColor { r: 232, g: 80, b: 63, a: 255 }
  :mussel  => TestColor { r: 47, g: 98, b: 201, a: 255 }
  :snail   => TestColor { r: 163, g: 73, b: 184, a: 255 }
  :auger   => TestColor { r: 47, g: 143, b: 62, a: 255 }
}

// A shell has pale ridges, so this tries several points.
pub fn shows_shell(tab: BrowserTab, columns: Int, kind: Kind, at: Point) -> Bool {
  points = [0.0, 0.02, 0.04, 0.06].map(shift => at + Point(shift * 0.5, -shift))
  colors_at(tab, columns, points).has(paint_of(kind))
}

// Checks the grooves, the rocks, the raker's hat, the rim and shape of each dish, and each shell.
pub fn expect_picture(tab: BrowserTab, beach: Beach) {
  columns = beach.labyrinth.ground.columns
  expect_grooves(tab, beach.labyrinth)
  straw = TestColor { r: 233, g: 187, b: 79, a: 255 }
  expect colors_at(tab, columns, [center(beach.labyrinth.raker) - Point(0.0, 0.4)]) == [straw]

  stone = TestColor { r: 143, g: 139, b: 134, a: 255 }
  spots = Ground { ..beach.labyrinth.ground, rocks: [] }.sand()
  expect colors_at(tab, columns, spots.map(center)).map(color => color == stone)
    == spots.map(spot => beach.labyrinth.ground.rocks.has(spot))

  // A shell moves aside if it shares its spot.
  asides = [Point(0.25, 0.22), Point(-0.25, 0.22), Point(0.32, -0.14), Point(-0.32, -0.14)]
  by_dish = [Point {}, Point(0.43, -0.08), Point(0.0, 0.45), Point(-0.43, 0.08)]
  for shell in beach.shells {
    if shell.dish is some(dish) {
      rim = center(dish.spot) + Point(0.0, 0.32)
      expect colors_at(tab, columns, [rim]) == [paint_of(shell.kind)]
      corner = center(dish.spot) + Point(-0.315, -0.24)
      expect (colors_at(tab, columns, [corner]) == [paint_of(shell.kind)])
        == (dish.shape == :saucer)
    }

    middle = center(shell.spot)
    aside = match beach.shells.first_where(other => other.dish?.spot == shell.spot) {
      some(owner) => by_dish[(Int(shell.kind) + 4 - Int(owner.kind)) % 4]
      none => asides[Int(shell.kind)]
    }

    expect [middle, middle + aside].any(at => shows_shell(tab, columns, shell.kind, at))
  }
}

// Whether each spot of beach 9 has the scallop's pin in its bottom right corner.
pub fn scallop_pins(tab: BrowserTab, spots: [Spot]) -> List<Bool> {
  rims = spots.map(spot => center(spot) + Point(0.365, 0.365))
  colors_at(tab, 5, rims).map(color => color == paint_of(:scallop))
}

// The spots that have this kind's pin in its own corner. A saucer's corner has the same color, so
// this looks just beyond that.
pub fn pinned_spots(tab: BrowserTab, labyrinth: Labyrinth, kind: Kind) -> List<Spot> {
  rims = [Point(0.365, 0.365), Point(-0.365, 0.365), Point(0.395, -0.365), Point(-0.395, -0.365)]
  spots = labyrinth.ground.sand()
  painted(tab, labyrinth, kind, spots, spots.map(spot => center(spot) + rims[Int(kind)]))
}

// The spots whose groove out has this kind's dots. They have to be at rest, with less motion.
pub fn dotted_spots(tab: BrowserTab, labyrinth: Labyrinth, kind: Kind) -> List<Spot> {
  (share, lane) = [(0.5, 0.028), (0.375, -0.028), (0.5, 0.084), (0.375, -0.084)][Int(kind)]
  spots = labyrinth.ground.sand().filter(spot => spot != labyrinth.raker)
  dots = spots.map(spot => {
    next = labyrinth.outlets[spot] else panic("only the raker's spot has no groove")
    meander(center(spot).toward(center(next), share)) + Point(lane, lane)
  })

  painted(tab, labyrinth, kind, spots, dots)
}

// Those of the spots whose point has this kind's color.
fn painted(
  tab: BrowserTab,
  labyrinth: Labyrinth,
  kind: Kind,
  spots: [Spot],
  points: [Point],
) -> List<Spot> {
  var found = List<Spot>()
  for i, color in colors_at(tab, labyrinth.ground.columns, points) {
    if color == paint_of(kind) { found.push(spots[i]) }
  }

  found
}
