// Helpers that read the canvas back. Positions are in spots, so (0.5, 0.5) is the middle of the
// first spot.
import test_tabs { BrowserTab, TestColor, css, open_blank_tab, wait }
import ./labyrinth { Labyrinth }
import ./paint/plane { Point, center }

// Frames are costly in a test's browser, so this tab has few.
pub fn open_beach(address: Str) -> BrowserTab {
  tab = open_blank_tab()
  tab.set_frame_rate(5)
  tab.visit(address)
  wait(400ms)
  tab
}

pub fn colors_at(tab: BrowserTab, columns: Int, points: [Point]) -> List<TestColor> {
  board = tab.bounding_box(css("#board"))
  scale = board.width / F64(columns)
  points.map(at => tab.color_at(css("#scene"), board.x + at.x * scale, board.y + at.y * scale))
}

// The sand is on another canvas, so the scene is opaque between two spots only if a groove is
// there.
pub fn expect_grooves(tab: BrowserTab, labyrinth: Labyrinth) {
  var gaps = List<Point>(), are_joined = List<Bool>()
  for a in labyrinth.ground.sand() {
    for b in labyrinth.ground.sand_around(a).filter(b => b > a) {
      gaps.push(center(a).toward(center(b), 0.5))
      are_joined.push(labyrinth.outlets[a] == b or labyrinth.outlets[b] == a)
    }
  }

  expect colors_at(tab, labyrinth.ground.columns, gaps).map(color => color.a == 255) == are_joined
}
