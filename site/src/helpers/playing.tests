// Helpers that play the page. Most tests use beach 9, whose waves come every 3 steps and carry 4.
// Spots are (column, row), from 1 at the top left.
//
//     > > v < #
//     ^ v < ^ <     The scallop's bowl is at (4, 2).
//     ^ > v v @     The scallop is at (2, 3).
//     ^ # > > ^     The mussel's saucer is at (3, 4), and the mussel is at (4, 4).
import test_tabs { BrowserTab, becomes_true, css, open_blank_tab, wait }
import ../paint/plane { Point, center }
import ./sketches { at }

pub const winning_keys = "left down left up up right"

// Frames are costly in a test's browser, so this tab has few. Tabs share what's saved unless they
// name different browsers.
pub fn open_beach(address: Str, browser: Str = "tab") -> BrowserTab {
  tab = open_blank_tab(browser: browser)
  tab.set_frame_rate(1)
  tab.resize(900, 640)
  tab.visit(address)
  wait(1s)
  tab
}

// Presses the keys, and waits for the picture to catch up.
pub fn play(tab: BrowserTab, keys: Str) {
  for key in keys.split(' ') { tab.press(key) }
  settle(tab)
}

pub fn settle(tab: BrowserTab) {
  expect becomes_true(10s, () => tab.attribute(css("#board"), "aria-busy") != "true")
  wait(1s)
}

// The width of a spot in pixels, on whichever beach is showing.
pub fn spot_size(tab: BrowserTab) -> F64 {
  style = tab.attribute(css("#board"), "style") else ""
  columns = style.strip_prefix("--columns: ")?.cut(';').0.to_int() else panic("it has no columns")
  tab.bounding_box(css("#board")).width / F64(columns)
}

// Where the middle of a spot is on the board, in pixels.
fn middle_of(tab: BrowserTab, column: Int, row: Int) -> Point {
  center(at(column, row)) * spot_size(tab)
}

pub fn point_at_spot(tab: BrowserTab, column: Int, row: Int) {
  middle = middle_of(tab, column, row)
  tab.point_at(css("#board"), middle.x, middle.y)
}

pub fn click_spot(tab: BrowserTab, column: Int, row: Int) {
  point_at_spot(tab, column, row)
  tab.pointer_down()
  tab.pointer_up()
}

pub fn tap_spot(tab: BrowserTab, column: Int, row: Int) {
  middle = middle_of(tab, column, row)
  tab.finger_down(css("#board"), middle.x, middle.y)
  tab.finger_up()
}

// Stet ignores a press that comes straight after one on another control in the same place.
pub fn press_button(tab: BrowserTab, label: Str) {
  tab.click(label)
  wait(600ms)
}

pub fn title(tab: BrowserTab) -> Text { tab.texts(css("hgroup h2")).join("") }
pub fn gauge(tab: BrowserTab) -> Text { tab.texts(css(".gauge p")).join("") }
pub fn status(tab: BrowserTab) -> Text { tab.texts(css("footer [role=status]")).join("") }
pub fn description(tab: BrowserTab) -> Text { tab.name_of(css("#board")) }

pub fn has_raker_at(tab: BrowserTab, column: Int, row: Int) -> Bool {
  description(tab).starts_with("The raker is at column {column}, row {row}.")
}

pub fn tally(tab: BrowserTab) -> Text {
  tab.click("Beaches")
  text = tab.texts(css("dialog strong")).join("")
  tab.click("Close")
  text
}

pub fn choose(tab: BrowserTab, beach: Str) {
  tab.click("Beaches")
  tab.click(beach)
}
