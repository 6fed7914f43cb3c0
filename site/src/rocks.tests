// Putting down and lifting rocks on the page.
import test_tabs { BrowserTab }
import ./beach { Beach, Tide }
import ./helpers/looking { colors_at, expect_picture }
import ./helpers/making { make_from, use_at }
import ./helpers/playing {
  choose, click_spot, description, gauge, has_raker_at, open_beach, play, press_button, settle,
  status, tap_spot,
}
import ./helpers/sketches { sketch }
import ./paint/plane { Point }

with test_tabs

const ninth = ">>v<# ^v<^< ^>vv@ ^#>>^"

// Reads back the grooves, the rocks and the raker. The rows are parted by spaces.
fn expect_sand(tab: BrowserTab, rows: Str) {
  settle(tab)
  expect_picture(tab, Beach(sketch(rows.words().list()), [], Tide {
    stride: 3,
    waves: 4,
    reach: 4,
  }))
}

fn is_picked(tab: BrowserTab, label: Str) -> Bool { tab.attribute(label, "aria-pressed") == "true" }

test "a rock blocks the raker and the shells, in the draft alone, until it's undone" {
  set_time_limit(120s)
  tab = make_from("9")
  expect status(tab).contains("pick a shell or a rock")
  press_button(tab, "Rock")
  if each(false, true) { tap_spot(tab, 4, 3) } else { click_spot(tab, 4, 3) }
  play(tab, "left")
  expect status(tab) == "There's a rock in the way." and not is_picked(tab, "Rock")
  use_at(tab, "Snail", 4, 3)
  expect status(tab) == "There's a rock in the way."
  play(tab, "escape z")
  expect_sand(tab, ninth)
  press_button(tab, "Redo")
  expect_sand(tab, ">>v<# ^v<^< ^>v#@ ^#>>^")
  choose(tab, "9. Cup and Saucer")
  play(tab, "left")
  expect has_raker_at(tab, 4, 3)
}

test "a lifted rock's groove goes by the sand that's beside it then" {
  set_time_limit(120s)
  tab = make_from("8")
  for column in [3, 4] { use_at(tab, "Rock", column, 1) }
  expect_sand(tab, ">vv>v #v<v< >v<<^ ^@>>^")
  press_button(tab, "Restart")
  for column in [4, 3] { use_at(tab, "Rock", column, 1) }
  expect_sand(tab, ">v>>v #v<v< >v<<^ ^@>>^")
}

test "the keys put a rock down and lift it, starting over the raker" {
  set_time_limit(120s)
  tab = make_from("1")
  tab.press_in("Rock", "enter")
  expect status(tab).ends_with("It's over column 1, row 3.")
  play(tab, "right right up")
  expect colors_at(tab, 4, [Point(2.8, 1.2)]).map(it => (it.r, it.g, it.b)) == [(143, 139, 134)]
  play(tab, "enter")
  expect_sand(tab, "v<<< v^#^ @^<^")
  expect has_raker_at(tab, 1, 3)
  tab.press_in("Rock", "enter")
  play(tab, "right right up delete")
  expect_sand(tab, "v<<< v^^^ @^<^")
  play(tab, "z z")
  expect_sand(tab, "v<<< v^v^ @^<^")
}

test "Take off and Delete lift the rock that the picked one is over, or say that there's none" {
  set_time_limit(120s)
  tab = make_from("9")
  press_button(tab, "Rock")
  play(tab, "down left delete")
  expect status(tab) == "There's no rock there to lift." and is_picked(tab, "Rock")
  play(tab, "left")
  press_button(tab, "Take off")
  expect status(tab) == "There's no rock there to lift." and tab.is_disabled("Undo")
  play(tab, "left")
  press_button(tab, "Take off")
  expect_sand(tab, ">>v<# ^v<^< ^>vv@ ^^>>^")
  expect not is_picked(tab, "Rock")
}

test "a refused rock stays picked and keeps the recording, and one that's put down sets it aside" {
  set_time_limit(120s)
  tab = make_from("9")
  use_at(tab, "Snail", 1, 4)
  press_button(tab, "Record")
  play(tab, "up left left")
  press_button(tab, "Lay out")
  press_button(tab, "Rock")
  for (column, row, words) in [
    (1, 4, "The snail is there already. Pick a spot with no shell."),
    (5, 3, "The raker is standing there. Pick another spot for the rock."),
    (1, 3, "A rock there would cut some sand off from the raker, and all sand has to drain."),
  ] {
    click_spot(tab, column, row)
    expect status(tab) == words and is_picked(tab, "Rock")
  }

  play(tab, "escape")
  expect not is_picked(tab, "Rock")
  press_button(tab, "Record")
  expect has_raker_at(tab, 3, 2)
  press_button(tab, "Lay out")
  use_at(tab, "Rock", 4, 3)
  press_button(tab, "Record")
  expect has_raker_at(tab, 5, 3) and tab.is_disabled("Undo") and tab.is_disabled("Redo")
}

test "Record lets go of the rock, and has none to pick" {
  tab = make_from("9")
  for label in ["Rock", "Record"] { press_button(tab, label) }
  click_spot(tab, 5, 1)
  play(tab, "delete enter")
  expect status(tab) == "There's a rock in the way." and not tab.is_visible("Rock")
}

test "the grooves turn to go round a rock, and a rock with no sand beside it stays" {
  set_time_limit(120s)
  tab = make_from("9")
  use_at(tab, "Rock", 3, 3)
  expect_sand(tab, ">>v<# ^v>v< ^<#v@ ^#>>^")
  play(tab, "z")
  expect_sand(tab, ninth)
  for row in [4, 3, 4] { use_at(tab, "Rock", 1, row) }
  expect status(tab).starts_with("That rock has no sand beside it") and is_picked(tab, "Rock")
}

test "the rocks survive a reload, and Restart brings back those that the draft started with" {
  set_time_limit(120s)
  tab = make_from("9")
  for (column, row) in [(1, 4), (5, 1), (2, 4)] { use_at(tab, "Rock", column, row) }
  use_at(tab, "Snail", 5, 1)
  tab.reload()
  changed = ">>v<v ^v<^< ^>vv@ #^>>^"
  expect_sand(tab, changed)
  press_button(tab, "Restart")
  expect_sand(tab, ninth)
  expect not description(tab).contains("snail")
  press_button(tab, "Undo")
  expect_sand(tab, changed)
  expect description(tab).ends_with("The snail is at column 5, row 1.")
  press_button(tab, "Record")
  play(tab, "up left left")
  expect description(tab).ends_with("The snail is at column 3, row 2.")
}

// Finishes the draft, and opens its address in another browser.
fn sent_from(tab: BrowserTab) -> BrowserTab {
  press_button(tab, "Finish")
  open_beach(tab.address(), browser: "friend")
}

test "a beach whose last column is all rock keeps its size for a friend" {
  set_time_limit(120s)
  tab = make_from("1")
  for way in ["right right right", "right right right up", "right right right up up"] {
    press_button(tab, "Rock")
    play(tab, "{way} enter")
  }

  press_button(tab, "Record")
  play(tab, "right up right")
  press_button(tab, "Set the scallop's bowl")
  friend = sent_from(tab)
  expect_sand(friend, "v<<# v^v# @^<#")
  play(friend, "right up right")
  expect gauge(friend) == "Solved in 3 steps"
}

test "a friend gets just the rocks that the maker left, and walks where one was lifted" {
  set_time_limit(120s)
  tab = make_from("9")
  for (column, row) in [(2, 4), (4, 3)] { use_at(tab, "Rock", column, row) }
  press_button(tab, "Record")
  play(tab, "down left left")
  press_button(tab, "Set the mussel's saucer")
  play(tab, "left up up")
  press_button(tab, "Set the scallop's bowl")
  friend = sent_from(tab)
  expect_sand(friend, ">>v<# ^v<^< ^>v#@ ^^>>^")
  expect description(friend).contains("its bowl at column 2, row 2.")
  expect description(friend).ends_with("its saucer at column 3, row 4.")
  play(friend, "down left left left up up")
  expect gauge(friend) == "Solved in 6 steps"
}
