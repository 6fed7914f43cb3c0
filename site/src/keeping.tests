// No Undo, Restart or reload loses a maker's layout or recording.
import test_tabs { BrowserTab }
import ./looking { colors_at }
import ./paint/plane { Point }
import ./playing { choose, description, has_raker_at, play, settle }
import ./workshop { make_from, use_at }

with test_tabs

fn with_rock_and_snail() -> BrowserTab {
  tab = make_from("9")
  use_at(tab, "Rock", 0, 3)
  use_at(tab, "Snail", 0, 0)
  tab
}

// Whether the rock is there, and whether the snail is.
fn laid_out(tab: BrowserTab) -> (Bool, Bool) {
  settle(tab)
  color = colors_at(tab, 5, [Point(0.5, 3.5)])[0]
  (
    (color.r, color.g, color.b) == (143, 139, 134),
    description(tab).ends_with("The snail is at column 1, row 1."),
  )
}

fn press_until_disabled(tab: BrowserTab, label: Str) {
  for _ in 0..10 {
    if tab.is_disabled(label) { return }
    tab.click(label)
    settle(tab)
  }

  panic("{label} is never disabled")
}

test "Redo brings the layout back after Restart or Undo, and a reload or leaving" {
  set_time_limit(120s)
  tab = with_rock_and_snail()
  play(tab, "r")
  tab.reload()
  expect laid_out(tab) == (false, false)
  press_until_disabled(tab, "Redo")
  expect laid_out(tab) == (true, true)
  tab.reload()
  press_until_disabled(tab, "Undo")
  choose(tab, "1. First Footprints")
  choose(tab, "Go on making")
  expect laid_out(tab) == (false, false)
  press_until_disabled(tab, "Redo")
  expect laid_out(tab) == (true, true)
}

test "Redo outlasts a reload, until a new change" {
  set_time_limit(120s)
  tab = with_rock_and_snail()
  play(tab, "z")
  tab.reload()
  expect laid_out(tab) == (true, false)
  play(tab, "y")
  expect laid_out(tab) == (true, true)
  play(tab, "z left")
  tab.reload()
  expect laid_out(tab) == (true, false) and has_raker_at(tab, 4, 3) and tab.is_disabled("Redo")
}
