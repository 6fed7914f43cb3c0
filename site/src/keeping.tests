// No Undo, Restart or reload loses a maker's layout or recording.
import test_tabs { BrowserTab }
import ./helpers/looking { colors_at }
import ./helpers/making { draft_key, make_from, record_half, use_at }
import ./helpers/playing {
  choose, description, has_raker_at, open_beach, play, press_button, settle, status,
}
import ./paint/plane { Point }

with test_tabs

fn with_rock_and_snail() -> BrowserTab {
  tab = make_from("9")
  use_at(tab, "Rock", 1, 4)
  use_at(tab, "Snail", 1, 1)
  tab
}

// Whether the rock is there, and whether the snail is.
fn laid_out(tab: BrowserTab) -> (Bool, Bool) {
  settle(tab)
  color = colors_at(tab, 5, [Point(0.5, 3.5)])[0]
  (
    (color.r, color.g, color.b) == (143, 139, 134),
    description(tab).ends_with("The snail is at column 1, row 1."),
  )
}

fn press_until_disabled(tab: BrowserTab, label: Str) {
  for _ in 0..10 {
    if tab.is_disabled(label) { return }
    tab.click(label)
    settle(tab)
  }

  panic("{label} is never disabled")
}

test "Redo brings the layout back after Restart or Undo, and a reload or leaving" {
  set_time_limit(120s)
  tab = with_rock_and_snail()
  play(tab, "r")
  tab.reload()
  expect laid_out(tab) == (false, false)
  press_until_disabled(tab, "Redo")
  expect laid_out(tab) == (true, true)
  tab.reload()
  press_until_disabled(tab, "Undo")
  choose(tab, "1. First Footprints")
  choose(tab, "Go on making")
  expect laid_out(tab) == (false, false)
  press_until_disabled(tab, "Redo")
  expect laid_out(tab) == (true, true)
}

test "Redo outlasts a reload, until a new change" {
  set_time_limit(120s)
  tab = with_rock_and_snail()
  play(tab, "z")
  tab.reload()
  expect laid_out(tab) == (true, false)
  play(tab, "y")
  expect laid_out(tab) == (true, true)
  play(tab, "z left")
  tab.reload()
  expect laid_out(tab) == (true, false) and has_raker_at(tab, 4, 3) and tab.is_disabled("Redo")
}

test "Record goes back to the recording whenever its layout is back" {
  set_time_limit(120s)
  tab = make_from("9")
  use_at(tab, "Rock", 1, 4)
  record_half(tab)
  for detour in 0..3 {
    press_button(tab, "Lay out")
    match detour {
      0 => play(tab, "r z")
      1 => {
        play(tab, "r")
        tab.reload()
        play(tab, "y")
      }
      else => for reach in ["3 spots", "4 spots"] { tab.type("Carrying", reach) }
    }

    press_button(tab, "Record")
    expect has_raker_at(tab, 3, 2) and description(tab).ends_with("The mussel is in its bowl.")
  }
}

// Goes back to Lay out, presses the keys there, and returns to Record.
fn record_after(tab: BrowserTab, keys: Str) {
  press_button(tab, "Lay out")
  play(tab, keys)
  press_button(tab, "Record")
}

fn has_no_steps(tab: BrowserTab) -> Bool { tab.is_disabled("Undo") and tab.is_disabled("Redo") }

test "on another layout Record has no steps, and only a step there replaces the recording" {
  set_time_limit(120s)
  tab = make_from("9")
  press_button(tab, "Record")
  play(tab, "up left left")
  record_after(tab, "left")
  expect has_no_steps(tab) and has_raker_at(tab, 4, 3)
  record_after(tab, "z")
  expect has_raker_at(tab, 3, 2)
  record_after(tab, "y")
  play(tab, "up")
  expect has_raker_at(tab, 4, 2)
  record_after(tab, "z")
  expect has_no_steps(tab) and has_raker_at(tab, 5, 3)
}

test "after a stray step and a reload, Undo still leads back to the recording" {
  set_time_limit(120s)
  tab = with_rock_and_snail()
  record_half(tab)
  record_after(tab, "left up")
  tab.reload()
  expect has_no_steps(tab)
  record_after(tab, "z")
  expect has_raker_at(tab, 3, 2) and description(tab).contains("The mussel is in its bowl.")
}

// The page wrote this, without the spaces. Browsers have such text, so don't bring it up to date.
const saved_with_recording_aside = """
  \{"origin":\{"columns":5, "rows":4, "raker":20, "outlets":[1, 2, 10, 2, null, null, null, null,
  0, 17, 9, 3, 11, null, null, null, 8, 18, 26, 27, null, null, null, null, 16, null, 27, 28, 20,
  null, null, null, null, null, null, null, null, null, null, null, null, null, null, null, null,
  null, null, null, null, null, null, null, null, null, null, null, null, null, null, null, null,
  null, null, null], "pieces":[\{"kind":"scallop", "spot":17}, \{"kind":"mussel", "spot":27}],
  "stride":3, "reach":4}, "earlier":[], "layout":\{"columns":5, "rows":4, "raker":20,
  "outlets":[1, 2, 10, 2, null, null, null, null, 0, 17, 9, 3, 11, null, null, null, 8, 18, 26,
  27, null, null, null, null, 16, null, 27, 28, 20, null, null, null, null, null, null, null,
  null, null, null, null, null, null, null, null, null, null, null, null, null, null, null, null,
  null, null, null, null, null, null, null, null, null, null, null, null],
  "pieces":[\{"kind":"scallop", "spot":17}, \{"kind":"mussel", "spot":27}], "stride":3,
  "reach":4}, "undone":[\{"columns":5, "rows":4, "raker":20, "outlets":[1, 2, 10, 2, null, null,
  null, null, 0, 17, 9, 3, 11, null, null, null, 8, 18, 26, 27, null, null, null, null, null,
  null, 27, 28, 20, null, null, null, null, null, null, null, null, null, null, null, null, null,
  null, null, null, null, null, null, null, null, null, null, null, null, null, null, null, null,
  null, null, null, null, null, null], "pieces":[\{"kind":"scallop", "spot":17},
  \{"kind":"mussel", "spot":27}], "stride":3, "reach":4}, \{"columns":5, "rows":4, "raker":11,
  "outlets":[1, 2, 10, 2, null, null, null, null, 0, 17, 9, null, 11, null, null, null, 8, 18, 26,
  11, 19, null, null, null, null, null, 27, 28, 20, null, null, null, null, null, null, null,
  null, null, null, null, null, null, null, null, null, null, null, null, null, null, null, null,
  null, null, null, null, null, null, null, null, null, null, null, null],
  "pieces":[\{"kind":"scallop", "spot":17}, \{"kind":"mussel", "spot":27}], "stride":3,
  "reach":4}], "moves":[], "made":0, "set_aside":\{"layout":\{"columns":5, "rows":4, "raker":20,
  "outlets":[1, 2, 10, 2, null, null, null, null, 0, 17, 9, 3, 11, null, null, null, 8, 18, 26,
  27, null, null, null, null, null, null, 27, 28, 20, null, null, null, null, null, null, null,
  null, null, null, null, null, null, null, null, null, null, null, null, null, null, null, null,
  null, null, null, null, null, null, null, null, null, null, null, null],
  "pieces":[\{"kind":"scallop", "spot":17}, \{"kind":"mussel", "spot":27}], "stride":3,
  "reach":4}, "moves":[\{"step":12}, \{"step":11}, \{"step":10}, \{"dish":["mussel", "bowl"]}],
  "made":3}, "is_recording":false, "name":""}
  """

test "a draft whose recording is set aside is saved in just the form that browsers have" {
  set_time_limit(120s)
  tab = make_from("9")
  use_at(tab, "Rock", 1, 4)
  record_half(tab)
  play(tab, "z")
  press_button(tab, "Lay out")
  play(tab, "left up r")
  expect tab.stored(:local, draft_key)
    == saved_with_recording_aside.replace("\n", "").replace(" ", "")
}

test "a saved draft opens with its undone layouts, its recording and that one's undone dish" {
  set_time_limit(120s)
  tab = open_beach("/?beach=9")
  tab.store(:local, draft_key, saved_with_recording_aside)
  tab.visit("/?beach=9&making")
  expect has_raker_at(tab, 5, 3) and laid_out(tab) == (false, false) and tab.is_disabled("Undo")
  play(tab, "y")
  expect has_raker_at(tab, 5, 3) and laid_out(tab) == (true, false)
  play(tab, "y")
  expect has_raker_at(tab, 4, 2) and tab.is_disabled("Redo")
  play(tab, "z")
  press_button(tab, "Record")
  expect has_raker_at(tab, 3, 2) and description(tab).ends_with("The mussel is at column 4, row 2.")
  play(tab, "y")
  expect description(tab).ends_with("The mussel is in its bowl.")
}

test "shells that are taken off and put back in another order lead back to the recording" {
  set_time_limit(120s)
  tab = make_from("9")
  press_button(tab, "Record")
  play(tab, "up left left")
  for label in ["Lay out", "Scallop", "Take off", "Mussel", "Take off", "Record"] {
    press_button(tab, label)
  }

  expect status(tab) == "There's no shell to record. Put one on the sand first."
  use_at(tab, "Mussel", 4, 4)
  use_at(tab, "Scallop", 2, 3)
  expect status(tab)
    == "Record goes back to your recording. Only a step recorded on another layout replaces it."
  press_button(tab, "Record")
  expect has_raker_at(tab, 3, 2)
}

test "in Record, Undo takes back two Restarts, and after a reload Redo takes each step again" {
  set_time_limit(120s)
  tab = make_from("9")
  press_button(tab, "Record")
  play(tab, "up left left r r z")
  expect has_raker_at(tab, 3, 2)
  play(tab, "r")
  tab.reload()
  expect has_raker_at(tab, 5, 3) and tab.is_disabled("Undo")
  play(tab, "y")
  expect has_raker_at(tab, 5, 2)
  play(tab, "y y")
  expect has_raker_at(tab, 3, 2) and tab.is_disabled("Redo")
}
