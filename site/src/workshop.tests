import test_tabs { BrowserTab, css, wait }
import ./playing {
  choose, click_spot, description, gauge, has_raker_at, open_beach, play, point_at_spot, status,
  title,
}

with test_tabs

// Stet ignores a press that comes straight after one on another control in the same place.
pub fn press_button(tab: BrowserTab, label: Str) {
  tab.click(label)
  wait(600ms)
}

pub fn make_from(code: Str) -> BrowserTab {
  tab = open_beach("/?beach={code}")
  choose(tab, "Make a beach")
  wait(600ms)
  tab
}

pub fn offers(tab: BrowserTab, label: Str) -> Bool {
  press_button(tab, "Beaches")
  is_offered = tab.is_visible(label)
  press_button(tab, "Close")
  is_offered
}

const ninth_shells = "The scallop is at column 2, row 3. The mussel is at column 4, row 4."

test "a draft starts as the beach did, without its dishes, and leaves its walk alone" {
  tab = open_beach("/?beach=9")
  play(tab, "left")
  expect not offers(tab, "Go on making")
  choose(tab, "Make a beach")
  expect title(tab) == "Lay out a beach" and not tab.is_visible("Hint")
  expect description(tab) == "The raker is at column 5, row 3. {ninth_shells}"
  play(tab, "up down up down up down up down down h")
  expect description(tab) == "The raker is at column 5, row 4. {ninth_shells}"
  tab.back()
  expect has_raker_at(tab, 4, 3) and gauge(tab) == "Wave in 2 steps · carries 4 spots"
  tab.forward()
  expect has_raker_at(tab, 5, 4)
}

test "in Lay out, a click or a drag walks too, and a refusal says why" {
  tab = make_from("9")
  play(tab, "right")
  expect status(tab) == "That's the edge of the labyrinth."
  click_spot(tab, 4, 0)
  expect status(tab) == "There's a rock in the way."
  click_spot(tab, 3, 2)
  tab.pointer_down()
  point_at_spot(tab, 2, 2)
  tab.pointer_up()
  expect has_raker_at(tab, 3, 3) and status(tab).starts_with("Walk to rake the sand")
}

fn waves(tab: BrowserTab) -> Text { "{tab.value("A wave every")}/{tab.value("Carrying")}" }

test "Undo, Redo and Restart take steps and the waves' settings alike, even after a reload" {
  tab = make_from("9")
  play(tab, "left")
  tab.type("A wave every", "5 steps")
  tab.type("Carrying", "1 spot")
  tab.click("Undo")
  expect waves(tab) == "5/4" and has_raker_at(tab, 4, 3)
  tab.click("Redo")
  tab.click("Restart")
  expect waves(tab) == "3/4" and has_raker_at(tab, 5, 3)
  play(tab, "z")
  tab.reload()
  expect waves(tab) == "5/1" and has_raker_at(tab, 4, 3) and tab.is_disabled("Redo")
  play(tab, "r")
  expect waves(tab) == "3/4" and has_raker_at(tab, 5, 3)
}

test "Beaches offers to go on with a draft, and asks before starting another" {
  tab = make_from("9")
  tab.set_storage_full(each(false, true))
  play(tab, "left")
  choose(tab, "1. First Footprints")
  choose(tab, "Make a beach")
  press_button(tab, "Keep it")
  press_button(tab, "Go on making")
  expect has_raker_at(tab, 4, 3) and title(tab) == "Lay out a beach"
  choose(tab, "Make a beach")
  wait(600ms)
  tab.double_click("Start another")
  expect has_raker_at(tab, 1, 3) and tab.count(css("dialog")) == 0
  expect status(tab).starts_with("Walk to rake the sand") and tab.is_disabled("Undo")
}

test "a damaged draft is dropped whole, and its address opens the beach instead" {
  tab = make_from("9")
  play(tab, "left")
  saved = tab.stored(:local, draft_key) else panic("nothing was saved")
  for damaged in [saved[..saved.size - 1], saved.replace(`"reach":4`, `"reach":7`), "[]"] {
    tab.store(:local, draft_key, damaged)
    tab.visit("/?beach=9&making")
    expect title(tab) == "9. Cup and Saucer" and tab.address() == "/?beach=9"
    expect tab.stored(:local, draft_key) is none and not offers(tab, "Go on making")
  }
}

test "with two tabs, the later change to the draft is kept, and neither moves by itself" {
  first = make_from("9")
  second = open_beach(first.address())
  play(first, "up")
  expect has_raker_at(second, 5, 3)
  play(second, "left down")
  play(first, "up y")
  expect has_raker_at(first, 5, 2)
  first.reload()
  expect has_raker_at(first, 4, 4)
}
