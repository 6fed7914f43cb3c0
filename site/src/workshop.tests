import test_tabs { BrowserTab, css, wait }
import ./beach { Beach, Tide }
import ./helpers/looking { colors_at, expect_picture, pinned_spots }
import ./helpers/making { draft_key, make_from, offers, record_half }
import ./helpers/playing {
  choose, click_spot, description, gauge, has_raker_at, open_beach, play, point_at_spot,
  press_button, settle, status, tally, tap_spot, title,
}
import ./helpers/sketches { at, sketch }
import ./paint/plane { Point }
import ./shells { Dish, Shell }

with test_tabs

const ninth_shells = "The scallop is at column 2, row 3. The mussel is at column 4, row 4."

test "a draft starts as the beach did, without its dishes, and leaves its walk alone" {
  set_time_limit(120s)
  tab = open_beach("/?beach=9")
  play(tab, "left")
  expect not offers(tab, "Go on making")
  choose(tab, "Make a beach")
  expect title(tab) == "Lay out a beach" and not tab.is_visible("Hint")
  expect description(tab) == "The raker is at column 5, row 3. {ninth_shells}"
  play(tab, "up down up down up down up down down h")
  expect description(tab) == "The raker is at column 5, row 4. {ninth_shells}"
  tab.back()
  expect has_raker_at(tab, 4, 3) and gauge(tab) == "Wave in 2 steps · carries 4 spots"
  tab.forward()
  expect has_raker_at(tab, 5, 4)
}

test "in Lay out, a click or a drag walks too, and a refusal says why" {
  tab = make_from("9")
  play(tab, "right")
  expect status(tab) == "That's the edge of the labyrinth."
  click_spot(tab, 5, 1)
  expect status(tab) == "There's a rock in the way."
  click_spot(tab, 4, 3)
  tab.pointer_down()
  point_at_spot(tab, 3, 3)
  tab.pointer_up()
  expect has_raker_at(tab, 3, 3) and status(tab).starts_with("Walk to rake the sand")
}

// Beach 9 has the scallop at column 2, row 3.
test "a shell is put, moved and taken off by the mouse or a finger" {
  is_finger = each(false, true)
  tab = make_from("9")
  for (label, column, row, words) in [
    ("Snail", 2, 3, "The scallop is there already. Pick a spot with no shell."),
    ("", 5, 1, "There's a rock in the way."),
    ("", 4, 3, "Walk to rake the sand"),
    ("Scallop", 1, 1, "Walk to rake the sand"),
  ] {
    if label != "" { press_button(tab, label) }
    if is_finger { tap_spot(tab, column, row) } else { click_spot(tab, column, row) }
    expect status(tab).starts_with(words)
  }

  press_button(tab, "Take off")
  expect status(tab) == "First pick the shell to take off. To lift a rock, pick Rock."
  for label in ["Auger", "Take off"] { press_button(tab, label) }
  expect status(tab) == "The auger isn't on the beach."
  for label in ["Mussel", "Take off"] { press_button(tab, label) }
  expect description(tab)
    == "The raker is at column 5, row 3. "
      + "The scallop is at column 1, row 1. The snail is at column 4, row 3."
  play(tab, "z z z")
  expect description(tab) == "The raker is at column 5, row 3. {ninth_shells}"
}

test "a shell is put, moved and taken off by the keys, which move the raker again once it's let go" {
  tab = make_from("9")
  tab.press_in("Auger", "enter")
  play(tab, "right")
  expect status(tab) == "That's the edge of the labyrinth."
  play(tab, "up up left")
  expect status(tab).ends_with("It's over column 4, row 1.")
  expect colors_at(tab, 5, [Point(3.19, 0.81)]).map(it => (it.r, it.g, it.b)) == [(240, 168, 24)]
  play(tab, "{each("enter", "space")} left")
  tab.press_in("Scallop", "enter")
  play(tab, "up escape left")
  tab.press_in("Mussel", "space")
  play(tab, "delete")
  scallop = Shell { kind: :scallop, spot: at(2, 3) }
  auger = Shell { kind: :auger, spot: at(4, 1) }
  raked = sketch([">>v<#", "^v<^<", "^>@<<", "^#>>^"])
  expect_picture(tab, Beach(raked, [scallop, auger], Tide { stride: 3, waves: 4, reach: 4 }))
  expect pinned_spots(tab, raked, :scallop).is_empty()
}

fn waves(tab: BrowserTab) -> Text { "{tab.value("A wave every")}/{tab.value("Carrying")}" }

test "Undo, Redo and Restart take steps and the waves' settings alike, even after a reload" {
  tab = make_from("9")
  play(tab, "left")
  tab.type("A wave every", "5 steps")
  tab.type("Carrying", "1 spot")
  tab.click("Undo")
  expect waves(tab) == "5/4" and has_raker_at(tab, 4, 3)
  tab.click("Redo")
  tab.click("Restart")
  expect waves(tab) == "3/4" and has_raker_at(tab, 5, 3)
  play(tab, "z")
  tab.reload()
  expect waves(tab) == "5/1" and has_raker_at(tab, 4, 3) and tab.is_disabled("Redo")
  play(tab, "r")
  expect waves(tab) == "3/4" and has_raker_at(tab, 5, 3)
}

// test/lists.py tries the other ways to open and close a list.
test "the keys walk again after a wave is chosen with the mouse" {
  tab = make_from("9")
  tab.click("A wave every")
  tab.type("A wave every", "4 steps")
  play(tab, "left a")
  expect waves(tab) == "4/4" and has_raker_at(tab, 3, 3)
  play(tab, "z z z")
  expect waves(tab) == "3/4" and has_raker_at(tab, 5, 3)
}

test "Beaches offers to go on with a draft, and asks before starting another" {
  set_time_limit(120s)
  tab = make_from("9")
  tab.set_storage_full(each(false, true))
  play(tab, "left")
  choose(tab, "1. First Footprints")
  choose(tab, "Make a beach")
  press_button(tab, "Keep it")
  press_button(tab, "Go on making")
  expect has_raker_at(tab, 4, 3) and title(tab) == "Lay out a beach"
  choose(tab, "Make a beach")
  wait(600ms)
  tab.double_click("Start another")
  expect has_raker_at(tab, 1, 3) and tab.count(css("dialog")) == 0
  expect status(tab).starts_with("Walk to rake the sand") and tab.is_disabled("Undo")
}

test "a damaged draft is dropped whole, and its address opens the beach instead" {
  set_time_limit(120s)
  tab = make_from("9")
  play(tab, "left")
  saved = tab.stored(:local, draft_key) else panic("nothing was saved")
  for damaged in [saved[..saved.size - 1], saved.replace(`"reach":4`, `"reach":7`), "[]"] {
    tab.store(:local, draft_key, damaged)
    tab.visit("/?beach=9&making")
    expect title(tab) == "9. Cup and Saucer" and tab.address() == "/?beach=9"
    expect tab.stored(:local, draft_key) is none and not offers(tab, "Go on making")
  }
}

test "a dish needs a wave to have just come, and can't go where its shell started" {
  tab = make_from("1")
  press_button(tab, "Record")
  play(tab, "right up")
  press_button(tab, "Set the scallop's bowl")
  expect status(tab) == "A dish can be set only just after a wave. Walk on to the next one."
  play(tab, "right")
  expect status(tab) == "Set a bowl or a saucer under a shell now, or walk on to the next wave."
  press_button(tab, "Set the scallop's bowl")
  expect description(tab) == "The raker is at column 3, row 2. The scallop is in its bowl."
  expect gauge(tab) == "Recorded 3 steps"
  press_button(tab, "Undo")
  expect description(tab) == "The raker is at column 3, row 2. The scallop is at column 3, row 2."
  play(tab, "right down left")
  expect description(tab).ends_with("The scallop is at column 3, row 3.")
  press_button(tab, "Set the scallop's saucer")
  expect status(tab) == "The scallop is where it started, so its dish can't go there."
  expect tally(tab) == "0 beaches solved, 0 pearls."
}

test "a recording survives a reload, leaving and Lay out, but isn't shown on another layout" {
  set_time_limit(120s)
  tab = open_beach("/?beach=9")
  play(tab, "left")
  choose(tab, "Make a beach")
  expect has_raker_at(tab, 5, 3)
  record_half(tab)
  stood = description(tab)
  expect has_raker_at(tab, 3, 2) and stood.ends_with("The mussel is in its bowl.")
  tab.reload()
  expect description(tab) == stood and title(tab) == "Record a walk"
  expect tab.attribute(css("#board"), "aria-busy") != "true"
  choose(tab, "9. Cup and Saucer")
  expect has_raker_at(tab, 4, 3) and title(tab) == "9. Cup and Saucer"
  choose(tab, "Go on making")
  press_button(tab, "Lay out")
  expect status(tab)
    == "Record goes back to your recording. Only a step recorded on another layout replaces it."
  press_button(tab, "Record")
  expect description(tab) == stood
  press_button(tab, "Lay out")
  tab.type("Carrying", "3 spots")
  expect status(tab)
    == "Your recording is kept for the layout that it was made on. Recording a step here replaces it."
  press_button(tab, "Record")
  expect description(tab) == "The raker is at column 5, row 3. {ninth_shells}"
  expect gauge(tab) == "Wave in 3 steps · carries 3 spots" and tab.is_disabled("Redo")
}

test "Record shows the forecast and the dishes, and the sea draws back from its last wave" {
  set_time_limit(120s)
  tab = make_from("9")
  press_button(tab, "Record")
  labyrinth = sketch([">>v<#", "^v<^<", "^>vv@", "^#>>^"])
  settle(tab)
  expect pinned_spots(tab, labyrinth, :scallop) == [at(5, 4)]
  play(tab, "up left left")
  press_button(tab, "Set the mussel's bowl")
  settle(tab)
  scallop = Shell { kind: :scallop, spot: at(5, 4) }
  mussel = Shell { kind: :mussel, spot: at(4, 2), dish: Dish { spot: at(4, 2) } }
  raked = sketch([">>v<#", "^v@<<", "^>vv^", "^#>>^"])
  expect_picture(tab, Beach(raked, [scallop, mussel], Tide { stride: 3, waves: 4, reach: 4 }))
  play(tab, "up down up down up down up down up")
  expect status(tab).starts_with("That was the last wave.") and gauge(tab) == "Recorded 12 steps"
  expect colors_at(tab, 5, [Point(1.0, 2.0)])[0].a == 0
}

test "a move can be made while the picture is still rewinding, in either stage" {
  tab = make_from("9")
  play(tab, "left down left")
  for key in ["r", "up", "z"] { tab.press(key) }
  record_half(tab)
  play(tab, "z up left left")
  for key in ["z", "z", "z"] { tab.press(key) }
  tab.click("Set the mussel's saucer")
  tab.click("Lay out")
  settle(tab)
  press_button(tab, "Record")
  expect has_raker_at(tab, 3, 2) and description(tab).ends_with("The mussel is in its saucer.")
}

test "random use never breaks a draft, in either stage" {
  set_time_limit(120s)
  tab = make_from("9")
  if each(false, true) { record_half(tab) }
  tab.run_random_steps(40)
}
