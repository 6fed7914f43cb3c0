import test_tabs { BrowserTab, css }
import ./grid { direction_between }
import ./helpers/playing {
  choose, description, gauge, has_raker_at, open_beach, play, status, tally, title, winning_keys,
}

with test_tabs

const ninth_key = "sand-labyrinth.walk/9"
const with_pearl = "Every shell is home! You took no hints, so the pearl is yours."

// Beach 9 after left, down, left and up, with no replay.
fn expect_four_steps(tab: BrowserTab) {
  expect tab.attribute(css("#board"), "aria-busy") != "true"
  expect description(tab)
    == "The raker is at column 3, row 3. "
      + "The scallop is at column 3, row 4, and its bowl at column 4, row 2. "
      + "The mussel is in its saucer."
  expect gauge(tab) == "Last wave in 2 steps · carries 4 spots"
}

test "a walk and its undone step come back after a reload, Back, or the chart" {
  tab = open_beach("/?beach=9")
  play(tab, "left down left up up z")
  tab.reload()
  expect_four_steps(tab)
  choose(tab, "1. First Footprints")
  tab.back()
  expect_four_steps(tab)
  tab.visit("/?beach=1")
  choose(tab, "9. Cup and Saucer")
  expect_four_steps(tab)
  expect tally(tab) == "0 beaches solved, 0 pearls."
  play(tab, "y right")
  expect gauge(tab) == "Solved in 6 steps" and tally(tab) == "1 beach solved, 1 pearl."
}

test "a hint costs the pearl after a reload, until the beach is left standing won" {
  tab = open_beach("/?beach=1")
  play(tab, "h")
  tab.reload()
  play(tab, "right up right r")
  tab.reload()
  play(tab, "right up right")
  expect status(tab) == "Every shell is home!" and tally(tab) == "1 beach solved, 0 pearls."
  tab.reload()
  play(tab, "y")
  expect has_raker_at(tab, 1, 3) and tab.is_disabled("Undo")
  play(tab, "right up right")
  expect status(tab) == with_pearl and tally(tab) == "1 beach solved, 1 pearl."
}

test "choosing the beach that you've won with a hint starts it afresh, with the pearl on offer" {
  tab = open_beach("/?beach=1")
  play(tab, "h")
  tab.reload()
  play(tab, "right up right")
  expect status(tab) == "Every shell is home!" and tally(tab) == "1 beach solved, 0 pearls."
  choose(tab, "1. First Footprints solved")
  play(tab, "y")
  expect has_raker_at(tab, 1, 3) and tab.is_disabled("Undo")
  play(tab, "right up right")
  expect status(tab) == with_pearl and tally(tab) == "1 beach solved, 1 pearl."
}

test "choosing the beach that you're on keeps any other walk and its hint, saved or not" {
  tab = open_beach("/?beach=9")
  tab.set_storage_full(each(false, true))
  play(tab, "h left down left up up z")
  choose(tab, "9. Cup and Saucer")
  expect_four_steps(tab)
  play(tab, "y right")
  expect status(tab) == "Every shell is home!"
}

test "a Restart can't be taken back once the beach is left, but its steps can be redone" {
  tab = open_beach("/?beach=9")
  play(tab, "left down left up r")
  match each("reload", "choose", "back") {
    "reload" => tab.reload()
    "choose" => choose(tab, "9. Cup and Saucer")
    else => {
      choose(tab, "1. First Footprints")
      tab.back()
    }
  }

  expect has_raker_at(tab, 5, 3) and tab.is_disabled("Undo")
  play(tab, "y y y y")
  expect_four_steps(tab)
}

test "a walk that's damaged or breaks the rules is dropped whole, and nothing else is" {
  set_time_limit(120s)
  tab = open_beach("/?beach=1")
  play(tab, "right up right")
  tab.visit("/?beach=18")
  play(tab, "right")
  tab.visit("/?beach=9")
  play(tab, "left")
  saved = tab.stored(:local, ninth_key) else panic("nothing was saved")
  expect saved == `{"spots":[19],"steps":1,"is_hinted":false}`
  for damaged in [
    saved.replace("[19]", "[19,17]").replace(":1,", ":2,"),
    saved.replace("[19]", "[19,64]"),
    saved.replace(":1,", ":2,"),
    saved.replace(`,"is_hinted":false`, ""),
    saved.replace("}", ""),
    saved.replace("[19]", "[19,17]").replace("false", "true"),
  ] {
    tab.store(:local, ninth_key, damaged)
    tab.reload()
    tab.press("y")
    expect has_raker_at(tab, 5, 3) and tab.stored(:local, ninth_key) is none
  }

  expect tally(tab) == "1 beach solved, 1 pearl."
  play(tab, winning_keys)
  expect status(tab) == with_pearl
  tab.visit("/?beach=18")
  expect has_raker_at(tab, 5, 5)
}

test "restoring a winning walk awards nothing, but a Redo that wins does" {
  tab = open_beach("/?beach=9")
  won = `{"spots":[19,27,26,18,10,11],"steps":6,"is_hinted":false}`
  tab.store(:local, ninth_key, won)
  tab.reload()
  expect has_raker_at(tab, 5, 3) and tally(tab) == "0 beaches solved, 0 pearls."
  tab.store(:local, ninth_key, won.replace(":6", ":5"))
  tab.reload()
  expect has_raker_at(tab, 3, 2) and tally(tab) == "0 beaches solved, 0 pearls."
  play(tab, "y")
  expect status(tab) == with_pearl and tally(tab) == "1 beach solved, 1 pearl."
}

test "two tabs on different beaches keep both walks" {
  (first, second) = (open_beach("/?beach=9"), open_beach("/?beach=1"))
  for (here, there) in [("left", "right"), ("down", "up")] {
    first.press(here)
    second.press(there)
  }

  first.visit("/?beach=1")
  second.visit("/?beach=9")
  expect has_raker_at(first, 2, 2) and has_raker_at(second, 4, 4)
}

test "on one beach the later change is kept, and neither tab moves by itself" {
  (first, second) = (open_beach("/?beach=9"), open_beach("/?beach=9"))
  play(first, "up")
  expect has_raker_at(second, 5, 3)
  play(second, "left down")

  // A refused step changes nothing, and nor does a Redo with nothing to redo.
  play(first, "up y")
  expect has_raker_at(first, 5, 2)
  first.reload()
  expect has_raker_at(first, 4, 4)
  play(first, "z")
  expect has_raker_at(second, 4, 4)
  second.reload()
  expect has_raker_at(second, 4, 3)
}

test "where the browser can't save, the game plays, and a walk lasts as long as the page" {
  tab = open_beach("/?beach=9")
  play(tab, "left")
  tab.set_storage_full(true)
  play(tab, "h down left up")
  choose(tab, "1. First Footprints")
  tab.back()
  expect_four_steps(tab)
  play(tab, "up right")
  expect status(tab) == "Every shell is home!"
  tab.forward()
  tab.back()
  expect title(tab) == "9. Cup and Saucer" and has_raker_at(tab, 5, 3)
}

test "another tab's later walk replaces one that couldn't be saved" {
  tab = open_beach("/?beach=9")
  tab.set_storage_full(true)
  play(tab, "up")
  tab.set_storage_full(false)
  play(open_beach("/?beach=9"), "left")
  choose(tab, "1. First Footprints")
  tab.back()
  expect has_raker_at(tab, 4, 3)
}

fn steps_on_arrival(tab: BrowserTab, seed: Size) -> Int {
  tab.visit("/?beach=small-{seed}")
  tab.count(css(".step.spent"))
}

fn take_first_step(tab: BrowserTab, seed: Size) {
  tab.visit("/?beach=small-{seed}")
  puzzle = Place.wild(:small, seed).puzzle()
  tab.press(direction_between(puzzle.start.labyrinth.raker, puzzle.walk[0]).name)
}

test "a named beach keeps its walk, and so do the 30 others that changed last" {
  set_time_limit(120s)
  tab = open_beach("/?beach=1")
  play(tab, "up up right")
  for seed in 1..=31 { take_first_step(tab, seed) }
  expect steps_on_arrival(tab, 32) == 0
  expect steps_on_arrival(tab, 1) == 0 and steps_on_arrival(tab, 2) == 1

  // An undo is a change, and a look isn't.
  tab.press("z")
  expect steps_on_arrival(tab, 3) == 1
  take_first_step(tab, 32)
  expect steps_on_arrival(tab, 3) == 0 and steps_on_arrival(tab, 4) == 1
  expect steps_on_arrival(tab, 2) == 0
  tab.press("y")
  expect tab.is_enabled("Undo")

  tab.visit("/?beach=1")
  expect gauge(tab) == "The tide is in" and status(tab) == "High tide. The scallop missed its dish."
  expect description(tab)
    .starts_with("The raker is at column 2, row 1. The scallop is at column 2, row 1,")
}
