import random
import test_tabs { BrowserTab, css, wait }
import ./helpers/playing {
  choose, click_spot, description, gauge, has_raker_at, open_beach, point_at_spot, settle,
  spot_size, status, tap_spot, title,
}
import ./paint/plane { Point, center }
import ./places { Place }
import ./words

with test_tabs

test "a double click on a beach in the chart takes no step on it" {
  tab = open_beach("/")
  tab.click("Beaches")
  tab.double_click("9. Cup and Saucer")
  expect title(tab) == "9. Cup and Saucer"
  expect gauge(tab) == "Wave in 3 steps · carries 4 spots"
}

// A finger never comes down in quite the same place twice.
fn double_tap(tab: BrowserTab, target: Str) {
  box = tab.bounding_box(target)
  tab.tap(target)
  wait(250ms)
  tab.finger_down(css("html"), box.x + box.width / 2.0 + 8.0, box.y + box.height / 2.0 + 8.0)
  tab.finger_up()
}

test "no double click or tap on what closes a dialog reaches the sand" {
  set_time_limit(120s)
  is_finger = each(false, true)
  tab = open_beach("/?beach=18")
  last = Place.cove(17)
  var exits: List<(Text, Text, Place)> = [
    ("How to play", "Close", last),
    ("Beaches", "Close", last),
  ]
  for index in 0..18 {
    exits.push(("Beaches", Place.cove(index).title(), :cove(index)))
  }

  for (opener, exit, place) in exits {
    tab.click(opener)
    if is_finger { double_tap(tab, exit) } else { tab.double_click(exit) }
    expect title(tab) == place.title() and status(tab) == place.advice()
    expect tab.is_disabled("Undo")
  }
}

test "a double click beside a dialog closes it, and doesn't reach the sand" {
  tab = open_beach("/?beach=16")
  tab.resize(1280, 1000)
  board = tab.bounding_box(css("#board"))
  tab.click("How to play")
  dialog = tab.bounding_box(css("dialog"))
  tab.point_at(css("dialog"), board.x + 10.0 - dialog.x, board.y + 10.0 - dialog.y)
  tab.double_click(css("dialog"))
  expect tab.count(css("dialog")) == 0 and status(tab) == Place.cove(15).advice()
}

// The button for beach 9 lies over the spot above its raker.
test "after a dialog closes, a press still steps if it's later or elsewhere" {
  tab = open_beach("/")
  choose(tab, "9. Cup and Saucer")
  if each(false, true) { wait(600ms) } else { point_at_spot(tab, 4, 3) }
  tab.pointer_down()
  tab.pointer_up()
  expect gauge(tab) == "Wave in 2 steps · carries 4 spots"
}

test "a drag that wavers on the line between two spots takes one step" {
  tab = open_beach("/?beach=9")
  scale = spot_size(tab)
  point_at_spot(tab, 5, 3)
  tab.pointer_down()
  for pixels in [1.0, -1.0, 1.0, -1.0, 1.0, -1.0, 1.0] {
    tab.point_at(css("#board"), 4.0 * scale + pixels, 2.5 * scale)
  }

  point_at_spot(tab, 4, 3)
  settle(tab)
  expect gauge(tab) == "Wave in 2 steps · carries 4 spots"
}

test "a drag goes on after another finger brushes the sand" {
  tab = open_beach("/?beach=9")
  scale = spot_size(tab)
  tab.finger_down(css("#board"), 4.5 * scale, 2.5 * scale)
  tab.finger_down(css("#board"), 0.5 * scale, 0.5 * scale, finger: 2)
  tab.finger_up(finger: 2)
  tab.finger_move(css("#board"), 3.5 * scale, 2.5 * scale)
  expect gauge(tab) == "Wave in 2 steps · carries 4 spots"
}

test "a shaky drag along any walk takes just its steps, whatever else touches the screen" {
  set_time_limit(120s)
  var rng = random.new(each(0..3)), beach = copy Place.cove(8).puzzle().start
  tab = open_beach("/?beach=9")
  scale = spot_size(tab)
  rock = center(beach.labyrinth.ground.rocks[0]) * scale
  point_at_spot(tab, 5, 3)
  tab.pointer_down()
  while beach.outcome() == :playing {
    from = beach.labyrinth.raker
    to = rng.choice(beach.labyrinth.ground.sand_around(from)) else panic("the raker is walled in")
    for share in [0.25, 0.5, 0.5, 0.5, 0.5, 0.5, 0.75, 1.0] {
      shake = Point(rng.float() - 0.5, rng.float() - 0.5) * 0.2
      hand = (center(from).toward(center(to), share) + shake) * scale
      tab.point_at(css("#board"), hand.x, hand.y)
    }

    tab.finger_down(css("#board"), rock.x, rock.y)
    if rng.chance(0.5) { tab.finger_up() } else { tab.cancel_touch() }
    beach = beach.after(to) else panic("the step was refused")
    expect tab.count(css(".step.spent")) == beach.steps
    expect description(tab) == words.description(beach)
  }
}

test "a step that's undone with the button still down stays undone" {
  tab = open_beach("/?beach=9")
  scale = spot_size(tab)
  point_at_spot(tab, 4, 3)
  tab.pointer_down()
  tab.press("z")
  tab.point_at(css("#board"), 3.5 * scale + 1.0, 2.5 * scale)
  expect gauge(tab) == "Wave in 3 steps · carries 4 spots"
}

test "the mouse doesn't go on aiming at a spot of the last beach" {
  tab = open_beach("/?beach=17")
  choose(tab, "9. Cup and Saucer")

  // On beach 17 this is a ring too, but it's further left.
  point_at_spot(tab, 4, 2)
  tab.back()
  expect title(tab) == "17. Delta" and tab.count(css(".aiming")) == 0
}

test "however the sand shifts under a resting mouse, it aims only if it's on a ring" {
  set_time_limit(120s)
  tab = open_beach("/?beach=17")
  choose(tab, "9. Cup and Saucer")
  board = tab.bounding_box(css("#board"))

  // Each of these is a ring on one of the two beaches.
  (column, row) = each((2.5, 0.5), (3.5, 1.5), (3.5, 2.5))
  mouse = Point(board.x, board.y) + Point(column, row) * spot_size(tab)
  tab.point_at(css("html"), mouse.x, mouse.y)
  if each(false, true) { tab.back() } else { tab.resize(1200, 640) }
  aims_at_rest = tab.count(css(".aiming"))
  tab.point_at(css("html"), mouse.x + 1.0, mouse.y)
  expect aims_at_rest <= tab.count(css(".aiming"))
}

test "a click or a tap steps on a beach of any width" {
  (code, column, row) = each(("1", 2, 3), ("18", 5, 5))
  tab = open_beach("/?beach={code}")
  if each(false, true) { tap_spot(tab, column, row) } else { click_spot(tab, column, row) }
  expect has_raker_at(tab, column, row)
}
