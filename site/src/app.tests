import random
import test_tabs { css, wait }
import ./helpers/playing {
  choose, click_spot, description, gauge, has_raker_at, open_beach, play, point_at_spot, settle,
  spot_size, status, title, winning_keys,
}

with test_tabs

test "the gauge counts down to each wave, and the last one wins" {
  tab = open_beach("/?beach=9")
  expect gauge(tab) == "Wave in 3 steps · carries 4 spots"
  play(tab, "left down")
  expect gauge(tab) == "Wave in 1 step · carries 4 spots"
  play(tab, "left up")
  expect gauge(tab) == "Last wave in 2 steps · carries 4 spots"
  expect [".step", ".step.spent", ".wave", ".wave.spent"].map(it => tab.count(css(it)))
    == [6, 4, 2, 1]
  expect description(tab)
    == "The raker is at column 3, row 3. "
      + "The scallop is at column 3, row 4, and its bowl at column 4, row 2. "
      + "The mussel is in its saucer."
  play(tab, "w d")
  expect status(tab).starts_with("Every shell is home!") and gauge(tab) == "Solved in 6 steps"
}

test "high tide names the shells that missed, and can be undone" {
  tab = open_beach("/?beach=9")
  play(tab, "up down up down up down up")
  expect status(tab) == "High tide. The scallop and mussel missed their dishes."
  expect has_raker_at(tab, 5, 3)
  tab.click("Undo")
  expect gauge(tab) == "Last wave in 1 step · carries 4 spots"
  tab.click("Restart")
  expect tab.is_disabled("Restart") and tab.is_enabled("Undo")
  play(tab, "left down left up up up")
  expect status(tab) == "High tide. The scallop missed its dish."
}

test "high tide names all four shells, if they all missed" {
  tab = open_beach("/?beach=15")
  play(tab, "down up down up down up down up down up down up")
  expect status(tab) == "High tide. The scallop, mussel, snail and auger missed their dishes."
}

test "a step that's refused says why, and costs nothing" {
  tab = open_beach("/?beach=9")
  play(tab, "right")
  expect status(tab) == "That's the edge of the labyrinth."
  click_spot(tab, 4, 2)
  expect status(tab) == "Take one step at a time: up, down, left or right."
  play(tab, "up up")
  expect status(tab) == "There's a rock in the way."
  expect gauge(tab) == "Wave in 2 steps · carries 4 spots"
}

test "redo brings back undone steps, until a new one is taken" {
  tab = open_beach("/?beach=9")
  play(tab, "z left down z z z y y y")
  expect has_raker_at(tab, 4, 4)
  play(tab, "z z up y")
  expect has_raker_at(tab, 5, 2)
}

test "Undo takes back a Restart, even after a second one and a refused step" {
  tab = open_beach("/?beach=9")
  play(tab, "left down left up r r right")
  expect status(tab) == "That's the edge of the labyrinth."
  tab.click("Undo")
  expect has_raker_at(tab, 3, 3) and description(tab).ends_with("The mussel is in its saucer.")
  tab.click("Undo")
  expect has_raker_at(tab, 3, 4)
  tab.click("Restart")
  play(tab, "left")
  tab.click("Undo")
  expect has_raker_at(tab, 5, 3) and tab.is_disabled("Undo")
}

test "a Restart that's taken back keeps the undone steps, or the win" {
  tab = open_beach("/?beach=9")
  play(tab, "{winning_keys} z z r z")
  expect has_raker_at(tab, 3, 3)
  play(tab, "y y r z")
  expect gauge(tab) == "Solved in 6 steps"
}

test "there's no Restart to take back after a step, a Redo or a hint, or with no walk" {
  tab = open_beach("/?beach=9")
  play(tab, each("left down r up z", "left down r y z", "left down r h", "r", "left z r"))
  expect tab.is_disabled("Undo")
  play(tab, "z")
  expect has_raker_at(tab, 5, 3)
}

test "a click steps, and a drag leads the raker until it's let go" {
  tab = open_beach("/?beach=9")
  click_spot(tab, 4, 3)
  tab.pointer_down()
  point_at_spot(tab, 4, 4)
  point_at_spot(tab, 3, 4)
  tab.pointer_up()
  point_at_spot(tab, 3, 3)
  settle(tab)
  expect has_raker_at(tab, 3, 4)
  expect gauge(tab) == "Last wave in 3 steps · carries 4 spots"
}

test "the other keys do what the usual ones do" {
  tab = open_beach("/?beach=9")
  for (key, column, row) in [
    ("a", 4, 3), ("w", 4, 2), ("d", 5, 2), ("s", 5, 3), ("ctrl+z", 5, 2), ("ctrl+shift+z", 5, 3),
  ] {
    tab.press(key)
    expect has_raker_at(tab, column, row)
  }
}

test "a right click takes no step" {
  // The middle of beach 16 is just below the one that these keys lead to.
  tab = open_beach("/?beach=16")
  play(tab, "right right down")
  tab.right_click(css("#board"))
  expect has_raker_at(tab, 4, 2)
  tab.click(css("#board"))
  expect has_raker_at(tab, 4, 3)
}

test "an address that names no beach opens the first" {
  expect title(open_beach("/?beach=99")) == "1. First Footprints"
}

test "the ending waits for the wave to be shown" {
  tab = open_beach("/")
  for key in ["right", "up", "right"] { tab.press(key) }
  expect gauge(tab) == "Here comes the wave…" and status(tab).starts_with("Every groove drains")
  settle(tab)
  expect status(tab).starts_with("Every shell is home!")
}

test "a step can be taken while the picture is still rewinding" {
  tab = open_beach("/?beach=9")
  play(tab, winning_keys)
  play(tab, "r up")
  expect has_raker_at(tab, 5, 2)
  expect gauge(tab) == "Wave in 2 steps · carries 4 spots"
}

test "a hint names the next step, and first takes back any that spoiled the walk" {
  tab = open_beach("/?beach=9")
  play(tab, "left")
  tab.click("Hint")
  expect status(tab) == "There's a way home from here. Step down."
  play(tab, "down left up left up h")
  expect status(tab) == "Back 2 steps, where there's a sure way home. Now step up."
  expect gauge(tab) == "Last wave in 2 steps · carries 4 spots"
  play(tab, "up right h")
  expect status(tab).starts_with("Every shell is home!")
}

test "a hint is gone after a step, an undo, a restart or a change of beach" {
  tab = open_beach("/?beach=9")
  for key in ["down", "z", "r"] {
    play(tab, "r left h")
    expect status(tab) == "There's a way home from here. Step down."
    play(tab, key)
    expect status(tab).starts_with("Shells stop at your feet")
  }

  play(tab, "h")
  choose(tab, "2. Second Wave")
  expect status(tab).starts_with("A wave carries a shell")
}

test "a second hint still says how many steps the first took back" {
  tab = open_beach("/?beach=9")
  play(tab, "up left h h")
  expect status(tab) == "Back 2 steps, where there's a sure way home. Now step left."
  expect has_raker_at(tab, 5, 3)
  play(tab, "left h")
  expect status(tab) == "There's a way home from here. Step down."
}

test "a refused step ends a hint, and Redo still has the steps that the hint took back" {
  tab = open_beach("/?beach=9")
  play(tab, "up left h right")
  expect status(tab) == "That's the edge of the labyrinth."
  play(tab, "h")
  expect status(tab) == "There's a way home from here. Step left."
  play(tab, "y")
  expect has_raker_at(tab, 5, 2)
}

test "wherever a hint is taken, asking again in any way changes nothing" {
  set_time_limit(120s)
  var rng = random.new(each(0..3))
  tab = open_beach("/?beach=9")
  for _ in 0..5 {
    // Some of these spoil the walk, so that the hint takes steps back.
    keys = List.filled_by(5, _ => ["up", "down", "left", "right", "z"][rng.below(5)])
    play(tab, "r {keys.join(" ")} h")
    hinted = (tab.screen(), tab.stored(:local, "sand-labyrinth.walk/9"))
    expect status(tab).contains("way home")
    for _ in 0..3 {
      if rng.chance(0.5) { tab.press("h") } else { tab.click("Hint") }
      settle(tab)
      expect (tab.screen(), tab.stored(:local, "sand-labyrinth.walk/9")) == hinted
    }
  }
}

test "asking for a hint after a win doesn't cost the pearl" {
  tab = open_beach("/")
  play(tab, "right up right h")
  expect status(tab) == "Every shell is home! You took no hints, so the pearl is yours."
}

test "the help opens and closes without disturbing the game" {
  tab = open_beach("/?beach=9")
  play(tab, "left")
  tab.click("How to play")
  expect tab.is_visible("Get every shell into its matching dish before high tide.")
  tab.press("escape")
  expect tab.count(css("dialog")) == 0 and gauge(tab) == "Wave in 2 steps · carries 4 spots"
}

test "the largest beach fits a phone, whichever way it's held" {
  (width, height) = each((360, 700), (780, 360))
  tab = open_beach("/?beach=18")
  tab.resize(width, height)
  board = tab.bounding_box(css("#board"))
  hint = tab.bounding_box("Hint")
  expect not tab.overflows_horizontally(css("html"))
  expect board.width / 7.0 >= 40.0 and hint.y + hint.height <= F64(height)
}

test "a finger's drag that's interrupted keeps the steps that it took" {
  tab = open_beach("/?beach=9")
  scale = spot_size(tab)
  tab.finger_down(css("#board"), 4.5 * scale, 2.5 * scale)
  tab.finger_move(css("#board"), 2.5 * scale, 2.5 * scale)
  tab.cancel_touch()
  point_at_spot(tab, 2, 3)
  expect has_raker_at(tab, 3, 3)
}

test "random use never breaks the page" {
  set_time_limit(120s)
  open_beach(each("/", "/?beach=11")).run_random_steps(40)
}

test "someone who prefers less motion gets the ending at once" {
  tab = open_beach("/")
  tab.set_reduced_motion(true)
  tab.set_frame_rate(5)
  wait(1s)
  for key in ["right", "up", "right"] {
    tab.press(key)
    wait(600ms)
  }

  expect status(tab) == "Every shell is home! You took no hints, so the pearl is yours."
}

test "the last wave of the longest tide shows on a narrow phone" {
  tab = open_beach("/?beach=18")
  tab.resize(320, 568)
  wave = tab.bounding_box(css(".wave:last-child"))
  expect wave.x + wave.width <= 320.0
}

test "every kind of beach fits the narrowest screen of each layout" {
  set_time_limit(120s)
  (width, height) = each((320, 568), (568, 320), (736, 520))
  tab = open_beach("/")
  tab.resize(width, height)
  named = List.filled_by(18, index => "{index + 1}")
  for code in named + ["2027-03-01", "small-1", "medium-1", "large-1"] {
    tab.visit("/?beach={code}")
    expect not tab.overflows_horizontally(css("html, #sea, .marks"))
  }
}

test "the labyrinth stays put on a tablet when a wave comes" {
  tab = open_beach("/?beach=2")
  tab.resize(768, 1024)
  board = tab.bounding_box(css("#board"))
  for key in ["down", "up", "down"] { tab.press(key) }
  expect gauge(tab) == "Here comes the wave…" and tab.bounding_box(css("#board")) == board
}

test "no words on the page move the labyrinth while there are steps to take" {
  set_time_limit(120s)
  (width, height) = each((320, 700), (360, 700), (568, 320), (667, 375), (740, 600), (820, 700))
  tab = open_beach("/")
  tab.resize(width, height)

  // These bring advice, refusals, both kinds of hint, a wave and each countdown.
  for (code, keys) in [("1", "left h"), ("2", "up down up down up down h"), ("9", "up up h")] {
    tab.visit("/?beach={code}")
    board = tab.bounding_box(css("#board"))
    for key in keys.words() {
      tab.press(key)
      expect tab.bounding_box(css("#board")) == board
    }
  }
}
