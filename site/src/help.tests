import test_tabs { BrowserTab, css }
import ./helpers/playing { choose, open_beach, press_button }

with test_tabs

fn listed_keys(tab: BrowserTab) -> Text {
  press_button(tab, "How to play")
  labels = tab.texts(css("dialog dt"))
  press_button(tab, "Close")
  labels.join(", ")
}

test "How to play lists the keys for the stage, and for whatever is picked" {
  set_time_limit(120s)
  always = "Step up, Step down, Step left, Step right, Undo, Redo, Restart"
  tab = open_beach("/?beach=9")
  expect listed_keys(tab) == "{always}, Hint"
  choose(tab, "Make a beach")
  expect listed_keys(tab) == always
  press_button(tab, "Snail")
  expect listed_keys(tab) == "{always}, Take the shell off, Leave the shell as it was"
  press_button(tab, "Rock")
  expect listed_keys(tab) == "{always}, Lift the rock on this spot, Leave the rocks as they were"
}
