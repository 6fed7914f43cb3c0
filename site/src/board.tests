import test_tabs { BrowserTab, css, wait }
import ./places { Place }
import ./playing { gauge, open_beach, status, title }

with test_tabs

test "a double click on a beach in the chart takes no step on it" {
  tab = open_beach("/")
  tab.click("Beaches")
  tab.double_click("9. Cup and Saucer")
  expect title(tab) == "9. Cup and Saucer"
  expect gauge(tab) == "Wave in 3 steps · carries 4 spots"
}

// A finger never comes down in quite the same place twice.
fn double_tap(tab: BrowserTab, target: Str) {
  box = tab.bounding_box(target)
  for slip in [0.0, 8.0] {
    tab.finger_down(css("html"), box.x + box.width / 2.0 + slip, box.y + box.height / 2.0 + slip)
    tab.finger_up()
    wait(250ms)
  }
}

test "no double click or tap on what closes a dialog reaches the sand" {
  set_time_limit(120s)
  is_finger = each(false, true)
  tab = open_beach("/?beach=18")
  last = Place.cove(17)
  var exits: List<(Text, Text, Place)> = [
    ("How to play", "Close", last),
    ("Beaches", "Close", last),
  ]
  for index in 0..18 {
    exits.push(("Beaches", Place.cove(index).title(), :cove(index)))
  }

  for (opener, exit, place) in exits {
    tab.click(opener)
    if is_finger { double_tap(tab, exit) } else { tab.double_click(exit) }
    expect title(tab) == place.title() and status(tab) == place.advice()
    expect tab.is_disabled("Undo")
  }
}
