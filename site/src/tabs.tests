// One draft in two tabs.
import test_tabs { BrowserTab }
import ./playing { choose, click_spot, description, has_raker_at, open_beach, play, status, title }
import ./workshop { make_from, press_button }

with test_tabs

const changed_elsewhere = "This draft was changed in another tab."

test "an old tab shows the newer draft in place of its move, and can then go on with it" {
  set_time_limit(120s)
  first = make_from("9")
  second = open_beach(first.address())
  for (label, row) in [("Rock", 3), ("Snail", 0)] {
    press_button(first, label)
    click_spot(first, 0, row)
  }

  press_button(first, "Record")
  play(first, "up left left")
  match each(0..3) {
    0 => press_button(second, "Record")
    1 => choose(second, "Go on making")
    else => play(second, "left")
  }

  expect status(second) == changed_elsewhere and title(second) == "Record a walk"
  expect has_raker_at(second, 3, 2)
  expect description(second)
    .ends_with("The mussel is at column 4, row 2. The snail is at column 3, row 2.")
  play(second, "up")
  first.reload()
  expect has_raker_at(first, 3, 1)
}
