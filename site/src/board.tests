import test_tabs
import ./playing { gauge, open_beach, title }

with test_tabs

test "a double click on a beach in the chart takes no step on it" {
  tab = open_beach("/")
  tab.click("Beaches")
  tab.double_click("9. Cup and Saucer")
  expect title(tab) == "9. Cup and Saucer"
  expect gauge(tab) == "Wave in 3 steps · carries 4 spots"
}
