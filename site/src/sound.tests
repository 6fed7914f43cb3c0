import test_tabs
import ./helpers/playing { open_beach }

test "sound stays off once it's turned off" with test_tabs {
  tab = open_beach("/")
  expect tab.attribute("Sound", "aria-pressed") == "true"
  tab.click("Sound")
  tab.reload()
  expect tab.attribute("Sound", "aria-pressed") == "false"
}
