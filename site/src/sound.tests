import test_tabs
import ./steps { open_park }

test "the sound stays off once it's been turned off" with test_tabs {
  tab = open_park()
  expect tab.attribute("Sound", "aria-pressed") == "true"
  tab.click("Sound")
  tab.reload()
  expect tab.attribute("Sound", "aria-pressed") == "false"
}
