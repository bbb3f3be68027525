import test_tabs { BrowserTab, css, wait }
import ../steps { open_park }

with test_tabs

fn readings(tab: BrowserTab) -> List<Text> { tab.texts(css(".slider b")) }

test "after a ride, the same key corrects the same slider" {
  set_time_limit(120s)
  tab = open_park()
  tab.press_in("Lean", "right")
  tab.press("space")
  wait(1s)
  tab.press("right")
  expect readings(tab) == ["straight", "13.0 km/h", "2.9° left"]
  if each("watched", "skipped") == "watched" { wait(6s) } else { tab.press("space") }
  expect tab.texts(css(".report h2")) == ["Caught"]
  tab.press("right")
  expect readings(tab) == ["straight", "13.0 km/h", "2.8° left"]
}
