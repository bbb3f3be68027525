import test_tabs { BrowserTab, css, wait }
import ../rules/push { Push }
import ../steps { open_park, readings, set_push, tally }

with test_tabs

test "the keys change the push" {
  tab = open_park()
  for key in ["left", "left", "right", "up", "up", "down", "d", "d", "a"] { tab.press(key) }
  expect readings(tab) == ["0.5° left", "13.5 km/h", "2.9° left"]
}

fn readings_after(tab: BrowserTab, keys: [Str]) -> List<Text> {
  tab.focus("Let go")
  for key in keys { tab.press(key) }
  readings(tab)
}

test "the keys stop at each end of the sliders, and come back by one step" {
  tab = open_park()
  set_push(tab, Push { heading: 40.0, speed: 20.0, lean: 6.0 })
  expect readings_after(tab, ["right", "up", "d"]) == ["40.0° right", "20.0 km/h", "6.0° right"]
  set_push(tab, Push { heading: -40.0, speed: 6.0, lean: -6.0 })
  expect readings_after(tab, ["left", "down", "a"]) == ["40.0° left", "6.0 km/h", "6.0° left"]
  expect readings_after(tab, ["right", "up", "d"]) == ["39.5° left", "6.5 km/h", "5.9° left"]
}

test "no key steers her once she's been let go, and a held Space doesn't skip the ride" {
  tab = open_park()
  tab.key_down("space")
  tab.key_repeat("space")
  tab.key_up("space")
  for key in ["right", "down", "d"] { tab.press(key) }
  expect readings(tab) == ["straight", "13.0 km/h", "3.0° left"]
  tab.click("Skip to the end")
  expect tally(tab) == "1 caught, 0 cushioned, 0 toppled"
}

test "a slider keeps its arrows, and Space still works from it" {
  tab = open_park()
  tab.press_in("Speed", "right")
  expect (tab.value("Heading"), tab.value("Speed")) == ("0", "13.5")
  tab.press("space")
  tab.press("space")
  expect tab.is_visible("Next ride")
}

test "a button keeps its Space" {
  tab = open_park()
  tab.press_in("How it works", "space")
  expect tab.has_text(css("dialog"), "From about 9\u{a0}km/h")
  tab.press("escape")
  tab.press_in("Let go", "space")
  expect tab.is_visible("Skip to the end")
}

test "an arrow that's held to try to steer her doesn't hide how the ride ended" {
  set_time_limit(120s)
  tab = open_park()
  tab.click("Let go")
  tab.key_down("left")
  wait(7s)
  tab.key_repeat("left")
  expect tab.texts(css(".report h2")) == ["Caught"] and tab.value("Heading") == "0"

  // A fresh press does go on to the next push, and then repeats.
  tab.key_up("left")
  tab.key_down("left")
  tab.key_repeat("left")
  expect tab.is_visible("Let go") and tab.value("Heading") == "-1"
}

test "no shortcut that's held through the end of a ride changes its report or its push" {
  set_time_limit(120s)
  focus = each("Let go", "Speed")
  tab = open_park()
  tab.type("Speed", "7")
  for held in commands.filter(command => command.id != :go_on) {
    tab.press_in(focus, "space")
    tab.key_down(held.keys)

    // Space ends the ride, and is held too.
    tab.key_down("space")
    for key in [held.keys, "space"] {
      tab.key_repeat(key)
      tab.key_up(key)
    }

    expect tab.texts(css(".report h2")) == ["Toppled"]
    expect readings(tab) == ["straight", "7.0 km/h", "3.0° left"]
    tab.press("space")
  }
}
