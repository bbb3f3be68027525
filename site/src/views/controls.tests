import test_tabs { css, wait }
import ../rules/push { Push }
import ../steps { open_park, readings, set_push, tally }

with test_tabs

test "the sliders say what's been chosen" {
  tab = open_park()
  expect (tab.value("Heading"), tab.value("Speed"), tab.value("Lean")) == ("0", "13", "-3")
  set_push(tab, Push { heading: -7.5, speed: 16.5, lean: 0.3 })
  expect readings(tab) == ["7.5° left", "16.5 km/h", "0.3° right"]
}

test "a double click starts one ride, and doesn't skip it" {
  tab = open_park()
  tab.double_click("Let go")
  tab.click("Skip to the end")
  tab.click("Next ride")
  expect tally(tab) == "1 caught, 0 cushioned, 0 toppled"
}

test "after a ride, the same key corrects the same slider" {
  set_time_limit(120s)
  tab = open_park()
  tab.press_in("Lean", "right")
  tab.press("space")
  wait(1s)
  tab.press("right")
  expect readings(tab) == ["straight", "13.0 km/h", "2.9° left"]
  if each("watched", "skipped") == "watched" { wait(6s) } else { tab.press("space") }
  expect tab.texts(css(".report h2")) == ["Caught"]
  tab.press("right")
  expect readings(tab) == ["straight", "13.0 km/h", "2.8° left"]
}

test "each slider has the focus again after each of its rides, and no key moves it during one" {
  set_time_limit(120s)
  tab = open_park()
  for slider in ["Lean", "Heading", "Speed"] {
    tab.focus(slider)
    for keys in [["left", "home", "pageup"], ["up", "end", "d"]] {
      tab.press("space")
      for key in keys { tab.press(key) }
      tab.press("space")
      expect tab.is_focused(slider)
      expect readings(tab) == ["straight", "13.0 km/h", "3.0° left"]
      tab.press("space")
    }
  }
}

test "no key that's held through the end of a ride moves the slider, or hides the report" {
  set_time_limit(120s)
  tab = open_park()
  for key in ["right", "down", "home", "end", "pageup", "pagedown"] {
    tab.press_in("Lean", "space")
    tab.key_down(key)
    tab.press("space")
    tab.key_repeat(key)
    tab.key_up(key)
    expect tab.is_visible("Next ride") and tab.value("Lean") == "-3"
    tab.press("space")
  }
}

type Detour = tab_key | button | park | open_dialog | closed_dialog

test "a slider doesn't take the focus back once the player has moved it, or opened a dialog" {
  set_time_limit(120s)
  tab = open_park()
  tab.press_in("Speed", "space")
  wait(500ms)
  detour = each(Detour.all)
  match detour {
    :tab_key => tab.press("tab")
    :button => tab.click("From above")
    :park => tab.click(css("canvas"))
    :open_dialog | :closed_dialog => tab.click("Diary")
  }

  if detour == :closed_dialog { tab.press("escape") }
  wait(6s)
  expect tab.count(css(".report h2")) == 1
  expect match detour {
    :tab_key => tab.is_focused("Next ride")
    :button => tab.is_focused("From above")
    :park => not tab.is_focused("Speed")
    :open_dialog => tab.is_focused("Back to the park")
    :closed_dialog => tab.is_focused("Diary")
  }
}

test "a slider that was left before the ride doesn't take the focus after it" {
  tab = open_park()
  tab.press_in("Lean", "tab")
  for _ in 0..2 { tab.press("space") }
  expect tab.is_focused("Next ride")
}
