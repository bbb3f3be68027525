import json
import test_tabs { css, wait }
import ./rules/goal { Goal }
import ./rules/samples { catching, feeble, grandma }
import ./rules/saves { Saved }
import ./steps { begin_in, open_park, set_push, take_ride, tally }

with test_tabs

test "two tabs that ride at the same time keep both rides" {
  set_time_limit(120s)
  (one, other) = (open_park(), open_park())
  set_push(other, feeble)
  one.click("Let go")
  other.click("Let go")
  one.click("Skip to the end")
  other.click("Skip to the end")
  expect tally(one) == "1 caught, 0 cushioned, 1 toppled" and tally(other) == tally(one)
}

test "a new afternoon in one tab begins in the other, which doesn't bring the old rides into it" {
  set_time_limit(120s)
  (one, other) = (open_park(), open_park())
  take_ride(other, feeble)
  begin_in(one, "The Green")
  expect tally(other) == "0 caught, 0 cushioned, 0 toppled"
  take_ride(other, catching(grandma))
  expect tally(one) == "1 caught, 0 cushioned, 0 toppled" and tally(other) == tally(one)
}

test "a tab stops showing a ride once another has changed afternoons" {
  set_time_limit(120s)
  (one, other) = (open_park(), open_park())
  take_ride(other, catching(grandma))
  set_push(other, catching(Goal { relative: :grandma, side: :right }))
  other.click("Let go")
  if each(false, true) { other.click("Skip to the end") }
  begin_in(one, "The Green")
  expect tally(other) == "0 caught, 0 cushioned, 0 toppled"
  expect other.texts(css(".report h2")) == ["You get one push."]
}

test "a report doesn't say where the goal is once another tab has moved it" {
  set_time_limit(120s)
  (one, other) = (open_park(), open_park())
  take_ride(one, catching(grandma))
  take_ride(other, catching(Goal { relative: :grandma, side: :right }))
  expect one.texts(css(".report h2, .report .muted"))
    == ["Caught", "The afternoon has gone on in another tab."]
}

test "a ride that starts before the tab has heard of a new afternoon doesn't show the old one" {
  tab = open_park()
  take_ride(tab, feeble)
  tab.click("Next ride")
  if each("emptied", "begun") == "emptied" {
    tab.store(:local, "afternoon", json.encode(Saved(Afternoon(:green))), is_heard: false)
  } else {
    tab.store(:local, "afternoon.present", "afternoon/valley/1", is_heard: false)
  }

  tab.click("Let go")
  expect tally(tab) == "0 caught, 0 cushioned, 0 toppled" and tab.value("Speed") == "6"
}

test "a ride waits while its tab is hidden" {
  tab = open_park()
  tab.click("Let go")
  tab.hide()
  wait(1m)
  tab.show()
  wait(1s)
  expect tab.is_visible("Skip to the end")
}
