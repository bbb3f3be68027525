import json
import test_tabs { BrowserTab, css, role, wait }
import ./rules/afternoon { Saved }
import ./rules/goal { Goal }
import ./rules/samples { catching, feeble, grandma, saved_afternoon }
import ./steps { begin_in, open_park, set_push, standing, take_ride, tally, watch_again }

with test_tabs

test "a ride that's cut short by a reload is still recorded, once" {
  tab = open_park()
  take_ride(tab, catching(grandma))
  set_push(tab, feeble)
  tab.click("Let go")
  tab.reload()
  expect tab.value("Speed") == "6"
  expect tally(tab) == "1 caught, 0 cushioned, 1 toppled"
  expect standing(tab) == "Grandma, 15 m away | Goal 1 of 6 | 0 of 2 safe rides in a row"
}

test "two tabs that ride at the same time keep both rides" {
  set_time_limit(120s)
  (one, other) = (open_park(), open_park())
  set_push(other, feeble)
  one.click("Let go")
  other.click("Let go")
  one.click("Skip to the end")
  other.click("Skip to the end")
  expect tally(one) == "1 caught, 0 cushioned, 1 toppled" and tally(other) == tally(one)
}

test "a new afternoon in one tab begins in the other, which doesn't bring the old rides into it" {
  set_time_limit(120s)
  (one, other) = (open_park(), open_park())
  take_ride(other, feeble)
  begin_in(one, "The Green")
  expect tally(other) == "0 caught, 0 cushioned, 0 toppled"
  take_ride(other, catching(grandma))
  expect tally(one) == "1 caught, 0 cushioned, 0 toppled" and tally(other) == tally(one)
}

test "a tab stops showing a ride once another has changed afternoons" {
  set_time_limit(120s)
  (one, other) = (open_park(), open_park())
  take_ride(other, catching(grandma))
  set_push(other, catching(Goal { relative: :grandma, side: :right }))
  other.click("Let go")
  if each(false, true) { other.click("Skip to the end") }
  begin_in(one, "The Green")
  expect tally(other) == "0 caught, 0 cushioned, 0 toppled"
  expect other.texts(css(".report h2")) == ["You get one push."]
}

test "a report doesn't say where the goal is once another tab has moved it" {
  set_time_limit(120s)
  (one, other) = (open_park(), open_park())
  take_ride(one, catching(grandma))
  take_ride(other, catching(Goal { relative: :grandma, side: :right }))
  expect one.texts(css(".report h2, .report .muted"))
    == ["Caught", "The afternoon has gone on in another tab."]
}

test "a ride that starts before the tab has heard of a new afternoon doesn't show the old one" {
  tab = open_park()
  take_ride(tab, feeble)
  tab.click("Next ride")
  if each("emptied", "begun") == "emptied" {
    tab.store(:local, "afternoon", json.encode(Afternoon(:green).saved()), is_heard: false)
  } else {
    tab.store(:local, "afternoon.present", "afternoon/valley/1", is_heard: false)
  }

  tab.click("Let go")
  expect tally(tab) == "0 caught, 0 cushioned, 0 toppled" and tab.value("Speed") == "6"
}

test "a saved afternoon that skips to a far goal is put back" {
  tab = open_park()
  take_ride(tab, feeble)
  honest = tab.stored(:local, "afternoon") else panic("the ride was saved")
  tab.store(:local, "afternoon", honest.replace("grandma", "uncle"))
  tab.reload()
  expect tally(tab) == "0 caught, 0 cushioned, 1 toppled"
  expect standing(tab) == "Grandma, 15 m away | Goal 1 of 6 | 0 of 2 safe rides in a row"
}

test "a fall that's been saved as a catch is still a fall, in the counts, the diary and its replay" {
  tab = open_park()
  take_ride(tab, feeble)
  honest = tab.stored(:local, "afternoon") else panic("the ride was saved")
  expect honest.contains("toppled")

  // The page hears this as another tab's save, and then reads it again as it opens.
  tab.store(:local, "afternoon", honest.replace("toppled", "caught"))
  expect tally(tab) == "0 caught, 0 cushioned, 1 toppled"
  tab.reload()
  expect tally(tab) == "0 caught, 0 cushioned, 1 toppled"
  expect standing(tab) == "Grandma, 15 m away | Goal 1 of 6 | 0 of 2 safe rides in a row"

  tab.click("Diary")
  expect tab.texts(css("tbody .outcome")) == ["Toppled"]
  tab.click("Back to the park")
  watch_again(tab, 1)
  expect tab.texts(css(".report h2")) == ["Toppled"]
}

test "a save that can't be read is set aside, and the next visit starts afresh" {
  tab = open_park()
  take_ride(tab, feeble)
  tab.store(:local, "afternoon", "scribble")
  expect tally(tab) == "0 caught, 0 cushioned, 1 toppled"
  tab.reload()
  expect tally(tab) == "0 caught, 0 cushioned, 0 toppled"
  take_ride(tab, catching(grandma))
  expect tally(tab) == "1 caught, 0 cushioned, 0 toppled"
  expect tab.stored(:local, "afternoon.unread") == "scribble"
}

test "the afternoon goes on when nothing more can be saved" {
  tab = open_park()
  tab.set_storage_full(true)
  take_ride(tab, catching(grandma))
  take_ride(tab, catching(Goal { relative: :grandma, side: :right }))
  expect standing(tab) == "Grandpa, 25 m away | Goal 2 of 6 | 0 of 2 safe rides in a row"
}

test "a ride waits while its tab is hidden" {
  tab = open_park()
  tab.click("Let go")
  tab.hide()
  wait(1m)
  tab.show()
  wait(1s)
  expect tab.is_visible("Skip to the end")
}

test "an afternoon of five hundred rides opens, and takes another" {
  set_time_limit(120s)
  var long = Afternoon(:green)
  for i in 0..500 {
    _ = long.let_go(Push { heading: F64(i % 40), speed: 20.0, lean: F64(i % 7) / 2.0 })
  }

  tab = open_park()
  tab.store(:local, "afternoon", json.encode(long.saved()))
  tab.reload()
  take_ride(tab, catching(long.goal()))
  expect tally(tab) == "1 caught, 0 cushioned, 500 toppled"
}

test "each ride that can't be saved is followed by a notice, until there's room" {
  set_time_limit(120s)
  tab = open_park()
  tab.set_storage_full(true)
  take_ride(tab, feeble)
  expect says_unsaved(tab)
  take_ride(tab, Push { heading: 10.0, speed: 7.0 })
  expect says_unsaved(tab)
  tab.set_storage_full(false)
  take_ride(tab, Push { heading: 11.0, speed: 7.0 })
  expect not says_unsaved(tab)
  tab.reload()
  expect tally(tab) == "0 caught, 0 cushioned, 3 toppled"
}

test "a tab that has parted from another says that its next ride isn't saved either" {
  set_time_limit(120s)
  (one, other) = (open_park(), open_park())
  one.set_storage_full(true)
  take_ride(one, opening_push)
  one.set_storage_full(false)
  take_ride(other, feeble)
  take_ride(one, Push { heading: 10.0, speed: 7.0 })
  expect says_unsaved(one) and not says_unsaved(other)
}

fn says_unsaved(tab: BrowserTab) -> Bool { tab.has_text(css("body"), "couldn't be saved") }

type Mishap = nothing | full | room | other_tab_saves | scribble | new_afternoon | reload

fn suffer(tab: BrowserTab, mishap: Mishap) {
  match mishap {
    :nothing => {}
    :full | :room => tab.set_storage_full(mishap == :full)
    :other_tab_saves | :scribble => {
      tab.set_storage_full(false)
      tab.store(:local, "afternoon", if mishap == :scribble { "scribble" } else { saved_afternoon })
    }
    :new_afternoon => begin_in(tab, "The Hillside")
    :reload => tab.reload()
  }
}

test "whatever follows a failed save, there's a notice after just the rides that aren't stored" {
  set_time_limit(180s)
  tab = open_park()
  tab.resize(360, 640)
  for i, mishap in [Mishap.nothing, :full, each(Mishap.all), :room] {
    suffer(tab, mishap)
    tab.type("Heading", "{30 + i}")
    for _ in 0..2 { tab.press("space") }
    present = tab.stored(:local, "afternoon.present") else ""
    stored = json.try_decode<Saved>(tab.stored(:local, present) else "")
    is_stored = stored?.rides.last()?.push.heading == some(F64(30 + i))
    expect says_unsaved(tab) == not is_stored
  }
}

const starts_afresh = "The earlier afternoon couldn't be read, so this is a new one."

test "a save with an unknown name is said to be unreadable, until the next ride starts" {
  set_time_limit(120s)
  tab = open_park()
  take_ride(tab, opening_push)
  spoiled =
    (tab.stored(:local, "afternoon") else panic("the ride was saved")).replace("grandma", "granny")
  tab.store(:local, "afternoon", spoiled)
  tab.reload()
  expect tally(tab) == "0 caught, 0 cushioned, 0 toppled" and tab.is_visible(starts_afresh)
  for key in ["left", "right"] { tab.press(key) }
  expect tab.is_visible(starts_afresh)
  tab.click("Let go")
  expect not tab.is_visible(starts_afresh)
  tab.reload()
  expect tally(tab) == "1 caught, 0 cushioned, 0 toppled" and not tab.is_visible(starts_afresh)
  expect tab.stored(:local, "afternoon.unread") == spoiled
}

test "the page says that it has started afresh just when it has dropped a save" {
  set_time_limit(120s)
  tab = open_park()
  for damaged in [
    "",
    "null",
    "\{}",
    saved_afternoon.first_bytes(500),
    saved_afternoon.replace("toppled", "tumbled"),
    saved_afternoon.replace(`"speed":`, `"speed":9`),
    saved_afternoon.replace("push", "shove"),
  ] {
    tab.store(:local, "afternoon", damaged)
    tab.reload()
    expect tab.texts(role(:alert)) == [starts_afresh]
  }

  for intact in [none, some(json.encode(Afternoon(:green).saved())), some("{saved_afternoon}")] {
    tab.store(:local, "afternoon", intact)
    tab.reload()
    expect tab.texts(role(:alert)).is_empty()
  }

  // A tab that's already open keeps its afternoon, so it has nothing to say.
  tab.store(:local, "afternoon", "scribble")
  expect tally(tab) == "11 caught, 1 cushioned, 6 toppled" and tab.texts(role(:alert)).is_empty()
}

test "a ride ends the notice of an unreadable save even if it can't be saved, and keeps the old text" {
  set_time_limit(120s)
  tab = open_park()
  tab.store(:local, "afternoon", "scribble")
  tab.reload()
  tab.set_storage_full(true)
  expect tab.is_visible(starts_afresh)
  tab.click("Let go")
  expect says_unsaved(tab) and not tab.is_visible(starts_afresh)
  expect tab.stored(:local, "afternoon") == "scribble"
}
