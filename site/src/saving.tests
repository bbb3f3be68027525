// What a reload brings back, and what the page says when it can't save.
import json
import test_tabs { BrowserTab, css, role }
import ./rules/afternoon { Afternoon }
import ./rules/goal { Goal }
import ./rules/push { Push, opening_push }
import ./rules/samples { catching, feeble, grandma, saved_afternoon }
import ./rules/saves { Saved }
import ./steps {
  album_rows, begin_in, diary, go_on_with, open_park, says_unsaved, set_push, standing, take_ride,
  tally, watch_again,
}

with test_tabs

test "the first ride is stored under just three keys" {
  tab = open_park()
  take_ride(tab, opening_push)
  expect tab.stored_keys(:local).sorted() == ["afternoon", "afternoon.present", "starts/afternoon"]
  expect tab.stored(:local, "afternoon.present") == "afternoon"
  expect tab.stored(:local, "starts/afternoon")
    == `{"rides":[{"push":{"heading":0,"speed":13,"lean":-3},"edition":"strong_arms"}]}`

  saved = json.decode<Saved>(tab.stored(:local, "afternoon") else panic("the ride was saved"))
  [ride] = saved.rides else panic("there was one ride")
  expect ride.push == opening_push and ride.edition == :strong_arms
  expect ride.goal == grandma and ride.outcome == :caught and ride.meters.to_fixed(2) == "13.18"
}

test "a ride that's cut short by a reload is still recorded, once" {
  tab = open_park()
  take_ride(tab, catching(grandma))
  set_push(tab, feeble)
  tab.click("Let go")
  tab.reload()
  expect tab.value("Speed") == "6"
  expect tally(tab) == "1 caught, 0 cushioned, 1 toppled"
  expect standing(tab) == "Grandma, 15 m away | Goal 1 of 6 | 0 of 2 safe rides in a row"
}

test "a saved afternoon that skips to a far goal is put back" {
  tab = open_park()
  take_ride(tab, feeble)
  honest = tab.stored(:local, "afternoon") else panic("the ride was saved")
  tab.store(:local, "afternoon", honest.replace("grandma", "uncle"))
  tab.reload()
  expect tally(tab) == "0 caught, 0 cushioned, 1 toppled"
  expect standing(tab) == "Grandma, 15 m away | Goal 1 of 6 | 0 of 2 safe rides in a row"
}

test "a fall that's been saved as a catch is still a fall, in the counts, the diary and its replay" {
  tab = open_park()
  take_ride(tab, feeble)
  honest = tab.stored(:local, "afternoon") else panic("the ride was saved")
  expect honest.contains("toppled")

  // The page hears this as another tab's save, and then reads it again as it opens.
  tab.store(:local, "afternoon", honest.replace("toppled", "caught"))
  expect tally(tab) == "0 caught, 0 cushioned, 1 toppled"
  tab.reload()
  expect tally(tab) == "0 caught, 0 cushioned, 1 toppled"
  expect standing(tab) == "Grandma, 15 m away | Goal 1 of 6 | 0 of 2 safe rides in a row"

  tab.click("Diary")
  expect tab.texts(css("tbody .outcome")) == ["Toppled"]
  tab.click("Back to the park")
  watch_again(tab, 1)
  expect tab.texts(css(".report h2")) == ["Toppled"]
}

test "an afternoon of five hundred rides opens, and takes another" {
  set_time_limit(120s)
  var long = Afternoon(:green)
  for i in 0..500 {
    _ = long.let_go(Push { heading: F64(i % 40), speed: 20.0, lean: F64(i % 7) / 2.0 })
  }

  tab = open_park()
  tab.store(:local, "afternoon", json.encode(Saved(long)))
  tab.reload()
  take_ride(tab, catching(long.goal()))
  expect tally(tab) == "1 caught, 0 cushioned, 500 toppled"
}

test "the afternoon goes on when nothing more can be saved" {
  tab = open_park()
  tab.set_storage_full(true)
  take_ride(tab, catching(grandma))
  take_ride(tab, catching(Goal { relative: :grandma, side: :right }))
  expect standing(tab) == "Grandpa, 25 m away | Goal 2 of 6 | 0 of 2 safe rides in a row"
}

test "each ride that can't be saved is followed by a notice, until there's room" {
  set_time_limit(120s)
  tab = open_park()
  tab.set_storage_full(true)
  take_ride(tab, feeble)
  expect says_unsaved(tab)
  take_ride(tab, Push { heading: 10.0, speed: 7.0 })
  expect says_unsaved(tab)
  tab.set_storage_full(false)
  take_ride(tab, Push { heading: 11.0, speed: 7.0 })
  expect not says_unsaved(tab)
  tab.reload()
  expect tally(tab) == "0 caught, 0 cushioned, 3 toppled"
}

test "the notice of an unsaved sound switch gives way to that of an unsaved ride, and comes back" {
  set_time_limit(120s)
  sound_notice = "Your choice of sound won't be remembered."
  tab = open_park()
  tab.set_storage_full(true)
  tab.click("Sound")
  expect tab.attribute("Sound", "aria-pressed") == "false"
  expect tab.texts(role(:alert)) == [sound_notice]
  take_ride(tab, opening_push)
  expect tab.texts(role(:alert))
    == ["The afternoon couldn't be saved. Its latest changes will be lost when you leave."]
  tab.set_storage_full(false)
  take_ride(tab, feeble)
  expect tab.texts(role(:alert)) == [sound_notice]

  tab.reload()
  expect tab.texts(role(:alert)).is_empty() and tab.attribute("Sound", "aria-pressed") == "true"
  expect tally(tab) == "1 caught, 0 cushioned, 1 toppled"
}

test "a tab that has parted from another says that its next ride isn't saved either" {
  set_time_limit(120s)
  (one, other) = (open_park(), open_park())
  one.set_storage_full(true)
  take_ride(one, opening_push)
  one.set_storage_full(false)
  take_ride(other, feeble)
  take_ride(one, Push { heading: 10.0, speed: 7.0 })
  expect says_unsaved(one) and not says_unsaved(other)
}

test "a new afternoon in a tab that has parted doesn't wipe what the other saved" {
  set_time_limit(120s)
  (one, other) = (open_park(), open_park())
  one.set_storage_full(true)
  take_ride(one, opening_push)
  expect one.has_text(role(:alert), "couldn't be saved")
  one.set_storage_full(false)
  take_ride(other, feeble)
  begin_in(one, "The Valley")
  take_ride(one, opening_push)

  // Its ride on the Green still isn't saved.
  expect one.has_text(role(:alert), "couldn't be saved")
  one.reload()
  expect album_rows(one) == [
    "The Valley Present | 1 caught 0 cushioned 0 toppled | Riding to Grandma",
    "The Green | 0 caught 0 cushioned 1 toppled | Riding to Grandma",
  ]
  go_on_with(one, 1)
  expect diary(one) == "Toppled 2.8 m"
}

type Mishap = nothing | full | room | other_tab_saves | scribble | new_afternoon | reload

fn suffer(tab: BrowserTab, mishap: Mishap) {
  match mishap {
    :nothing => {}
    :full | :room => tab.set_storage_full(mishap == :full)
    :other_tab_saves | :scribble => {
      tab.set_storage_full(false)
      tab.store(:local, "afternoon", if mishap == :scribble { "scribble" } else { saved_afternoon })
    }
    :new_afternoon => begin_in(tab, "The Hillside")
    :reload => tab.reload()
  }
}

test "whatever follows a failed save, there's a notice after just the rides that aren't stored" {
  set_time_limit(180s)
  tab = open_park()
  tab.resize(360, 640)
  for i, mishap in [Mishap.nothing, :full, each(Mishap.all), :room] {
    suffer(tab, mishap)
    tab.type("Heading", "{30 + i}")
    for _ in 0..2 { tab.press("space") }
    present = tab.stored(:local, "afternoon.present") else ""
    stored = json.try_decode<Saved>(tab.stored(:local, present) else "")
    is_stored = stored?.rides.last()?.push.heading == some(F64(30 + i))
    expect says_unsaved(tab) == not is_stored
  }
}
