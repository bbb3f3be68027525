// What earlier versions have saved, and what an older tab saves now. README.md tells them apart.
import json
import test_tabs { BrowserTab, role }
import ./rules/push { Push }
import ./rules/samples { after_catches, after_older_ride, feeble, saved_afternoon, saved_hillside }
import ./rules/saves { Saved }
import ./steps {
  album_rows, begin_in, gauge_limit, go_on_with, open_park, park_of, readings, standing, story,
  take_ride, tally, too_fast, watch_again,
}

with test_tabs

test "an afternoon that the first version saved opens as it was, and is saved again unchanged" {
  tab = open_park()
  tab.store(:local, "afternoon", saved_afternoon)
  tab.reload()
  expect tally(tab) == "11 caught, 1 cushioned, 6 toppled"
  expect standing(tab) == "Big sister Mia, 88 m away | Goal 6 of 6 | 2 of 2 safe rides in a row"
  expect tab.is_visible("She learned in 18 rides.") and tab.texts(role(:alert)).is_empty()

  take_ride(tab, feeble)
  old_rides = saved_afternoon.replace("\n", "").replace("]}", ",")
  expect (tab.stored(:local, "afternoon") else "").starts_with(old_rides)
}

test "the first version's afternoon is in the Album, and one that's left with no rides isn't" {
  set_time_limit(120s)
  tab = open_park()
  tab.store(:local, "afternoon", saved_afternoon)
  tab.reload()
  expect park_of(tab) == "The Green" and tally(tab) == "11 caught, 1 cushioned, 6 toppled"
  alone: List<Text> = [
    "The Green Best Present | 11 caught 1 cushioned 6 toppled | Learned in 18 rides",
  ]
  expect album_rows(tab) == alone
  begin_in(tab, "The Hillside")
  go_on_with(tab, 1)
  expect album_rows(tab) == alone and readings(tab) == ["5.0° left", "15.0 km/h", "2.0° right"]
}

test "an old save's rides keep the limit of 14 km/h, beside a new one that has 18" {
  set_time_limit(180s)
  tab = open_park()
  tab.store(:local, "afternoon/hillside/1", saved_hillside)
  tab.reload()
  expect tally(tab) == "7 caught, 2 cushioned, 2 toppled"
  take_ride(tab, Push { heading: -1.0, speed: 16.0 })
  tab.reload()
  expect tally(tab) == "8 caught, 2 cushioned, 2 toppled"

  watch_again(tab, 5)
  expect story(tab) == too_fast("38.1", "Aunt Rosa", 14) and gauge_limit(tab) == 14.0
  watch_again(tab, 9)
  expect story(tab)
    == "She hopped clear after 109.9 m. She was too fast for Uncle Ben, who can hold up to 14 km/h."
  expect gauge_limit(tab) == 14.0
  watch_again(tab, 12)
  expect story(tab) == "Uncle Ben caught her after 62.5 m, at 17.1 km/h."
    and gauge_limit(tab) == 18.0
}

// The present afternoon has to be on the Hillside.
fn ride_in_older_tab(tab: BrowserTab, push: Push, is_heard: Bool = true) {
  key = tab.stored(:local, "afternoon.present") else panic("one has been begun")
  saved = json.decode<Saved>(tab.stored(:local, key) else panic("it has a ride"))
  tab.store(:local, key, json.encode(after_older_ride(saved, :hillside, push)), is_heard: is_heard)
}

test "a ride in an older tab undoes no catch, whether or not this page was open" {
  set_time_limit(180s)
  tab = open_park()
  begin_in(tab, "The Hillside")
  for entry in after_catches(:hillside, 8).rides { take_ride(tab, entry.push) }
  for (heading, speed) in [(-25.0, 20.0), (-1.0, 16.0), (-34.0, 19.0), (-10.0, 16.0)] {
    take_ride(tab, Push { heading, speed })
  }

  was_open = each(true, false)
  ride_in_older_tab(tab, feeble, is_heard: was_open)
  for reloads in [not was_open, true] {
    if reloads { tab.reload() }
    expect album_rows(tab)
      == ["The Hillside Best Present | 11 caught 1 cushioned 1 toppled | Learned in 12 rides"]
    watch_again(tab, 9)
    expect story(tab) == "Uncle Ben caught her after 63.0 m, at 14.8 km/h."
    watch_again(tab, 13)
    expect story(tab).starts_with("She hopped clear after 4.5 m.")
  }
}

test "an older tab's push is the next ride, to the goal that she really had, and at 14 km/h" {
  set_time_limit(180s)
  tab = open_park()
  begin_in(tab, "The Hillside")
  for entry in after_catches(:hillside, 4).rides { take_ride(tab, entry.push) }
  take_ride(tab, Push { heading: -14.0, speed: 20.0 })
  ride_in_older_tab(tab, Push { heading: 6.0, speed: 13.0 })
  watch_again(tab, 5)
  expect story(tab) == "Aunt Rosa caught her after 34.7 m, at 18.0 km/h."
  watch_again(tab, 6)
  expect story(tab) == too_fast("38.5", "Aunt Rosa", 14)
  expect standing(tab).starts_with("Cousin Theo")
}
