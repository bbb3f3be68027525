// How fast each relative can catch her, as the page shows it.
import test_tabs
import ./rules/push { Push }
import ./rules/samples { after_catches, dash_at_grandma, to_the_right }
import ./steps {
  album_rows, gauge_limit, open_park, standing, store_afternoon, story, take_ride, too_fast,
  watch_again,
}

with test_tabs

test "Grandma and Grandpa still hold only 14 km/h" {
  set_time_limit(120s)
  tab = open_park()
  take_ride(tab, dash_at_grandma)
  expect story(tab) == too_fast("17.3", "Grandma", 14)
  take_ride(tab, to_the_right)
  expect story(tab).starts_with("Grandma caught her")
  take_ride(tab, Push { heading: -7.0, speed: 20.0 })
  expect story(tab) == too_fast("27.3", "Grandpa", 14)
}

test "Aunt Rosa holds 18 km/h, and the gauge and the report give the limit of the ride that's shown" {
  set_time_limit(180s)
  tab = open_park()
  for entry in after_catches(:green, 4).rides {
    take_ride(tab, entry.push)
    expect gauge_limit(tab) == 14.0
  }

  take_ride(tab, dash_at_grandma)
  expect story(tab) == "Aunt Rosa caught her after 34.1 m, at 17.3 km/h."
    and gauge_limit(tab) == 18.0
  take_ride(tab, Push { heading: 10.0, speed: 18.0 })
  expect story(tab) == too_fast("38.3", "Aunt Rosa", 18) and gauge_limit(tab) == 18.0
  expect standing(tab).starts_with("Cousin Theo")
  take_ride(tab, Push { heading: -8.0, speed: 18.0 })
  expect story(tab) == too_fast("55.4", "Cousin Theo", 14) and gauge_limit(tab) == 14.0
  watch_again(tab, 5)
  expect gauge_limit(tab) == 18.0
}

test "Uncle Ben's faster catches bring Big sister Mia, and outlast a reload" {
  set_time_limit(180s)
  tab = open_park()
  store_afternoon(tab, 1, after_catches(:hillside, 8))
  take_ride(tab, Push { heading: -25.0, speed: 20.0 })
  expect story(tab) == "Uncle Ben caught her after 63.0 m, at 14.8 km/h."
  take_ride(tab, Push { heading: -1.0, speed: 16.0 })
  expect story(tab) == "Uncle Ben caught her after 62.5 m, at 17.1 km/h."
  take_ride(tab, Push { heading: -34.0, speed: 19.0 })
  expect story(tab).starts_with("Big sister Mia caught her")
  take_ride(tab, Push { heading: -10.0, speed: 16.0 })
  expect story(tab) == too_fast("92.6", "Big sister Mia", 14)

  tab.reload()
  expect album_rows(tab)
    == ["The Hillside Best Present | 11 caught 1 cushioned 0 toppled | Learned in 12 rides"]
  watch_again(tab, 9)
  expect story(tab) == "Uncle Ben caught her after 63.0 m, at 14.8 km/h."
}
