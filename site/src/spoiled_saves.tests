// What the page does about a save that can't be read.
import json
import test_tabs { BrowserTab, role }
import ./rules/afternoon { Afternoon }
import ./rules/push { opening_push }
import ./rules/samples { after_catches, catching, feeble, grandma, saved_afternoon }
import ./rules/saves { Saved }
import ./steps {
  album_rows, begin_in, finish, open_on_phone, open_park, park_of, says_unsaved, take_ride, tally,
  tour,
}

with test_tabs

const starts_afresh = "The earlier afternoon couldn't be read, so this is a new one."

test "a save that can't be read is set aside, and the next visit starts afresh" {
  tab = open_park()
  take_ride(tab, feeble)
  tab.store(:local, "afternoon", "scribble")
  expect tally(tab) == "0 caught, 0 cushioned, 1 toppled"
  tab.reload()
  expect tally(tab) == "0 caught, 0 cushioned, 0 toppled"
  take_ride(tab, catching(grandma))
  expect tally(tab) == "1 caught, 0 cushioned, 0 toppled"
  expect tab.stored(:local, "afternoon.unread") == "scribble"
}

test "a save with an unknown name is said to be unreadable, until the next ride starts" {
  set_time_limit(120s)
  tab = open_park()
  take_ride(tab, opening_push)
  spoiled =
    (tab.stored(:local, "afternoon") else panic("the ride was saved")).replace("grandma", "granny")
  tab.store(:local, "afternoon", spoiled)
  tab.reload()
  expect tally(tab) == "0 caught, 0 cushioned, 0 toppled" and tab.is_visible(starts_afresh)
  for key in ["left", "right"] { tab.press(key) }
  expect tab.is_visible(starts_afresh)
  tab.click("Let go")
  expect not tab.is_visible(starts_afresh)
  tab.reload()
  expect tally(tab) == "1 caught, 0 cushioned, 0 toppled" and not tab.is_visible(starts_afresh)
  expect tab.stored(:local, "afternoon.unread") == spoiled
}

test "the page says that it has started afresh just when it has dropped a save" {
  set_time_limit(120s)
  tab = open_park()
  for damaged in [
    "",
    "null",
    "\{}",
    saved_afternoon.first_bytes(500),
    saved_afternoon.replace("toppled", "tumbled"),
    saved_afternoon.replace(`"speed":`, `"speed":9`),
    saved_afternoon.replace("push", "shove"),
  ] {
    tab.store(:local, "afternoon", damaged)
    tab.reload()
    expect tab.texts(role(:alert)) == [starts_afresh]
  }

  for intact in [none, some(json.encode(Saved(Afternoon(:green)))), some("{saved_afternoon}")] {
    tab.store(:local, "afternoon", intact)
    tab.reload()
    expect tab.texts(role(:alert)).is_empty()
  }

  // A tab that's already open keeps its afternoon, so it has nothing to say.
  tab.store(:local, "afternoon", "scribble")
  expect tally(tab) == "11 caught, 1 cushioned, 6 toppled" and tab.texts(role(:alert)).is_empty()
}

test "a ride ends the notice of an unreadable save even if it can't be saved, and keeps the old text" {
  set_time_limit(120s)
  tab = open_park()
  tab.store(:local, "afternoon", "scribble")
  tab.reload()
  tab.set_storage_full(true)
  expect tab.is_visible(starts_afresh)
  tab.click("Let go")
  expect says_unsaved(tab) and not tab.is_visible(starts_afresh)
  expect tab.stored(:local, "afternoon") == "scribble"
}

test "an afternoon that can't be read is set aside, and the others are kept" {
  set_time_limit(180s)
  tab = open_park()
  _ = tour(tab)
  key = tab.stored_keys(:local).first_where(name => name.contains("hillside"))
    else panic("it was saved")
  spoiled = (tab.stored(:local, key) else "").replace(`"speed":14`, `"speed":99`)
  tab.store(:local, key, spoiled)
  tab.reload()
  expect park_of(tab) == "The Valley" and tally(tab) == "1 caught, 0 cushioned, 1 toppled"
  expect tab.texts(role(:alert)) == ["An afternoon couldn't be read, and has been set aside."]
  expect album_rows(tab).map(row => row.first_bytes(9)) == ["The Valle", "The Green"]
  expect tab.stored(:local, "{key}.unread") == spoiled

  take_ride(tab, feeble)
  expect tab.texts(role(:alert)).is_empty()
  tab.reload()
  expect tab.texts(role(:alert)).is_empty() and tab.stored(:local, "{key}.unread") == spoiled
  expect album_rows(tab) == [
    "The Valley Present | 1 caught 0 cushioned 2 toppled | Riding to Grandma",
    "The Green | 2 caught 0 cushioned 0 toppled | Riding to Grandpa",
  ]
}

// Makes four catches in the Valley, and gives the key that they're saved under.
fn catch_four_in_valley(tab: BrowserTab) -> Text {
  finish(tab, 1, after_catches(:valley, 4))
  tab.stored(:local, "afternoon.present") else panic("it was begun")
}

fn cut_short(tab: BrowserTab, key: Str) {
  tab.store(:local, key, (tab.stored(:local, key) else panic("it was saved")).first_bytes(100))
}

test "a tab keeps its good copy of a spoiled afternoon, and saves it, though another rides first" {
  set_time_limit(180s)
  one = open_on_phone(390, 700)
  cut_short(one, catch_four_in_valley(one))
  other = open_on_phone(390, 700)
  expect other.is_visible(starts_afresh)
  take_ride(other, opening_push)
  valley = "The Valley | 4 caught 0 cushioned 0 toppled | Riding to Aunt Rosa"
  expect park_of(one) == "The Green" and album_rows(one).last() == valley

  take_ride(one, feeble)
  for tab in [one, other] {
    tab.reload()
    expect tab.texts(role(:alert)).is_empty()
    expect album_rows(tab)
      == ["The Green Present | 1 caught 0 cushioned 1 toppled | Riding to Grandma", valley]
  }
}

test "a spoiled afternoon that's removed in one tab isn't brought back by another's good copy" {
  set_time_limit(180s)
  (one, other) = (open_on_phone(390, 700), open_on_phone(390, 700))
  key = catch_four_in_valley(one)
  begin_in(one, "The Green")
  cut_short(one, key)
  for button in ["Album", "Remove afternoon 1", "Remove"] { other.click(button) }
  take_ride(one, opening_push)
  for tab in [one, other] {
    tab.reload()
    expect album_rows(tab)
      == ["The Green Present | 1 caught 0 cushioned 0 toppled | Riding to Grandma"]
  }
}
