// Steps that the page tests share.
import json
import test_tabs { BrowserTab, becomes_true, css, open_blank_tab }
import ./local_storage { key_of }
import ./rules/afternoon { Afternoon }
import ./rules/album { Id }
import ./rules/push { Push, opening_push }
import ./rules/samples { all_but_last, to_the_right }
import ./rules/saves { Saved }

// Few frames are drawn, since a test's browser paints them slowly.
pub fn open_park() -> BrowserTab {
  tab = open_blank_tab()
  tab.visit("/")
  tab.set_frame_rate(4)
  tab
}

pub fn open_on_phone(width: Int, height: Int) -> BrowserTab {
  tab = open_blank_tab()
  tab.add_touch_screen()
  tab.resize(width, height)
  tab.visit("/")
  tab.set_frame_rate(4)
  tab
}

pub fn set_push(tab: BrowserTab, push: Push) {
  tab.type("Heading", "{push.heading}")
  tab.type("Speed", "{push.speed}")
  tab.type("Lean", "{push.lean}")
}

pub fn take_ride(tab: BrowserTab, push: Push) {
  set_push(tab, push)
  tab.click("Let go")
  tab.click("Skip to the end")
}

// `park` is as the page names it.
pub fn begin_in(tab: BrowserTab, park: Str) {
  for button in ["Diary", "New afternoon", park] { tab.click(button) }
}

// Opens the Album, reads its rows once they've all been counted, and closes it.
pub fn album_rows(tab: BrowserTab) -> List<Text> {
  tab.click("Album")
  expect becomes_true(5s, () => not tab.has_text(css(".album"), "Counting…"))
  rows = tab.texts(css(".album tbody tr:has(.park) td:not(:last-child)"))
    .chunks(3)
    .map(cells => cells.join(" | "))
  tab.click("Back to the park")
  rows
}

// The earliest is 1.
pub fn go_on_with(tab: BrowserTab, number: Int) {
  for button in ["Album", "Go on with afternoon {number}"] { tab.click(button) }
}

// Saves an afternoon as another tab would, and makes it the present one.
pub fn store_afternoon(tab: BrowserTab, begun: Int, afternoon: Afternoon) {
  key = key_of(Id { park: afternoon.park, begun })
  tab.store(:local, key, json.encode(Saved(afternoon)))
  tab.store(:local, "afternoon.present", key)
}

// Stores all but the last of an afternoon's rides, and then takes that one.
pub fn finish(tab: BrowserTab, begun: Int, afternoon: Afternoon) {
  store_afternoon(tab, begun, all_but_last(afternoon))
  take_ride(tab, afternoon.rides[afternoon.rides.size - 1].push)
}

// Rides the same two pushes in each park, and gives what's said of each ride.
pub fn tour(tab: BrowserTab) -> List<Text> {
  var stories = List<Text>()
  for park in ["The Green", "The Hillside", "The Valley"] {
    begin_in(tab, park)
    for push in [opening_push, to_the_right] {
      take_ride(tab, push)
      stories.push(report(tab).cut_text(". ").0)
    }
  }

  stories
}

// Plays a ride again from the Diary, to its end. The first is 1.
pub fn watch_again(tab: BrowserTab, number: Int) {
  for button in ["Diary", "Watch ride {number} again", "Skip to the end"] { tab.click(button) }
}

// What the report says of how the ride ended.
pub fn story(tab: BrowserTab) -> Text { tab.texts(css(".report p:not(.muted)")).join("") }

// The report's heading, and then its story.
pub fn report(tab: BrowserTab) -> Text { "{tab.texts(css(".report h2")).join("")}: {story(tab)}" }

// The ending and the length of each ride, the latest first.
pub fn diary(tab: BrowserTab) -> Text {
  tab.click("Diary")
  cells = tab.texts(css(".diary td:is(:nth-child(2), :nth-child(4))"))
  tab.click("Back to the park")
  cells.join(" ")
}

// The km/h at which the gauge's "too fast to catch" begins, on a scale that ends at 30.
pub fn gauge_limit(tab: BrowserTab) -> F64? {
  width = try tab.attribute(css(".speedometer rect:nth-of-type(2)"), "width")?.to_float()
  width * 30.0 / 240.0
}

pub fn park_of(tab: BrowserTab) -> Text { tab.texts(css(".progress .park")).join("") }

pub fn readings(tab: BrowserTab) -> List<Text> { tab.texts(css(".slider b")) }

pub fn says_unsaved(tab: BrowserTab) -> Bool { tab.has_text(css("body"), "couldn't be saved") }

pub fn tally(tab: BrowserTab) -> Text { tab.texts(css(".tally li")).join(", ") }

pub fn standing(tab: BrowserTab) -> Text {
  tab.texts(css(".goal b, .goal small, .streak")).join(" | ")
}

// The story of a ride that went too fast past a relative, and into the hedge.
pub fn too_fast(meters: Str, name: Str, kmh: Int) -> Text {
  "The hedge stopped her after {meters} m. She was too fast for {name}, who can hold up to {kmh} km/h."
}
