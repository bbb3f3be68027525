import test_tabs { css, wait }
import ./rules/goal { Goal, Relative, Side }
import ./rules/push { opening_push }
import ./rules/samples { catching, dash_at_grandma, feeble, grandma, learned, to_the_right }
import ./steps { open_park, standing, take_ride, tally }

with test_tabs

test "the first press sends her to Grandma, and isn't counted until she gets there" {
  tab = open_park()
  expect tab.is_visible("You get one push.")
  tab.click("Let go")
  wait(3s)
  expect tally(tab) == "0 caught, 0 cushioned, 0 toppled"
  expect tab.is_disabled("Heading") and tab.is_disabled("Speed") and tab.is_disabled("Lean")
  wait(4s)
  expect tab.texts(css(".report h2")) == ["Caught"]
  expect tally(tab) == "1 caught, 0 cushioned, 0 toppled"
}

test "the first rides go as README.md shows them" {
  set_time_limit(120s)
  tab = open_park()
  reports = [opening_push, feeble, to_the_right, dash_at_grandma].map(push => {
    take_ride(tab, push)
    tab.texts(css(".report h2, .report p"))
  })

  expect reports == [
    [
      "Caught",
      "Grandma caught her after 13.2 m, at 10.0 km/h.",
      "That's one safe ride. Grandma crosses the park for the second.",
    ],
    [
      "Toppled",
      "She hopped clear after 2.8 m. She ran out of speed 12.4 m from Grandma.",
      "Grandma waits in the same spot for another try.",
    ],
    [
      "Caught",
      "Grandma caught her after 13.1 m, at 10.8 km/h.",
      "That's one safe ride. Grandma crosses the park for the second.",
    ],
    [
      "Cushioned",
      "The hedge stopped her after 17.3 m. She was too fast for Grandma, who can hold up to 14 km/h.",
      "Two in a row! Now Grandpa is waiting, 25 m away.",
    ],
  ]
}

test "the goal moves away after two safe rides in a row, and not after two with a fall between" {
  set_time_limit(120s)
  tab = open_park()
  take_ride(tab, catching(grandma))
  expect tab.is_visible("That's one safe ride. Grandma crosses the park for the second.")
  take_ride(tab, feeble)
  expect standing(tab) == "Grandma, 15 m away | Goal 1 of 6 | 0 of 2 safe rides in a row"
  take_ride(tab, catching(Goal { relative: :grandma, side: :right }))
  expect standing(tab) == "Grandma, 15 m away | Goal 1 of 6 | 1 of 2 safe rides in a row"
  expect tab.count(css(".streak .made")) == 1
  take_ride(tab, dash_at_grandma)
  expect tab.is_visible("Two in a row! Now Grandpa is waiting, 25\u{a0}m away.")
  expect standing(tab) == "Grandpa, 25 m away | Goal 2 of 6 | 0 of 2 safe rides in a row"
  expect tally(tab) == "2 caught, 1 cushioned, 1 toppled"
}

const goals: List<Text> = [
  "Grandma, 15 m away | Goal 1 of 6",
  "Grandpa, 25 m away | Goal 2 of 6",
  "Aunt Rosa, 36 m away | Goal 3 of 6",
  "Cousin Theo, 53 m away | Goal 4 of 6",
  "Uncle Ben, 64 m away | Goal 5 of 6",
  "Big sister Mia, 88 m away | Goal 6 of 6",
]

test "the whole afternoon can be played to its end" {
  set_time_limit(120s)
  tab = open_park()
  for relative in Relative.all {
    for side in Side.all {
      // With no falls, the first ride to each relative is on the left, and the second on the right.
      streak = if side == :left { 0 } else { 1 }
      expect standing(tab) == "{goals[Int(relative)]} | {streak} of 2 safe rides in a row"
      expect tab.count(css(".streak .made")) == streak
      expect not tab.has_text(css(".progress"), "She learned")
      take_ride(tab, catching(Goal { relative, side }))
    }
  }

  expect tab.is_visible("Two in a row, the whole length of the park. She can ride!")
  expect tab.is_visible("She learned in 12 rides.")
  expect tally(tab) == "12 caught, 0 cushioned, 0 toppled"
  expect tab.count(css(".streak .made")) == 2

  take_ride(tab, feeble)
  expect tab.is_visible("Big sister Mia waits in the same spot for another try.")
  expect standing(tab) == "{goals[5]} | 0 of 2 safe rides in a row"
  expect tab.has_text(css(".progress"), "She learned in 12 rides.")
}

test "nothing breaks under random use" {
  set_time_limit(180s)
  tab = open_park()
  tab.resize(390, 700)
  tab.run_random_steps(40)
}
