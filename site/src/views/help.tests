import test_tabs { css }
import ../steps { open_park }

test "the help gives both limits, and says who has the higher one" with test_tabs {
  tab = open_park()
  tab.click("How it works")
  expect tab.texts(css(".help li")).has(
    "Arrive gently. Aunt Rosa and Uncle Ben can catch her at up to 18 km/h, and the others at up to 14 km/h. The hedge is soft at any speed."
  )
}
