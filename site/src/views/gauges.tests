import test_tabs { css, wait }
import ../rules/push { Push }
import ../steps { open_park, set_push }

test "the chart draws both angles to the scale of the larger" {
  recent = [Angles { lean: 0.1, steer: -0.25 }, Angles {}, Angles { lean: -0.2, steer: 0.5 }]
  expect chart_line(recent, angles => angles.lean) == "0,-5 1,10"
  expect chart_line(recent, angles => angles.steer) == "0,12.5 1,-25"
}

test "the gauges start from the push, and follow the ride" with test_tabs {
  tab = open_park()
  set_push(tab, Push { heading: -15.0, speed: 18.0, lean: 2.0 })
  tab.click("Let go")
  expect tab.texts(css(".reading")) == ["18.0 km/h Path"]
  expect tab.attribute(css(".speedometer circle"), "cx") == "144"
  expect tab.attribute(css("polyline.lean"), "points") == "0,-10"
  expect tab.attribute(css("polyline.steer"), "points") == "0,0"
  wait(4s)
  expect tab.texts(css(".reading span")) == ["Grass"]
  expect tab.attribute(css(".speedometer circle"), "cx")?.to_float() is some(x)
    and 118.0 < x < 130.0
}
