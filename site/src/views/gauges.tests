import test_tabs { css, wait }
import ../measures { screens }
import ../rules/push { Push }
import ../rules/samples { after_catches, catching }
import ../steps { gauge_limit, open_park, set_push, store_afternoon }

test "the chart draws both angles to the scale of the larger" {
  recent = [Angles { lean: 0.1, steer: -0.25 }, Angles {}, Angles { lean: -0.2, steer: 0.5 }]
  expect chart_line(recent, angles => angles.lean) == "0,-5 1,10"
  expect chart_line(recent, angles => angles.steer) == "0,12.5 1,-25"
}

test "the gauges start from the push, and follow the ride" with test_tabs {
  tab = open_park()
  set_push(tab, Push { heading: -15.0, speed: 18.0, lean: 2.0 })
  tab.click("Let go")
  expect tab.texts(css(".reading")) == ["18.0 km/h Path"]
  expect tab.attribute(css(".speedometer circle"), "cx") == "144"
  expect tab.attribute(css("polyline.lean"), "points") == "0,-10"
  expect tab.attribute(css("polyline.steer"), "points") == "0,0"
  wait(4s)
  expect tab.texts(css(".reading span")) == ["Grass"]
  expect tab.attribute(css(".speedometer circle"), "cx")?.to_float() is some(x)
    and 118.0 < x < 130.0
}

test "the speedometer's labels are apart and inside it, at either limit and on any screen"
    with test_tabs {
  set_time_limit(120s)
  (rides, limit) = each((0, 14.0), (4, 18.0))
  afternoon = after_catches(:green, rides)
  tab = open_park()
  store_afternoon(tab, 1, afternoon)
  set_push(tab, catching(afternoon.goal()))
  tab.click("Let go")
  expect gauge_limit(tab) == limit
  for (width, height) in screens {
    tab.resize(width, height)
    whole = tab.bounding_box(css(".speedometer"))
    [wobbly, steady, fast] =
      tab.bounding_boxes(css(".speedometer text")) else panic("there are three")
    expect whole.x < wobbly.x and wobbly.x + wobbly.width < steady.x
    expect steady.x + steady.width < whole.x + whole.width * limit / 30.0 < fast.x
    expect fast.x + fast.width < whole.x + whole.width
  }
}
