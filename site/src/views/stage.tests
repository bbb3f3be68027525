import test_tabs { BrowserTab, css, wait }
import ../measures { are_clear, expect_apart, layout_of, pixel_of, settled_rides }
import ../rules/push { Push, opening_push }
import ../rules/ride { Ride }
import ../rules/samples { all_but_last, grandma, learned }
import ../scene/cast
import ../scene/playback { Playback }
import ../steps { open_on_phone, open_park, set_push, store_afternoon, take_ride }

with test_tabs

fn point_toward(tab: BrowserTab, place: Point) {
  pixel = pixel_of(tab, shots.aiming(grandma), place)
  tab.point_at(css("canvas"), pixel.x, pixel.y)
}

test "a drag on the park aims at the ground under it, until it's let go" {
  tab = open_park()
  wait(1s)
  point_toward(tab, grandma.place())
  expect tab.value("Heading") == "0"
  tab.pointer_down()
  expect tab.value("Heading") == "-12"
  point_toward(tab, vec2(5.0, 2.0))
  expect tab.value("Heading") == "40"
  tab.pointer_up()
  point_toward(tab, grandma.place())
  expect tab.value("Heading") == "40"
}

test "a drag that's still going when she's let go doesn't steer her, or hide how it ended" {
  tab = open_park()
  wait(1s)
  point_toward(tab, vec2(0.0, 10.0))
  tab.pointer_down()
  tab.press_in("Let go", "enter")
  wait(2s)
  point_toward(tab, vec2(5.0, 10.0))
  wait(5s)
  point_toward(tab, vec2(4.0, 10.0))
  expect tab.texts(css(".report h2")) == ["Caught"] and tab.value("Heading") == "0"
}

// The goal's panel, the sliders with their words, and the main button are all in the window.
fn expect_controls_whole(tab: BrowserTab, width: Int, height: Int) {
  for box in tab.bounding_boxes(css(".panel, .controls, .slider > *, .go")) {
    expect 0.0 <= box.x and box.x + box.width <= F64(width)
    expect 0.0 <= box.y and box.y + box.height <= F64(height)
  }

  // The owner accepts that the buttons may overlap the goal's panel at about 834 across.
  corners: List<Text> = if 820 < width <= 860 and height > 500 {
    [".progress", ".tools"]
  } else {
    [".progress, .tools"]
  }

  for corner in corners {
    expect_apart(tab.bounding_boxes(css("{corner}, .panel:not(.progress), .slider > *, .go")))
  }

  expect not tab.overflows_horizontally(css("html, .progress, .slider, .slider b, .go"))
}

test "on a small phone held sideways, the controls show whole, and no panel covers anyone" {
  set_time_limit(180s)
  (width, height) = each((568, 320), (640, 360), (740, 320))
  tab = open_on_phone(width, height)
  expect_controls_whole(tab, width, height)
  (ready, first) = (Playback(Ride(:green, opening_push, grandma)), layout_of(tab))
  expect are_clear(cast.cast(ready, 0.0), shots.wanted(ready, [], first, is_aiming: true), first)

  for button in ["Let go", "Skip to the end"] {
    tab.tap(button)
    wait(1s)
  }

  expect tab.texts(css(".report h2, .go")) == ["Caught", "Next ride"]
  expect_controls_whole(tab, width, height)
  (settled, after) = (Playback { ..ready, seconds: 99.0 }, layout_of(tab))
  expect are_clear(cast.child(settled), shots.wanted(settled, [], after), after)
}

// These lie on both sides of each size at which the layout changes.
fn sideways_screens() -> List<(Int, Int)> {
  [568, 640, 641, 740, 820, 821, 1024].flat_map(
    width => [320, 360, 439, 500, 501, 541].map(height => (width, height))
  )
}

type Scene = first_visit | widest_readings | longest_report

test "on any screen held sideways, the controls show whole with nothing to scroll, and so does she" {
  set_time_limit(180s)
  tab = if each("touch", "mouse") == "touch" { open_on_phone(568, 320) } else { open_park() }
  scene = each(Scene.all)
  match scene {
    :first_visit => {}
    :widest_readings => {
      store_afternoon(tab, 1, learned(:hillside))
      set_push(tab, Push { heading: 40.0, speed: 20.0, lean: 6.0 })
      tab.click("Let go")
    }
    :longest_report => {
      store_afternoon(tab, 1, all_but_last(learned(:hillside)))
      take_ride(tab, Push { heading: -3.0, speed: 20.0 })
      expect tab.has_text(css(".report"), "best afternoon")
    }
  }

  ready = Playback(Ride(:green, opening_push, grandma))
  rides = if scene == :longest_report { settled_rides(:hillside) } else { [] }
  for (width, height) in sideways_screens() {
    tab.resize(width, height)
    expect_controls_whole(tab, width, height)
    layout = layout_of(tab)
    for from_above in [false, true] {
      if scene == :first_visit {
        camera = shots.wanted(ready, [], layout, is_aiming: true, is_overhead: from_above)
        expect are_clear(cast.cast(ready, 0.0), camera, layout)
      }

      for settled in rides {
        camera = shots.wanted(settled, [], layout, is_overhead: from_above)
        expect are_clear(cast.child(settled), camera, layout) and (from_above or camera.zoom > 0.4)
      }
    }
  }
}
