// The panels, the controls and the dialogs fit the screen, and keep off one another.
import test_tabs { BrowserTab, css, role, wait }
import ./measures { are_clear, expect_apart, layout_of, screens, settled_rides }
import ./rules/push { Push, opening_push }
import ./rules/ride { Ride }
import ./rules/samples { all_but_last, dash_at_grandma, feeble, grandma, learned }
import ./scene/cast
import ./scene/playback { Playback }
import ./scene/shots
import ./steps { open_on_phone, open_park, set_push, store_afternoon, take_ride }

with test_tabs

test "nothing overlaps or spills over, on a phone or a laptop" {
  set_time_limit(120s)
  (width, height) = each((360, 700), (844, 390), (1280, 800))
  tab = open_park()
  tab.resize(width, height)
  take_ride(tab, feeble)
  expect_apart(tab.bounding_boxes(css(".panel, .tools, .controls")))
  expect not tab.overflows_horizontally(css("html"))

  tab.click("Diary")
  (diary, button) = (tab.bounding_box(css(".diary")), tab.bounding_box("Watch ride 1 again"))
  expect button.x + button.width < diary.x + diary.width
}

type Unsaved = short_report | long_report | sound

test "no notice of a failed save covers a control or a panel, or pushes one over another" {
  set_time_limit(120s)
  tab = open_park()
  tab.set_storage_full(true)
  match each(Unsaved.all) {
    :short_report => take_ride(tab, feeble)
    :long_report => take_ride(tab, dash_at_grandma)
    :sound => tab.click("Sound")
  }

  for (width, height) in screens {
    tab.resize(width, height)
    notice = tab.bounding_box(role(:alert))
    expect_apart([notice] + tab.bounding_boxes(css(".panel, .tools, .controls")))
    for slider in ["Heading", "Speed", "Lean"] {
      expect not notice.overlaps(tab.bounding_box(slider))
    }
  }
}

test "the longest report, of a best afternoon that ended in the hedge, overlaps nothing" {
  set_time_limit(120s)
  tab = open_park()
  store_afternoon(tab, 1, all_but_last(learned(:hillside)))
  tab.set_storage_full(true)
  take_ride(tab, Push { heading: each(-3.0, -1.0), speed: 20.0 })
  expect tab.has_text(css(".report"), "Cushioned")
    and tab.has_text(css(".report"), "best afternoon")
  for (width, height) in screens + [(821, 600)] {
    tab.resize(width, height)
    expect_apart(tab.bounding_boxes(css(".panel, .tools, .controls, .notices")))
  }
}

test "the Album and the choice of parks fit on every screen" {
  set_time_limit(180s)
  tab = open_park()
  store_afternoon(tab, 1, all_but_last(learned(:valley)))
  store_afternoon(tab, 2, learned(:hillside))
  tab.click("Album")
  wait(250ms)
  for (width, height) in screens {
    tab.resize(width, height)
    expect not tab.overflows_horizontally(css(".album, .album :has(> table), .album td"))
  }

  tab.click("New afternoon")
  tab.resize(320, 568)
  expect not tab.overflows_horizontally(css(".parks"))
}

// The goal's panel, the sliders with their words, and the main button are all in the window.
fn expect_controls_whole(tab: BrowserTab, width: Int, height: Int) {
  for box in tab.bounding_boxes(css(".panel, .controls, .slider > *, .go")) {
    expect 0.0 <= box.x and box.x + box.width <= F64(width)
    expect 0.0 <= box.y and box.y + box.height <= F64(height)
  }

  // The owner accepts that the buttons may overlap the goal's panel at about 834 across.
  corners: List<Text> = if 820 < width <= 860 and height > 500 {
    [".progress", ".tools"]
  } else {
    [".progress, .tools"]
  }

  for corner in corners {
    expect_apart(tab.bounding_boxes(css("{corner}, .panel:not(.progress), .slider > *, .go")))
  }

  expect not tab.overflows_horizontally(css("html, .progress, .slider, .slider b, .go"))
}

test "on a small phone held sideways, the controls show whole, and no panel covers anyone" {
  set_time_limit(180s)
  (width, height) = each((568, 320), (640, 360), (740, 320))
  tab = open_on_phone(width, height)
  expect_controls_whole(tab, width, height)
  (ready, first) = (Playback(Ride(:green, opening_push, grandma)), layout_of(tab))
  expect are_clear(cast.cast(ready, 0.0), shots.wanted(ready, [], first, is_aiming: true), first)

  for button in ["Let go", "Skip to the end"] {
    tab.tap(button)
    wait(1s)
  }

  expect tab.texts(css(".report h2, .go")) == ["Caught", "Next ride"]
  expect_controls_whole(tab, width, height)
  (settled, after) = (Playback { ..ready, seconds: 99.0 }, layout_of(tab))
  expect are_clear(cast.child(settled), shots.wanted(settled, [], after), after)
}

// These lie on both sides of each size at which the layout changes.
fn sideways_screens() -> List<(Int, Int)> {
  [568, 640, 641, 740, 820, 821, 1024].flat_map(
    width => [320, 360, 439, 500, 501, 541].map(height => (width, height))
  )
}

type Scene = first_visit | widest_readings | longest_report

test "on any screen held sideways, the controls show whole with nothing to scroll, and so does she" {
  set_time_limit(180s)
  tab = if each("touch", "mouse") == "touch" { open_on_phone(568, 320) } else { open_park() }
  scene = each(Scene.all)
  match scene {
    :first_visit => {}
    :widest_readings => {
      store_afternoon(tab, 1, learned(:hillside))
      set_push(tab, Push { heading: 40.0, speed: 20.0, lean: 6.0 })
      tab.click("Let go")
    }
    :longest_report => {
      store_afternoon(tab, 1, all_but_last(learned(:hillside)))
      take_ride(tab, Push { heading: -3.0, speed: 20.0 })
      expect tab.has_text(css(".report"), "best afternoon")
    }
  }

  ready = Playback(Ride(:green, opening_push, grandma))
  rides = if scene == :longest_report { settled_rides(:hillside) } else { [] }
  for (width, height) in sideways_screens() {
    tab.resize(width, height)
    expect_controls_whole(tab, width, height)
    layout = layout_of(tab)
    for from_above in [false, true] {
      if scene == :first_visit {
        camera = shots.wanted(ready, [], layout, is_aiming: true, is_overhead: from_above)
        expect are_clear(cast.cast(ready, 0.0), camera, layout)
      }

      for settled in rides {
        camera = shots.wanted(settled, [], layout, is_overhead: from_above)
        expect are_clear(cast.child(settled), camera, layout) and (from_above or camera.zoom > 0.4)
      }
    }
  }
}
