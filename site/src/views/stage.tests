import test_tabs { BrowserTab, TestColor, css, wait }
import ../measures {
  are_clear, caught_gold, color_of, cushioned_blue, expect_apart, layout_of, pixel_of, screens,
}
import ../rules/afternoon { Afternoon }
import ../rules/goal { Goal, Relative, Side }
import ../rules/park { Park }
import ../rules/push { Push, opening_push }
import ../rules/ride { Ride }
import ../rules/samples {
  all_but_last, catch_then_hedge, catching, dash_at_grandma, feeble, grandma, learned,
  saved_afternoon,
}
import ../scene/camera { on_ground }
import ../scene/cast
import ../scene/playback { Playback }
import ../steps { begin_in, open_on_phone, open_park, set_push, store_afternoon, take_ride }
import ../words

with test_tabs

fn point_toward(tab: BrowserTab, place: Point) {
  pixel = pixel_of(tab, shots.aiming(grandma), place)
  tab.point_at(css("canvas"), pixel.x, pixel.y)
}

test "a drag on the park aims at the ground under it, until it's let go" {
  tab = open_park()
  wait(1s)
  point_toward(tab, grandma.place())
  expect tab.value("Heading") == "0"
  tab.pointer_down()
  expect tab.value("Heading") == "-12"
  point_toward(tab, vec2(5.0, 2.0))
  expect tab.value("Heading") == "40"
  tab.pointer_up()
  point_toward(tab, grandma.place())
  expect tab.value("Heading") == "40"
}

test "a drag that's still going when she's let go doesn't steer her, or hide how it ended" {
  tab = open_park()
  wait(1s)
  point_toward(tab, vec2(0.0, 10.0))
  tab.pointer_down()
  tab.press_in("Let go", "enter")
  wait(2s)
  point_toward(tab, vec2(5.0, 10.0))
  wait(5s)
  point_toward(tab, vec2(4.0, 10.0))
  expect tab.texts(css(".report h2")) == ["Caught"] and tab.value("Heading") == "0"
}

// The camera as the page fits it while the player aims, once the welcome card has gone.
fn fitted(take camera: Camera, goal: Goal, layout: Layout, park: Park = :green) -> Camera {
  shots.clear_of(layout.top_panels, camera, park, goal, layout.size)
}

// Whether a place is on the canvas, with nothing lying over it.
fn can_be_seen(place: Point, camera: Camera, layout: Layout, park: Park = :green) -> Bool {
  pixel = Lens(camera, layout.size).see(on_ground(park, place))?.pixel else return false
  dot = page.Rect { x: pixel.x, y: pixel.y, width: 1.0, height: 1.0 }
  dot.overlaps(page.Rect { x: 0.0, y: 0.0, width: layout.size.x, height: layout.size.y })
    and not (layout.top_panels + layout.low_panels).any(panel => panel.overlaps(dot))
}

test "the last relative isn't hidden behind the panel on a phone" {
  tab = open_park()
  tab.resize(360, 640)
  tab.store(:local, "afternoon", saved_afternoon)
  wait(3s)

  // An earlier catch has left its mark at her feet.
  (mia, layout) = (Goal { relative: :sister, side: :left }, layout_of(tab))
  camera = fitted(shots.aiming(mia), mia, layout)
  expect color_of(tab, camera, Ride(:green, catching(mia), mia).end().front()) == caught_gold
  expect can_be_seen(mia.place(), camera, layout)
}

test "every relative and hedge can be seen while aiming, in both views and on any screen" {
  set_time_limit(300s)
  (width, height) =
    each((320, 568), (360, 640), (390, 664), (568, 320), (740, 320), (844, 390), (1024, 600))
  tab = open_park()
  tab.resize(width, height)
  park = each(Park.all)
  var afternoon = Afternoon(park)

  // The panel grows a line once she has learned, so this goes on for two rides more.
  for _ in 0..14 {
    store_afternoon(tab, 1, afternoon)
    (goal, layout) = (afternoon.goal(), layout_of(tab))
    ends = afternoon.rides.map(entry => entry.replay(park).end().front())
    from_above = shots.overhead(park, ends + [goal.hedge()], layout.size)
    for shot in [shots.aiming(goal), from_above] {
      camera = fitted(shot, goal, layout, park: park)
      for place in [goal.place(), goal.hedge()] {
        expect can_be_seen(place, camera, layout, park: park)
      }
    }

    _ = afternoon.let_go(catching(goal, park: park))
  }
}

test "from above, the report covers neither the child nor the hedge that stopped her" {
  set_time_limit(120s)
  tab = open_park()
  for push in catch_then_hedge { take_ride(tab, push) }
  tab.click("From above")
  wait(4s)

  rides = [
    Ride(:green, opening_push, grandma),
    Ride(:green, catch_then_hedge[1], Goal { ..grandma, side: :right }),
  ]
  (settled, layout) = (Playback { ride: rides[1], seconds: 99.0 }, layout_of(tab))
  camera = shots.wanted(settled, rides.map(ride => ride.end().front()), layout, is_overhead: true)
  expect color_of(tab, camera, rides[1].end().front()) == cushioned_blue
  expect are_clear(cast.cast(settled, 0.0), camera, layout)
}

// To each goal: a catch, a fall at the start, a dash at the relative, and the widest curves.
fn settled_rides(park: Park) -> List<Playback> {
  var rides = List<Playback>()
  for relative in Relative.all {
    for side in Side.all {
      goal = Goal { relative, side }
      for push in [
        catching(goal, park: park),
        feeble,
        Push { heading: goal.bearing(), speed: 20.0 },
        Push { heading: -40.0, speed: 20.0, lean: -6.0 },
        Push { heading: 40.0, speed: 20.0, lean: 6.0 },
      ] {
        rides.push(Playback { ride: Ride(park, push, goal), seconds: 99.0 })
      }
    }
  }

  rides
}

test "no panel covers her once any ride has settled, in either view and on any screen" {
  set_time_limit(180s)
  tab = open_park()

  // A finished afternoon, a long report and a notice leave the least room.
  (park, is_crowded) = (each(Park.all), each(false, true))
  store_afternoon(tab, 1, if is_crowded { learned(park) } else { Afternoon(park) })
  tab.set_storage_full(is_crowded)

  take_ride(tab, dash_at_grandma)
  rides = settled_rides(park)
  all_ends = rides.map(settled => settled.ride.end().front())
  for (width, height) in screens {
    tab.resize(width, height)
    layout = layout_of(tab)
    for i, settled in rides {
      behind = shots.wanted(settled, [], layout)
      expect are_clear(cast.child(settled), behind, layout) and behind.zoom > 0.4
      for ends in [all_ends[i..i + 1], all_ends[..]] {
        above = shots.wanted(settled, ends, layout, is_overhead: true)
        expect are_clear(cast.child(settled), above, layout)
      }
    }
  }
}

test "from behind, she's painted clear of the report on the smallest screens" {
  set_time_limit(120s)
  tab = open_park()
  settled = Playback { ride: Ride(:green, dash_at_grandma, grandma), seconds: 99.0 }

  coat = on_ground(:green, settled.bicycle().place.mix(settled.bicycle().front(), 0.28), above: 0.7)
  take_ride(tab, settled.ride.push)
  for (width, height) in [(320, 568), (568, 320)] {
    tab.resize(width, height)
    wait(4s)
    layout = layout_of(tab)
    camera = shots.wanted(settled, [], layout)
    pixel = Lens(camera, layout.size).see(coat)?.pixel else panic("it's in front")
    color = tab.color_at(css("canvas"), pixel.x, pixel.y)
    expect color.r > 240 and color.g > 190 and color.b < 60
    expect are_clear(cast.child(settled), camera, layout)
  }
}

test "at 320 by 568, the first screen shows the child, her bicycle and Grandma" {
  set_time_limit(120s)
  tab = open_park()
  tab.resize(320, 568)
  wait(3s)
  (ready, layout) = (Playback(Ride(:green, opening_push, grandma)), layout_of(tab))
  camera = shots.wanted(ready, [], layout, is_aiming: true)
  pixel = Lens(camera, layout.size).see(on_ground(:green, grandma.place(), above: 1.1))?.pixel
    else panic("it's in front")
  expect tab.color_at(css("canvas"), pixel.x, pixel.y)
    == TestColor { r: 176, g: 88, b: 159, a: 255 }
  expect are_clear(cast.cast(ready, 0.0), camera, layout)
}

// The goal's panel, the sliders with their words, and the main button are all in the window.
fn expect_controls_whole(tab: BrowserTab, width: Int, height: Int) {
  for box in tab.bounding_boxes(css(".panel, .controls, .slider > *, .go")) {
    expect 0.0 <= box.x and box.x + box.width <= F64(width)
    expect 0.0 <= box.y and box.y + box.height <= F64(height)
  }

  // The owner accepts that the buttons may overlap the goal's panel at about 834 across.
  corners: List<Text> = if 820 < width <= 860 and height > 500 {
    [".progress", ".tools"]
  } else {
    [".progress, .tools"]
  }

  for corner in corners {
    expect_apart(tab.bounding_boxes(css("{corner}, .panel:not(.progress), .slider > *, .go")))
  }

  expect not tab.overflows_horizontally(css("html, .progress, .slider, .slider b, .go"))
}

test "on a small phone held sideways, the controls show whole, and no panel covers anyone" {
  set_time_limit(180s)
  (width, height) = each((568, 320), (640, 360), (740, 320))
  tab = open_on_phone(width, height)
  expect_controls_whole(tab, width, height)
  (ready, first) = (Playback(Ride(:green, opening_push, grandma)), layout_of(tab))
  expect are_clear(cast.cast(ready, 0.0), shots.wanted(ready, [], first, is_aiming: true), first)

  for button in ["Let go", "Skip to the end"] {
    tab.tap(button)
    wait(1s)
  }

  expect tab.texts(css(".report h2, .go")) == ["Caught", "Next ride"]
  expect_controls_whole(tab, width, height)
  (settled, after) = (Playback { ..ready, seconds: 99.0 }, layout_of(tab))
  expect are_clear(cast.child(settled), shots.wanted(settled, [], after), after)
}

// These lie on both sides of each size at which the layout changes.
fn sideways_screens() -> List<(Int, Int)> {
  [568, 640, 641, 740, 820, 821, 1024].flat_map(
    width => [320, 360, 439, 500, 501, 541].map(height => (width, height))
  )
}

type Scene = first_visit | widest_readings | longest_report

test "on any screen held sideways, the controls show whole with nothing to scroll, and so does she" {
  set_time_limit(180s)
  tab = if each("touch", "mouse") == "touch" { open_on_phone(568, 320) } else { open_park() }
  scene = each(Scene.all)
  match scene {
    :first_visit => {}
    :widest_readings => {
      store_afternoon(tab, 1, learned(:hillside))
      set_push(tab, Push { heading: 40.0, speed: 20.0, lean: 6.0 })
      tab.click("Let go")
    }
    :longest_report => {
      store_afternoon(tab, 1, all_but_last(learned(:hillside)))
      take_ride(tab, Push { heading: -3.0, speed: 20.0 })
      expect tab.has_text(css(".report"), "best afternoon")
    }
  }

  ready = Playback(Ride(:green, opening_push, grandma))
  rides = if scene == :longest_report { settled_rides(:hillside) } else { [] }
  for (width, height) in sideways_screens() {
    tab.resize(width, height)
    expect_controls_whole(tab, width, height)
    layout = layout_of(tab)
    for from_above in [false, true] {
      if scene == :first_visit {
        camera = shots.wanted(ready, [], layout, is_aiming: true, is_overhead: from_above)
        expect are_clear(cast.cast(ready, 0.0), camera, layout)
      }

      for settled in rides {
        camera = shots.wanted(settled, [], layout, is_overhead: from_above)
        expect are_clear(cast.child(settled), camera, layout) and (from_above or camera.zoom > 0.4)
      }
    }
  }
}

test "the first screen shows everyone, however she's aimed, in either view and on any screen" {
  set_time_limit(120s)
  tab = open_park()
  park = each(Park.all)
  if park != :green { begin_in(tab, words.park_title(park)) }
  if each("first visit", "with a notice") == "with a notice" {
    tab.store(:local, "afternoon", "scribble")
    tab.reload()
  }

  for (width, height) in screens {
    tab.resize(width, height)
    layout = layout_of(tab)
    for from_above in [false, true] {
      cameras = [-1.0, 0.0, 1.0].map(side => {
        push = Push { heading: 40.0 * side, speed: 13.0, lean: -6.0 * side }
        ready = Playback(Ride(park, push, grandma))
        camera = shots.wanted(ready, [], layout, is_aiming: true, is_overhead: from_above)
        expect are_clear(cast.cast(ready, 0.0), camera, layout)
        camera
      })

      // A camera that moved with the aim would pull the ground from under a drag.
      expect cameras.all(camera => camera == cameras[0])
      expect cameras[0].zoom > if from_above { 0.25 } else { 0.5 }
    }
  }
}
