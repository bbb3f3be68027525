// Whoever has to be seen is on the canvas, and no panel covers them.
import page
import test_tabs { TestColor, css, wait }
import ./measures {
  are_clear, caught_gold, color_of, cushioned_blue, layout_of, screens, settled_rides,
}
import ./rules/afternoon { Afternoon }
import ./rules/goal { Goal }
import ./rules/park { Park, Point }
import ./rules/push { Push, opening_push }
import ./rules/ride { Ride }
import ./rules/samples {
  catch_then_hedge, catching, dash_at_grandma, grandma, learned, saved_afternoon,
}
import ./scene/camera { Camera, Lens, on_ground }
import ./scene/cast
import ./scene/framing { Layout }
import ./scene/playback { Playback }
import ./scene/shots
import ./steps { begin_in, open_park, store_afternoon, take_ride }
import ./words

with test_tabs

test "at 320 by 568, the first screen shows the child, her bicycle and Grandma" {
  set_time_limit(120s)
  tab = open_park()
  tab.resize(320, 568)
  wait(3s)
  (ready, layout) = (Playback(Ride(:green, opening_push, grandma)), layout_of(tab))
  camera = shots.wanted(ready, [], layout, is_aiming: true)
  pixel = Lens(camera, layout.size).see(on_ground(:green, grandma.place(), above: 1.1))?.pixel
    else panic("it's in front")
  expect tab.color_at(css("canvas"), pixel.x, pixel.y)
    == TestColor { r: 176, g: 88, b: 159, a: 255 }
  expect are_clear(cast.cast(ready, 0.0), camera, layout)
}

test "the first screen shows everyone, however she's aimed, in either view and on any screen" {
  set_time_limit(120s)
  tab = open_park()
  park = each(Park.all)
  if park != :green { begin_in(tab, words.park_title(park)) }
  if each("first visit", "with a notice") == "with a notice" {
    tab.store(:local, "afternoon", "scribble")
    tab.reload()
  }

  for (width, height) in screens {
    tab.resize(width, height)
    layout = layout_of(tab)
    for from_above in [false, true] {
      cameras = [-1.0, 0.0, 1.0].map(side => {
        push = Push { heading: 40.0 * side, speed: 13.0, lean: -6.0 * side }
        ready = Playback(Ride(park, push, grandma))
        camera = shots.wanted(ready, [], layout, is_aiming: true, is_overhead: from_above)
        expect are_clear(cast.cast(ready, 0.0), camera, layout)
        camera
      })

      // A camera that moved with the aim would pull the ground from under a drag.
      expect cameras.all(camera => camera == cameras[0])
      expect cameras[0].zoom > if from_above { 0.25 } else { 0.5 }
    }
  }
}

// The camera as the page fits it while the player aims, once the welcome card has gone.
fn fitted(take camera: Camera, goal: Goal, layout: Layout, park: Park = :green) -> Camera {
  framing.below_top_panels(shots.goal_tops(park, goal), camera, layout, shots.name_room)
}

// Whether a place is on the canvas, with nothing lying over it.
fn can_be_seen(place: Point, camera: Camera, layout: Layout, park: Park = :green) -> Bool {
  pixel = Lens(camera, layout.size).see(on_ground(park, place))?.pixel else return false
  dot = page.Rect { x: pixel.x, y: pixel.y, width: 1.0, height: 1.0 }
  dot.overlaps(page.Rect { x: 0.0, y: 0.0, width: layout.size.x, height: layout.size.y })
    and not (layout.top_panels + layout.low_panels).any(panel => panel.overlaps(dot))
}

test "the last relative isn't hidden behind the panel on a phone" {
  tab = open_park()
  tab.resize(360, 640)
  tab.store(:local, "afternoon", saved_afternoon)
  wait(3s)

  // An earlier catch has left its mark at her feet.
  (mia, layout) = (Goal { relative: :sister, side: :left }, layout_of(tab))
  camera = fitted(shots.aiming(mia), mia, layout)
  expect color_of(tab, camera, Ride(:green, catching(mia), mia).end().front()) == caught_gold
  expect can_be_seen(mia.place(), camera, layout)
}

test "every relative and hedge can be seen while aiming, in both views and on any screen" {
  set_time_limit(300s)
  (width, height) =
    each((320, 568), (360, 640), (390, 664), (568, 320), (740, 320), (844, 390), (1024, 600))
  tab = open_park()
  tab.resize(width, height)
  park = each(Park.all)
  var afternoon = Afternoon(park)

  // The panel grows a line once she has learned, so this goes on for two rides more.
  for _ in 0..14 {
    store_afternoon(tab, 1, afternoon)
    (goal, layout) = (afternoon.goal(), layout_of(tab))
    ends = afternoon.rides.map(entry => entry.replay(park).end().front())
    from_above = shots.overhead(park, ends + [goal.hedge()], layout.size)
    for shot in [shots.aiming(goal), from_above] {
      camera = fitted(shot, goal, layout, park: park)
      for place in [goal.place(), goal.hedge()] {
        expect can_be_seen(place, camera, layout, park: park)
      }
    }

    _ = afternoon.let_go(catching(goal, park: park))
  }
}

test "from above, the report covers neither the child nor the hedge that stopped her" {
  set_time_limit(120s)
  tab = open_park()
  for push in catch_then_hedge { take_ride(tab, push) }
  tab.click("From above")
  wait(4s)

  rides = [
    Ride(:green, opening_push, grandma),
    Ride(:green, catch_then_hedge[1], Goal { ..grandma, side: :right }),
  ]
  (settled, layout) = (Playback { ride: rides[1], seconds: 99.0 }, layout_of(tab))
  camera = shots.wanted(settled, rides.map(ride => ride.end().front()), layout, is_overhead: true)
  expect color_of(tab, camera, rides[1].end().front()) == cushioned_blue
  expect are_clear(cast.cast(settled, 0.0), camera, layout)
}

test "from behind, she's painted clear of the report on the smallest screens" {
  set_time_limit(120s)
  tab = open_park()
  settled = Playback { ride: Ride(:green, dash_at_grandma, grandma), seconds: 99.0 }

  coat = on_ground(:green, settled.bicycle().place.mix(settled.bicycle().front(), 0.28), above: 0.7)
  take_ride(tab, settled.ride.push)
  for (width, height) in [(320, 568), (568, 320)] {
    tab.resize(width, height)
    wait(4s)
    layout = layout_of(tab)
    camera = shots.wanted(settled, [], layout)
    pixel = Lens(camera, layout.size).see(coat)?.pixel else panic("it's in front")
    color = tab.color_at(css("canvas"), pixel.x, pixel.y)
    expect color.r > 240 and color.g > 190 and color.b < 60
    expect are_clear(cast.child(settled), camera, layout)
  }
}

test "no panel covers her once any ride has settled, in either view and on any screen" {
  set_time_limit(180s)
  tab = open_park()

  // A finished afternoon, a long report and a notice leave the least room.
  (park, is_crowded) = (each(Park.all), each(false, true))
  store_afternoon(tab, 1, if is_crowded { learned(park) } else { Afternoon(park) })
  tab.set_storage_full(is_crowded)

  take_ride(tab, dash_at_grandma)
  rides = settled_rides(park)
  all_ends = rides.map(settled => settled.ride.end().front())
  for (width, height) in screens {
    tab.resize(width, height)
    layout = layout_of(tab)
    for i, settled in rides {
      behind = shots.wanted(settled, [], layout)
      expect are_clear(cast.child(settled), behind, layout) and behind.zoom > 0.4
      for ends in [all_ends[i..i + 1], all_ends[..]] {
        above = shots.wanted(settled, ends, layout, is_overhead: true)
        expect are_clear(cast.child(settled), above, layout)
      }
    }
  }
}
