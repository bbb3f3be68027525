import vectors { vec3 }
import ./figure { ball }

const level = Camera { target: vec3(0.0, 0.0, 0.0), heading: 0.0, pitch: 0.0, distance: 10.0 }

const corners = Layout {
  size: vec2(600.0, 400.0),
  top_panels: [Rect { x: 0.0, y: 0.0, width: 200.0, height: 100.0 }],
  low_panels: [Rect { x: 380.0, y: 250.0, width: 220.0, height: 150.0 }],
}

fn balloon(x: Int, z: Int) -> Figure {
  base = vec3(F64(x), 0.0, F64(z))
  Figure { base, radius: 0.5, rods: [ball(base, 1.0, "red")] }
}

test "the camera is left alone if the figure is already clear, or there's no gap" {
  expect showing([balloon(0, 0)], level, corners) == level
  covered = Layout { ..corners, top_panels: [Rect { x: 0.0, y: 0.0, width: 600.0, height: 400.0 }] }
  expect showing([balloon(0, 0)], level, covered) == level
}

test "the whole picture stays on the canvas, wherever the figure is" {
  camera = showing([balloon(each(-6..7), each(-4..5))], level, corners)
  spare = corners.size * (1.0 - camera.zoom) - camera.corner
  expect [camera.corner.x, camera.corner.y, spare.x, spare.y].all(edge => edge > -1e-9)
}
