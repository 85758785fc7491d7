test "a drag or a zoom keeps the same place under the pointer" {
  var camera = Camera()
  held = camera.on_map(vec2(300, 200))
  camera.follow(Motion { x: 340.0, y: 190.0, dx: 40.0, dy: -10.0, scale: 1.5 })
  expect (camera.in_window(held) - vec2(340, 190)).length() < 0.01 and camera.scale > 1.6
}

test "zooming all the way out shows the whole map, and dragging can't lose it" {
  var camera = Camera()
  camera.follow(Motion { x: 0.0, y: 0.0, dx: 1e6, dy: 1e6 })
  expect camera.center == Vec2.zero()
  camera.zoom(0.0)
  (low, high) = (camera.in_window(Vec2.zero()), camera.in_window(grid.size))
  expect low.x > 0 and low.y > -20 and high.x < 1280 and high.y < 820
  camera.zoom(1e9)
  expect camera.scale == closest
}
