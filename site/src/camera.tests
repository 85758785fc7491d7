test "a drag or a zoom keeps the same place under the pointer" {
  var camera = Camera()
  held = camera.on_map(vec2(300, 200))
  camera.follow(Motion { x: 340.0, y: 190.0, dx: 40.0, dy: -10.0, scale: 1.5 })
  expect (camera.in_window(held) - vec2(340, 190)).length() < 0.01 and camera.scale > 1.6
}

test "zooming all the way out shows the whole map, and dragging can't lose it" {
  var camera = Camera()
  camera.follow(Motion { x: 0.0, y: 0.0, dx: 1e6, dy: 1e6 })
  expect camera.center == Vec2.zero()
  camera.zoom(0.0)
  (low, high) = (camera.in_window(Vec2.zero()), camera.in_window(grid.size))
  expect low.x > 0 and low.y > -20 and high.x < 1280 and high.y < 820
  camera.zoom(1e9)
  expect camera.scale == closest
}

// Covers are laid on a coarse grid, so that they often touch, and often leave little.
type Twentieths = Int where 0 <= it <= 20

test "a ring comes to rest in the clear, and is only shrunk if it has to be" (
  corners: [(Twentieths, Twentieths, Twentieths, Twentieths); 4],
  closeness: Twentieths,
) {
  var camera = Camera()
  camera.resize(vec2(400, 400))
  camera.zoom(0.5 + F64(closeness) / 4)
  covers = corners.map(((left, top, across, down)) => {
    low = vec2(F32(left), F32(top)) * 20
    Area { low, high: low + vec2(F32(across + 1), F32(down + 1)) * 20 }
  })

  var broadest: F32 = 0
  for x in 0..20 {
    for y in 0..20 {
      low = vec2(F32(x), F32(y)) * 20
      while is_clear(Area { low, high: low + broadest + 20 }, covers) { broadest += 20 }
    }
  }

  (at, scale) = (vec2(300, 1900), camera.scale)
  camera.bring_into_view(at, 25, covers)
  camera.glide(60)
  (pixel, reach) = (camera.in_window(at), 25 * camera.scale)
  expect camera.scale <= scale
    and is_clear(Area { low: pixel - reach, high: pixel + reach }, covers) == (broadest > 0)
  if 50 * scale + 12 <= broadest { expect camera.scale == scale }
}

fn is_clear(square: Area, covers: [Area]) -> Bool {
  min(square.low.x, square.low.y) >= 0
    and max(square.high.x, square.high.y) <= 400
    and not covers.any(cover => cover.overlaps(square))
}
