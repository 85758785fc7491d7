// The lanes, their bridges and the garden paths, and the watercolor that spreads from them.
import gpu
import graphics as g
import shading { Quad, Rgba, abs, fract, noise, saturate, smoothstep, srgb, white }
import ../curves { Curve }
import ../grid
import ../lanes { Lanes, Spot, office, spot_count }
import ../world { World }
import ./canvas { Canvas, pen }
import ./ribbon { Point }

const sand = srgb(0xf7e9c4)
const verge = srgb(0xa58a5c)
const planks = srgb(0xc9975f)

data Road { curve: Curve, radius: F32, laid_at: F32, is_bridge: Bool = false }

pub type Roads { all: gpu.Buffer<Road> }

pub fn Roads.new(world: World) -> Roads {
  lanes = world.post.lanes
  loads = houses_beyond(lanes)
  var roads = List<Road>()
  for spot in grid.all_spots() {
    laid_at = world.lane_since(spot) else continue
    if lanes.houses[spot] is not none {
      roads.push(Road { curve: curves.garden_path(lanes, spot), radius: 2.2, laid_at })
    }

    // A lane is wider the more houses it serves.
    curve = curves.lane_to(lanes, spot)
    radius = 4.2 + F32(loads[spot]).pow(0.36) * 0.9
    roads.push(Road { curve, radius, laid_at, is_bridge: crosses_river(world, spot) })
  }

  Roads { all: gpu.Buffer.of(roads) }
}

fn houses_beyond(lanes: Lanes) -> List<Int> {
  var counts = List.filled(spot_count, 0)
  for home, route in lanes.routes {
    if lanes.houses[home] is none { continue }
    for spot in route { counts[spot] += 1 }
  }

  counts
}

// The river passes under an edge if the plots on both sides of that edge are the river's.
fn crosses_river(world: World, spot: Spot) -> Bool {
  before = world.post.lanes.before(spot) else return false
  middle = grid.place(before).mix(grid.place(spot), 0.5)
  world.village.river.count(plot => (grid.center(plot) - middle).length() < 85) == 2
}

// Each lane wets a round patch of paper, which grows for a moment after the lane is laid.
pub fn Roads.wet_paper(self, edit pass: g.RenderPass, real_time: F32) {
  pass.draw_quads(
    @all,
    :max,
    road => Quad.square(
      road.curve.end,
      1 + 180 * saturate((real_time - road.laid_at) * 0.7).sqrt(),
    ),
    (pixel, _) => (white * smoothstep(0.5, 0.05, (pixel.uv - 0.5).length())).opaque(),
  )
}

// All the verges go down before any sand, so that no line is left across a junction.
pub fn Roads.draw(self, edit pass: g.RenderPass, canvas: Canvas) {
  ribbon.draw(
    edit pass,
    @all,
    road => (road.curve, road.radius + 3 + canvas.pixel),
    (point, road) => verge.with_alpha(canvas.cover(road.outside(point) - 0.9)),
  )
  ribbon.draw(
    edit pass,
    @all,
    road => (road.curve, road.radius + 4 + canvas.pixel),
    (point, road) => road.surface(point, canvas),
  )
}

fn Road.outside(self, point: Point) -> F32 {
  point.distance() - @radius + noise(point.at / 8) - 0.5
}

fn Road.surface(self, point: Point, canvas: Canvas) -> Rgba {
  if @is_bridge and abs(point.along - 0.5) < 0.38 {
    outside = abs(point.across) - @radius - 3
    gap = smoothstep(0.3, 0.1, fract(point.along * 14)) * 0.5
    return planks.mix(pen, max(gap, canvas.cover(-outside - 1.4))).with_alpha(canvas.cover(outside))
  }

  (sand * (0.94 + noise(point.at / 3) * 0.1)).with_alpha(canvas.cover(@outside(point)))
}
