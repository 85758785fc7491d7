// The small things that tell what's going on: a puzzled letter, a delivery, a house that has missed
// its post, the flowers that each delivery plants, and a new star.
import math { tau }
import shading { Vec2, direction, smoothstep, vec2 }
import ../curves
import ../grid
import ../lanes { Spot, office }
import ../logbook { Logbook }
import ../world { World }
import ./envelopes
import ./sprites { Sprite }

const heart_seconds: F32 = 2.5
const celebration_seconds: F32 = 6
const sparks = 12

// These are from the doorstep, and fill up in order.
pub const flower_beds = [vec2(-9, 9), vec2(9, 9), vec2(-16, 15), vec2(10, 19), vec2(-9, 20)]

pub fn flowers(logbook: Logbook) -> List<Sprite> {
  var planted = List<Sprite>()
  for gate, count in logbook.received {
    for bed in flower_beds[..min(count, flower_beds.size)] {
      planted.push(sprites.of(:flowers, curves.doorstep(grid.plot_of(gate)) + bed, 11, :swaying))
    }
  }

  planted
}

pub fn bubbles(world: World, zoom: F32) -> List<Sprite> {
  var all = world.logbook.missed.map(
    gate => sprites.of(:missed_letter, over_roof(gate), 30 * max(1 / zoom, 1).sqrt(), :bobbing)
  )
  for walker in world.walkers {
    if not walker.is_puzzled or walker.pause == 0 { continue }
    all.push(
      sprites.of(:question, envelopes.center_of(walker, world.post.lanes, zoom) + vec2(10, -11), 19)
    )
  }

  for ending in world.logbook.endings {
    gate = ending.gate else continue
    age = (F32(world.time) - ending.time) / heart_seconds
    if age >= 1 { continue }
    size = 24 * smoothstep(-0.02, 0.12, age) * smoothstep(1.02, 0.7, age)
    all.push(sprites.of(:heart, over_roof(gate) + vec2(0, 14 - age * 30), size))
  }

  all
}

pub fn over_roof(gate: Spot) -> Vec2 { curves.doorstep(grid.plot_of(gate)) - vec2(0, 32) }

// The village's stars rise over the office, in a spreading ring of small ones.
pub fn celebration(world: World, zoom: F32) -> List<Sprite> {
  age = (F32(world.real_time) - (world.celebrated_at else return [])) / celebration_seconds
  if age >= 1 { return [] }
  size = 48 * max(1 / zoom, 1) * smoothstep(-0.01, 0.08, age) * smoothstep(1.01, 0.85, age)
  (middle, stars) = (over_office(), world.score.stars())
  List.filled_by(sparks, k => {
    outward = direction(F32(k) * tau / sparks + age * 2) * (2 + age * 2)
    sprites.of(:star, middle + outward * size, size * 0.4)
  })
    + List.filled_by(stars, k => {
      sprites.of(:star, middle + vec2(F32(k) - F32(stars - 1) / 2, 0) * size, size)
    })
}

pub fn over_office() -> Vec2 { over_roof(office) - vec2(0, 46) }
