// The small things that tell what's going on: a puzzled letter, a delivery, a house that has missed
// its post, and the flowers that each delivery plants.
import shading { Vec2, vec2 }
import ../curves
import ../grid
import ../lanes { Spot }
import ../logbook { Logbook }
import ../world { World }
import ./envelopes
import ./sprites { Sprite }

const heart_seconds: F32 = 2.5

// These are from the doorstep, and fill up in order.
pub const flower_beds = [vec2(-9, 9), vec2(9, 9), vec2(-16, 15), vec2(10, 19), vec2(-9, 20)]

pub fn flowers(logbook: Logbook) -> List<Sprite> {
  var planted = List<Sprite>()
  for gate, count in logbook.received {
    for bed in flower_beds[..min(count, flower_beds.size)] {
      planted.push(sprites.of(:flowers, curves.doorstep(grid.plot_of(gate)) + bed, 11, :swaying))
    }
  }

  planted
}

pub fn bubbles(world: World, zoom: F32) -> List<Sprite> {
  var all = world.logbook.missed.map(
    gate => sprites.of(:missed_letter, over_roof(gate), 30 * max(1 / zoom, 1).sqrt(), :bobbing)
  )
  for walker in world.walkers {
    if not walker.is_puzzled or walker.pause == 0 { continue }
    all.push(
      sprites.of(:question, envelopes.center_of(walker, world.post.lanes, zoom) + vec2(10, -11), 19)
    )
  }

  for ending in world.logbook.endings {
    gate = ending.gate else continue
    age = (F32(world.time) - ending.time) / heart_seconds
    if age >= 1 { continue }
    size = 24 * shading.smoothstep(-0.02, 0.12, age) * shading.smoothstep(1.02, 0.7, age)
    all.push(sprites.of(:heart, over_roof(gate) + vec2(0, 14 - age * 30), size))
  }

  all
}

pub fn over_roof(gate: Spot) -> Vec2 { curves.doorstep(grid.plot_of(gate)) - vec2(0, 32) }
