// The houses, gardens, woods and mills, and the smoke from their chimneys.
import gpu
import graphics as g
import math { tau }
import shading { Quad, Vec2, direction, fract, random, sin, smoothstep, vec2, white }
import ../art/scenery { Scenery, house_styles }
import ../curves
import ../gardens { Garden, house_size }
import ../grid { Plot }
import ../pictures { Address }
import ../village { Land }
import ../world { World }
import ./atlas { Atlas, picture_tile }
import ./canvas { Canvas }
import ./sprites { Motion, Sprite }

const puffs_per_chimney = 3
const never_joined: F32 = 1e9

data Puff { chimney: Vec2, phase: F32 }

pub type Props { standing: gpu.Buffer<Sprite>, smoke: gpu.Buffer<Puff> }

// The plots come in rows from the top, so nearer things are drawn over farther ones.
pub fn Props.new(world: World) -> Props {
  var standing = List<Sprite>(), smoke = List<Puff>()
  for plot, land in world.village.plots {
    joined_at = world.lane_since(grid.gate(plot))
    standing.append(things_on(plot, land, joined_at))
    if land is not :house(_) or joined_at is none or random(plot + 3000) < 0.55 { continue }
    for k in 0..puffs_per_chimney {
      smoke.push(Puff {
        chimney: Garden(plot).chimney(),
        phase: random(plot) + F32(k) / puffs_per_chimney,
      })
    }
  }

  Props { standing: gpu.Buffer.of(standing), smoke: gpu.Buffer.of(smoke) }
}

fn things_on(plot: Plot, land: Land, joined_at: F32?) -> List<Sprite> {
  (center, doorstep) = (grid.center(plot), curves.doorstep(plot))
  match land {
    :house(address) => homestead(plot, address)
      .map(thing => Sprite { ..thing, joined_at: joined_at else never_joined })
    :post_office => [Sprite { ..prop(:post_office, doorstep + vec2(0, 2), 92), shadow: 1 }]
    :windmill => [
      Sprite { ..prop(:mill, doorstep, 62), shadow: 0.6 },
      Sprite { ..prop(:sails, doorstep - vec2(0, 37), 62, :spinning), root: doorstep },
    ]
    :wood => thicket(plot)
    :field => if random(plot + 50) < 0.5 {
      [Sprite { ..prop(:haystack, doorstep + vec2(12, 0), 24), shadow: 0.8 }]
    } else {
      []
    }
    :pond => [
      prop(:reeds, center + vec2(-32, 6), 22, :swaying),
      prop(:reeds, center + vec2(22, 25), 18, :swaying),
    ]
    :river => if random(plot + 50) < 0.25 {
      [prop(:boat, center + vec2(0, 8), 26, :bobbing)]
    } else {
      []
    }
  }
}

fn prop(thing: Scenery, foot: Vec2, size: F32, motion: Motion = :still) -> Sprite {
  Sprite { ..sprites.of(thing, foot, size, motion), root: foot }
}

fn homestead(plot: Plot, address: Address) -> List<Sprite> {
  garden = Garden(plot)
  style = house_styles[(random(plot + 5000) * 4).to_int_clamped(0, 3)]
  house = Sprite { ..prop(style, garden.doorstep, house_size), facing: garden.facing, shadow: 0.95 }
  [
    house,
    Sprite { ..house, tile: picture_tile(address.door), size: 23, shadow: 0 },
    Sprite {
      ..house,
      tile: picture_tile(address.tree),
      foot: garden.tree(),
      size: 40,
      motion: :swaying,
      shadow: 0.6,
    },
    Sprite {
      ..house,
      tile: picture_tile(address.animal),
      foot: garden.animal(),
      size: 27,
      motion: :hopping,
      shadow: 0.8,
    },
  ]
}

fn thicket(plot: Plot) -> List<Sprite> {
  bushes = List.filled_by(6, k => {
    offset = direction(F32(k) * tau / 5 + F32(plot))
      * (if k == 5 { 0 } else { 21 + random(plot + k) * 10 })
    size = 28 + random(plot * 7 + k) * 14
    Sprite { ..prop(:bush, grid.center(plot) + offset + vec2(0, 10), size, :swaying), shadow: 0.95 }
  })

  bushes.sorted_by(bush => bush.foot.y)
}

pub fn Props.draw(self, edit pass: g.RenderPass, atlas: Atlas, canvas: Canvas) {
  sprites.draw_shadows(edit pass, @standing, canvas)
  sprites.draw(edit pass, @standing, atlas, canvas)
  pass.draw_quads(
    @smoke,
    :alpha,
    puff => {
      age = puff.age(canvas.time)
      Quad.square(
        puff.chimney + vec2(age * 10 + sin(age * 6 + puff.phase) * 2, age * -20),
        2 + age * 4.5,
      )
    },
    (pixel, puff) => {
      strength = 1 - puff.age(canvas.time)
      white.with_alpha(smoothstep(0.5, 0.38, (pixel.uv - 0.5).length()) * strength * 0.8)
    },
  )
}

fn Puff.age(self, time: F32) -> F32 { fract(time * 0.22 + @phase) }
