// Drawings that stand on the map.
import gpu
import graphics as g
import shading { Quad, Rgba, Vec2, abs, direction, fract, sin, smoothstep, srgb, vec2 }
import ../art/scenery { Scenery }
import ../art/shapes { ground_line }
import ./atlas { Atlas, Tile }
import ./canvas { Canvas, sketched }

const shade = srgb(0x3f5a3c)

pub type Motion = still | swaying | hopping | spinning | bobbing

// `foot` is where it stands, and `size` is the width of its tile. With a `facing` of -1 it's
// mirrored. If it has a `root`, it's in pencil until the watercolor gets there and the real time is
// past `joined_at`.
pub data Sprite {
  tile: Tile,
  foot: Vec2,
  size: F32,
  root: Vec2? = none,
  facing: F32 = 1,
  motion: Motion = :still,
  shadow: F32 = 0,
  joined_at: F32 = -99,
}

pub fn of(thing: Scenery, foot: Vec2, size: F32, motion: Motion = :still) -> Sprite {
  Sprite { tile: atlas.scenery_tile(thing), foot, size, motion }
}

fn Sprite.painted(self, canvas: Canvas) -> F32 {
  root = @root else return 1
  canvas.painted(root) * smoothstep(0, 0.8, canvas.real_time - @joined_at)
}

pub fn draw(edit pass: g.RenderPass, sprites: gpu.Buffer<Sprite>, atlas: Atlas, canvas: Canvas) {
  pass.draw_quads(
    sprites,
    :premultiplied,
    sprite => sprite.quad(canvas.time, sprite.painted(canvas)),
    (pixel, sprite) => {
      color = atlas.sample(sprite.tile, pixel.uv, sprite.size / canvas.pixel)
      if color.a < 0.004 { return none }
      (sketched(color.rgb() / color.a) * color.a).with_alpha(color.a)
        .mix(color, sprite.painted(canvas))
    },
  )
}

pub fn draw_shadows(edit pass: g.RenderPass, sprites: gpu.Buffer<Sprite>, canvas: Canvas) {
  pass.draw_quads(
    sprites,
    :alpha,
    sprite => Quad.rectangle(
      sprite.foot + vec2(2, 0),
      vec2(1, 0.3) * sprite.size * sprite.shadow,
      0,
    ),
    (pixel, sprite) => shade.with_alpha(
      smoothstep(0.5, 0.4, (pixel.uv - 0.5).length()) * (0.08 + sprite.painted(canvas) * 0.24)
    ),
  )
}

// Only what has been painted is alive enough to move.
fn Sprite.quad(self, time: F32, life: F32) -> Quad {
  phase = @foot.x * 0.37 + @foot.y * 0.53
  var across = vec2(@facing, 0), down = vec2(0, 1), lift: F32 = 0
  match @motion {
    :still => {}
    :swaying => down.x = sin(time * 1.3 - @foot.x * 0.012 + sin(phase)) * 0.06 * life
    :hopping => {
      // An animal hops twice every few seconds, and now and then turns round.
      beat = fract(time * 0.17 + phase)
      lift = if beat < 0.1 { abs(sin(beat * 62.8)) * 3 * life } else { 0 }
      if fract((time * 0.17 + phase) / 3) < 0.333 and life > 0.5 { across.x = -@facing }
    }
    :spinning => {
      across = direction(phase + time * 0.7 * life)
      return Quad {
        center: @foot,
        across: across * @size / 2,
        down: across.perpendicular() * @size / 2,
      }
    }
    :bobbing => lift = sin(time * 2.5 + phase) * 1.6
  }

  center = @foot - vec2(0, lift) - down * (@size * (ground_line / 100 - 0.5))
  Quad { center, across: across * @size / 2, down: down * @size / 2 }
}
