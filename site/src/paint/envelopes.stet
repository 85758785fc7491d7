// The letters, which are envelopes on legs.
import gpu
import graphics as g
import math { tau }
import shading {
  Quad, Rgb, Rgba, Vec2, abs, direction, fract, saturate, sin, smoothstep, srgb, transparent, vec2,
  white,
}
import ../lanes { Lanes, office }
import ../walkers { Walker }
import ./atlas { Atlas, Tile, picture_tile }
import ./canvas { Canvas, box_distance, pen }

const half_size = vec2(17, 10)
const leg_length: F32 = 6
const picture_size: F32 = 11
const reach: F32 = 22
const stripe_red = srgb(0xdf4a3c)
const stripe_blue = srgb(0x3a66c4)

// `stride` is the angle that the legs have reached in their cycle.
data Envelope { center: Vec2, scale: F32, stride: F32, door: Tile, animal: Tile, tree: Tile }

// The middle of a letter's envelope, which is above the place where it stands.
pub fn center_of(walker: Walker, lanes: Lanes, zoom: F32) -> Vec2 {
  walker.place(lanes) - vec2(0, (half_size.y + leg_length - 2) * scale_of(walker, zoom))
}

// A letter shrinks to go through a door, and is drawn larger than life on a distant map.
pub fn scale_of(walker: Walker, zoom: F32) -> F32 {
  from_door = if walker.is_on_last_leg() {
    1 - walker.progress
  } else if walker.leg == :down(office) {
    walker.progress
  } else {
    1
  }

  (0.1 + 0.9 * smoothstep(0, 0.7, from_door)) * (1.4 / zoom).pow(0.35)
}

pub fn draw(
  edit pass: g.RenderPass,
  walkers: [Walker],
  lanes: Lanes,
  zoom: F32,
  atlas: Atlas,
  canvas: Canvas,
) {
  envelopes = walkers.map(walker => Envelope {
    center: center_of(walker, lanes, zoom),
    scale: scale_of(walker, zoom),
    stride: walker.progress * tau * 2,
    door: picture_tile(walker.address.door),
    animal: picture_tile(walker.address.animal),
    tree: picture_tile(walker.address.tree),
  })

  pass.draw_quads(
    gpu.Buffer.of(envelopes.sorted_by(envelope => envelope.center.y)),
    :premultiplied,
    envelope => envelope.quad(),
    (pixel, envelope) => envelope.color_at((pixel.uv - 0.5) * 2 * reach, atlas, Canvas {
      ..canvas,
      pixel: canvas.pixel / envelope.scale,
    }),
  )
}

fn Envelope.quad(self) -> Quad {
  bounce = vec2(0, -abs(sin(@stride)) * 1.2)
  Quad.rectangle(@center + bounce, vec2(2, 2) * reach * @scale, sin(@stride) * 0.07)
}

fn Envelope.color_at(self, at: Vec2, atlas: Atlas, canvas: Canvas) -> Rgba {
  outside = box_distance(at, half_size, 1.5)
  shadow = smoothstep(3.5, -2, box_distance(at - vec2(1, 2.5), half_size, 3)) * 0.4
  lines = canvas.cover(min(outside - 0.9, min(@leg(at, -1), @leg(at, 1))))
  behind = (pen * max(shadow, lines)).with_alpha(max(shadow, lines))
  if outside > canvas.pixel { return behind }

  var face = stationery(at, outside, canvas).opaque()
  for k, tile in [@door, @animal, @tree] {
    uv = (at - vec2((F32(k) - 1) * 9.8, 0.6)) / picture_size + 0.5
    picture = atlas.sample(tile, uv, picture_size / canvas.pixel)
    face = face * (1 - picture.a) + picture
  }

  behind.mix(face, canvas.cover(outside))
}

// White paper with the stripes of airmail round its edge.
fn stationery(at: Vec2, outside: F32, canvas: Canvas) -> Rgb {
  stripes = fract((at.x + at.y) / 11)
  is_border =
    canvas.cover(-outside - 2) * smoothstep(0.18, 0.14, abs(fract(stripes * 2) - 0.5) * 0.5)
  white.mix(if stripes < 0.5 { stripe_red } else { stripe_blue }, is_border)
}

fn Envelope.leg(self, at: Vec2, side: F32) -> F32 {
  hip = vec2(side * 5, half_size.y)
  foot = hip + direction(1.57 + side * sin(@stride) * 0.6) * leg_length
  along = saturate((at - hip).dot(foot - hip) / (leg_length * leg_length))
  min((at - hip.mix(foot, along)).length() - 0.7, ((at - foot) * vec2(0.6, 1)).length() - 1.3)
}
