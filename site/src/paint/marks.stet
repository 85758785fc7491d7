// Marks that the page adds to the map, to show what's chosen or what the pointer would do.
import gpu
import graphics as g
import shading { Quad, Rgb, Vec2, abs, fract, sin, smoothstep, srgb, vec2, white }
import ../curves { Curve }
import ../pictures { Picture }
import ./atlas { Atlas, picture_tile }
import ./canvas { Canvas, pen }
import ./ribbon
import ./sprites { Sprite }

pub const gold = srgb(0xffb81f)
pub const red = srgb(0xe8483a)

pub data Ring { center: Vec2, radius: F32 }

// A picture in a bubble, whose point is at `foot`.
pub data Badge { picture: Picture, foot: Vec2, size: F32 }

// `lit` lanes glow in `color`, and `dotted` ones are where a new lane could go.
pub data Marks {
  color: Rgb = gold,
  lit: List<Curve> = [],
  dotted: List<Curve> = [],
  rings: List<Ring> = [],
  badges: List<Badge> = [],
}

pub fn Marks.draw_under_lanes(self, edit pass: g.RenderPass, canvas: Canvas) {
  color = @color
  ribbon.draw(
    edit pass,
    gpu.Buffer.of(@dotted),
    curve => (curve, 4),
    (point, _) => {
      from_dot = vec2(point.across, (fract(point.along * 7) - 0.5) * 10)
      pen.with_alpha(canvas.cover(from_dot.length() - 1.7) * 0.75)
    },
  )
  ribbon.draw(
    edit pass,
    gpu.Buffer.of(@lit),
    curve => (curve, 17),
    (point, _) => color.with_alpha(canvas.cover(point.distance() - 13.5)),
  )
}

pub fn Marks.draw_rings(self, edit pass: g.RenderPass, canvas: Canvas) {
  color = @color
  pass.draw_quads(
    gpu.Buffer.of(@rings),
    :alpha,
    ring => Quad.square(ring.center, ring.radius + 2 + canvas.pixel * 8),
    (pixel, ring) => {
      off = abs((pixel.position_2d() - ring.center).length() - ring.radius - sin(canvas.time * 4))
      width = 0.8 + canvas.pixel
      pen.mix(color, canvas.cover(off - width)).with_alpha(canvas.cover(off - width - 0.7))
    },
  )
}

pub fn Marks.draw_badges(self, edit pass: g.RenderPass, atlas: Atlas, canvas: Canvas) {
  drawn = @badges.flat_map(badge => [
    sprites.of(:bubble, badge.foot, badge.size),
    Sprite {
      tile: picture_tile(badge.picture),
      foot: badge.foot - vec2(0, badge.size * 0.26),
      size: badge.size * 0.6,
    },
  ])
  sprites.draw(edit pass, gpu.Buffer.of(drawn), atlas, canvas)
}
