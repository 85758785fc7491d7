// One texture that has a tile for every drawing. It's painted once, when the GPU starts.
import gpu
import graphics as g
import shading {
  Camera2d, Quad, Rgb, Rgba, Vec2, floor, log2, noise, smoothstep, srgb, transparent, vec2,
}
import ../art/catalog
import ../art/scenery { Scenery }
import ../art/shapes { Shape }
import ../pictures { Picture }

const tiles_across = 8
const tile_pixels = 256

// A tile's number is kept in a float, since that's what the shaders work out its place with.
pub type Tile = F32

pub fn picture_tile(picture: Picture) -> Tile { F32(Int(picture)) }
pub fn scenery_tile(thing: Scenery) -> Tile { F32(Picture.all.size + Int(thing)) }

fn corner_of(tile: Tile) -> Vec2 {
  row = floor((tile + 0.5) / tiles_across)
  vec2(tile - row * tiles_across, row)
}

pub type Atlas { texture: g.Texture }

// `corner` is the top left of the shape's tile, in the units of a drawing.
data Dab { shape: Shape, corner: Vec2, color: Rgb }

pub fn Atlas.new() -> Atlas {
  var dabs = List<Dab>()
  for tile, drawing in Picture.all.map(catalog.drawing_of) + Scenery.all.map(it => it.drawing()) {
    for shape in drawing {
      dabs.push(Dab { shape, corner: corner_of(F32(tile)) * 100, color: srgb(shape.color) })
    }
  }

  side = tiles_across * tile_pixels
  texture = g.create_texture_by_drawing(
    side,
    side,
    transparent,
    (edit pass) => {
      pass.camera = Camera2d { top_left: Vec2.zero(), size: vec2(100, 100) * tiles_across }
      pass.draw_quads(
        gpu.Buffer.of(dabs),
        :alpha,
        dab => dab.quad(),
        (pixel, dab) => dab.color_at(pixel.position_2d()),
      )
    },
    format: :rgba8,
    sampler: g.Sampler { repeats: false, most_mipmaps: 6 },
  )
  Atlas { texture }
}

fn Dab.quad(self) -> Quad {
  Shape { form, a, b, c, d, margin, .. } = @shape
  (low, high) = if form == :oval {
    (a - b, a + b)
  } else {
    (a.min(b).min(c).min(d), a.max(b).max(c).max(d))
  }

  Quad.rectangle(@corner + low.mix(high, 0.5), high - low + (margin + 2) * 2, 0)
}

// The hand wobbles a little, and the paint is uneven.
fn Dab.color_at(self, at: Vec2) -> Rgba {
  wobble = (vec2(noise(at / 11), noise(at / 11 + 40)) - 0.5) * 1.8
  outside = @shape.distance(at - @corner + wobble)
  (@color * (0.88 + noise(at / 17) * 0.16 + noise(at / 3) * 0.04)).with_alpha(
    smoothstep(0.35, -0.35, outside)
  )
}

// The color at `uv` in a tile that's drawn `pixels` wide. It's scaled by its alpha.
pub fn Atlas.sample(self, tile: Tile, uv: Vec2, pixels: F32) -> Rgba {
  if min(uv.x, uv.y) < 0 or max(uv.x, uv.y) > 1 { return transparent }
  @texture.sample((corner_of(tile) + uv) / tiles_across, max(log2(tile_pixels / pixels) - 0.5, 0))
}
