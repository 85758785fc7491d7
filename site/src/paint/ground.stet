// The paper, the meadows, the fields and the water.
import gpu
import graphics as g
import shading {
  Quad, Rgb, Rgba, Vec2, abs, direction, fract, noise, random, sin, smoothstep, srgb, vec2,
}
import ../curves { Curve }
import ../grid
import ../village { Village }
import ./canvas { Canvas, paper, pen, pencil, sketched }
import ./ribbon

const spring_grass = srgb(0xcfdf9a)
const deep_grass = srgb(0xa3c689)
const dry_grass = srgb(0xe6e0a0)
const shallows = srgb(0xb4dfdc)
const deep_water = srgb(0x74b6cf)
const crops = [srgb(0xeccb70), srgb(0xc9a276), srgb(0xb9a5d6), srgb(0x93bb6e)]
const river_radius: F32 = 19

// A field or a pond. `furrows` points across a field's rows.
data Patch { center: Vec2, is_pond: Bool, crop: Rgb, furrows: Vec2 }

pub type Ground { patches: gpu.Buffer<Patch>, river: gpu.Buffer<Curve> }

pub fn Ground.new(village: Village) -> Ground {
  var patches = List<Patch>()
  for plot, land in village.plots {
    if land is not :field | :pond | :windmill { continue }
    crop = if land == :windmill { crops[0] } else { crops[(random(plot) * 4).to_int_clamped(0, 3)] }
    furrows = direction(random(plot + 999) * 3)
    patches.push(Patch { center: grid.center(plot), is_pond: land == :pond, crop, furrows })
  }

  Ground { patches: gpu.Buffer.of(patches), river: gpu.Buffer.of(river_curves(village)) }
}

// The river goes through the middles of its plots, and then off the paper at both ends.
pub fn river_curves(village: Village) -> List<Curve> {
  var points = village.river.map(grid.center)
  for k in 0..14 {
    sway = sin(F32(k) * 1.3) * 60
    points.insert(0, points[0] + vec2(sway, -110))
    points.push(points[points.size - 1] + vec2(sway, 110))
  }

  List.filled_by(points.size - 3, k => {
    Curve(points[k + 1], points[k + 2] - points[k], points[k + 2], points[k + 3] - points[k + 1])
  })
}

pub fn Ground.draw(self, edit pass: g.RenderPass, canvas: Canvas) {
  pass.fill(pixel => meadow(pixel.position_2d(), canvas))
  pass.draw_quads(
    @patches,
    :alpha,
    patch => Quad.square(patch.center, 60),
    (pixel, patch) => patch.color_at(pixel.position_2d(), canvas),
  )
  ribbon.draw(
    edit pass,
    @river,
    curve => (curve, river_radius + 8),
    (point, _) => if point.beyond == 0 {
      water(point.at, abs(point.across) - river_radius, canvas)
    } else {
      none
    },
  )
}

fn meadow(at: Vec2, canvas: Canvas) -> Rgb {
  (broad, blotches, grain) = (noise(at / 210), noise(at / 37), noise(at / 6))
  grass = dry_grass
    .mix(spring_grass, smoothstep(0.1, 0.4, broad))
    .mix(deep_grass, smoothstep(0.45, 1, broad * 0.7 + blotches * 0.4))

  // Watercolor has a ragged edge, and its pigment gathers there as it dries.
  wetness = canvas.wetness(at) + (blotches - 0.5) * 0.3 + (grain - 0.5) * 0.07
  dried_edge = smoothstep(0.56, 0.4, wetness) * 0.5
  color = paper
    .mix(grass, 0.07 + broad * 0.1)
    .mix(grass.mix(deep_grass * 0.9, dried_edge), smoothstep(0.39, 0.41, wetness))
  color * (0.975 + grain * 0.05) * (1 - tuft(at, canvas) * 0.3)
}

// Some squares of the meadow have three blades of grass.
fn tuft(at: Vec2, canvas: Canvas) -> F32 {
  square = (at / 23).map(shading.floor)
  chance = fract(sin(square.dot(vec2(12.9, 7.3))) * 437.5)
  if chance < 0.72 { return 0 }
  from_root =
    at - (square + vec2(0.25 + fract(chance * 31) * 0.5, 0.4 + fract(chance * 97) * 0.5)) * 23
  blades = min(abs(from_root.x), abs(abs(from_root.x) - 1.2 + from_root.y * 0.45))
  canvas.cover(max(blades - 0.3, abs(from_root.y + 2) - 2))
}

fn Patch.color_at(self, at: Vec2, canvas: Canvas) -> Rgba {
  offset = at - @center
  if @is_pond {
    return water(at, (offset * vec2(1, 1.3)).length() - 30 - noise(at / 26) * 12, canvas)
  }

  // A field is a rounded square that's turned to follow its rows.
  turned = vec2(offset.dot(@furrows), offset.cross(@furrows))
  outside = (turned.abs() - 22).max(Vec2.zero()).length() - 13 - noise(at / 22) * 4
  row = smoothstep(0.1, 0.8, sin(turned.x * 0.95 + noise(at / 15) * 1.5))
    * smoothstep(3, 1, canvas.pixel)
  color = (@crop * (1.05 - row * 0.3)).mix(@crop * 0.45, canvas.cover(-outside - 0.9))
  sketched(color).mix(color, canvas.painted(@center)).with_alpha(canvas.cover(outside))
}

// `outside` is the distance to the bank, which is negative in the water.
fn water(at: Vec2, outside: F32, canvas: Canvas) -> Rgba {
  bank = outside + (noise(at / 19) - 0.5) * 6
  current = noise(vec2(at.x / 13, at.y / 3.5 - canvas.time * 0.9) + noise(at / 30) * 3)
  color = shallows
    .mix(deep_water, smoothstep(0, -15, bank))
    .mix(paper, smoothstep(0.78, 0.86, current) * 0.55)
    .mix(deep_water * 0.45, canvas.cover(-bank - 0.9))
  color.mix(sketched(color), (1 - canvas.painted(at)) * 0.6).with_alpha(canvas.cover(bank))
}
