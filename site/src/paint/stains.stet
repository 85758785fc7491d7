// The ink: trails along the lanes, and blots round the signs that are to blame for them.
import gpu
import graphics as g
import shading { Quad, Rgba, Vec2, abs, noise, saturate, smoothstep, srgb, vec2, white }
import ../curves { Curve }
import ../grid
import ../ink { Ink, Trail, fading_seconds }
import ../lanes { Lanes }
import ../signposts
import ./canvas { Canvas }
import ./ribbon { Point }

const indigo = srgb(0x27339c)
const crimson = srgb(0xd81b4a)
const widest_wobble: F32 = 7.5

// However far away the map is, the worst blot has a radius of this many pixels.
const least_worst_radius: F32 = 26

data Blot { center: Vec2, radius: F32, is_worst: Bool = false }

// A trail only names its lane, so this has the curve of each.
pub type Stains { lanes: gpu.Buffer<Curve> }

pub fn Stains.new(lanes: Lanes) -> Stains {
  Stains { lanes: gpu.Buffer.of(grid.all_spots().map(spot => curves.lane_to(lanes, spot))) }
}

pub fn Stains.draw_trails(self, edit pass: g.RenderPass, ink: Ink, canvas: Canvas) {
  ribbon.draw(
    edit pass,
    gpu.Buffer.of(ink.trails),
    trail => (@lanes.items()[trail.lane], widest_wobble + 3),
    (point, trail) => trail_color(trail, point, canvas),
  )
}

// The wobble depends on the place and the letter, so that a line carries on from lane to lane.
fn trail_color(trail: Trail, point: Point, canvas: Canvas) -> Rgba? {
  age = canvas.time - trail.time
  if age < (1 - point.along) * trail.seconds { return none }

  wobble = (noise(point.at / 26 + trail.seed) * 2 - 1) * widest_wobble
  line = if point.beyond == 0 { abs(point.across - wobble) } else { 99 }
  splash = if trail.is_from_dead_end and point.along > 0.5 {
    vec2(point.across - wobble * 0.7, point.beyond + (point.along - 1) * 70).length()
      - 1
      - noise(point.at / 2 + trail.seed) * 2.5
  } else {
    99
  }

  // Each line also bleeds a little, which adds up to a stain where many have passed.
  strength = canvas.cover(min(line - 0.35 - canvas.pixel * 0.35, splash)) * 0.9
    + smoothstep(6, 1, line) * 0.09
  indigo.with_alpha(strength * smoothstep(fading_seconds, fading_seconds * 0.4, age))
}

fn blot_radius(steps_wasted: Int) -> F32 { 6 + F32(steps_wasted).pow(0.42) * 3.2 }

// Worse blots come later, so that they lie on top of their neighbors.
fn blots(ink: Ink, lanes: Lanes, zoom: F32) -> List<Blot> {
  var all = ink.blame().map((branch, blame) => Blot {
    center: signposts.arm_for(lanes, branch).center(),
    radius: blot_radius(blame.steps),
  })

  all.sort_by(blot => blot.radius)
  worst = all.pop() else return []
  all + [Blot { ..worst, radius: max(worst.radius, least_worst_radius / zoom), is_worst: true }]
}

pub fn draw_blots(edit pass: g.RenderPass, ink: Ink, lanes: Lanes, zoom: F32, canvas: Canvas) {
  pass.draw_quads(
    gpu.Buffer.of(blots(ink, lanes, zoom)),
    :alpha,
    blot => Quad.square(blot.center, blot.radius * 1.5),
    (pixel, blot) => blot.color_at(pixel.position_2d(), canvas),
  )
}

// A blot has fingers where the ink ran, and drops beyond them.
fn Blot.color_at(self, at: Vec2, canvas: Canvas) -> Rgba {
  (outward, distance) = ((at - @center).normalize_or_zero(), (at - @center).length())
  body = distance - @radius * (0.72 + noise(outward * 3.2 + @center).powi(3) * 0.6)
  drops = (0.86 + smoothstep(1.1, 1.5, distance / @radius) * 0.3 - noise(at / 3.2)) * 5
  outside = min(body, drops)
  strength = canvas.cover(outside) * (0.98 - saturate(-outside / 8) * 0.07)
  if not @is_worst { return indigo.with_alpha(strength) }

  // The worst is in red ink, and a white edge parts it from the rest.
  edge = canvas.cover(body - @radius * 0.09)
  white.mix(crimson, canvas.cover(outside)).with_alpha(max(strength, edge))
}
