// The little drawings are lists of flat shapes, so that the GPU and the page's SVG can both draw
// them. A drawing fits in a square that's 100 across, and stands on the line y = 92.
import shading { Vec2, vec2 }

pub const ground_line: F32 = 92
const ink: u32 = 0x43342c
const ink_width: F32 = 2.4

pub type Form = oval | polygon

// An oval's center is `a` and its radii are `b`. A polygon has the corners `a` to `d`, which may
// repeat. Either is fattened all round by `margin`. `color` is 0xrrggbb.
pub data Shape { form: Form, a: Vec2, b: Vec2, c: Vec2, d: Vec2, margin: F32 = 0, color: u32 = 0 }

pub type Drawing = List<Shape>

pub fn oval(x: F32, y: F32, across: F32, down: F32) -> Shape {
  Shape { form: :oval, a: vec2(x, y), b: vec2(across, down), c: Vec2.zero(), d: Vec2.zero() }
}

pub fn dot(x: F32, y: F32, radius: F32) -> Shape { oval(x, y, radius, radius) }

pub fn line(x1: F32, y1: F32, x2: F32, y2: F32, width: F32) -> Shape {
  (from, to) = (vec2(x1, y1), vec2(x2, y2))
  Shape { form: :polygon, a: from, b: to, c: to, d: to, margin: width / 2 }
}

pub fn triangle(x1: F32, y1: F32, x2: F32, y2: F32, x3: F32, y3: F32) -> Shape {
  Shape {
    form: :polygon,
    a: vec2(x1, y1),
    b: vec2(x2, y2),
    c: vec2(x3, y3),
    d: vec2(x3, y3),
    margin: 0.6,
  }
}

// A box whose top is narrower than its bottom by `slope` on each side.
pub fn box(
  left: F32,
  top: F32,
  right: F32,
  bottom: F32,
  slope: F32 = 0,
  rounding: F32 = 0.6,
) -> Shape {
  Shape {
    form: :polygon,
    a: vec2(left + slope + rounding, top + rounding),
    b: vec2(right - slope - rounding, top + rounding),
    c: vec2(right - rounding, bottom - rounding),
    d: vec2(left + rounding, bottom - rounding),
    margin: rounding,
  }
}

pub fn plain(color: u32, shapes: [Shape]) -> Drawing {
  shapes.map(shape => Shape { ..shape, color })
}

pub fn pen(shapes: [Shape]) -> Drawing { plain(ink, shapes) }

// The shapes run together, with one line of ink around them all.
pub fn inked(color: u32, shapes: [Shape], width: F32 = ink_width) -> Drawing {
  pen(shapes.map(shape => Shape { ..shape, margin: shape.margin + width })) + plain(color, shapes)
}

// Later layers cover earlier ones.
pub fn layers(all: [Drawing]) -> Drawing { all.flat_map(layer => layer) }

// How far a point is outside the shape, which is negative inside it.
pub fn Shape.distance(self, at: Vec2) -> F32 {
  if @form == :oval {
    scaled = (at - @a + 0.001) / @b
    return scaled.length() * (scaled.length() - 1) / (scaled / @b).length() - @margin
  }

  corners = [@a, @b, @c, @d]
  var nearest: F32 = 999, is_inside = false
  for k in 0..4 {
    (from, edge) = (corners[k], corners[(k + 1) % 4] - corners[k])
    along = shading.saturate((at - from).dot(edge) / max(edge.length_squared(), 0.001))
    nearest = min(nearest, (at - from - edge * along).length())

    // A ray from a point that's inside crosses an odd number of edges.
    is_level = (from.y > at.y) != (corners[(k + 1) % 4].y > at.y)
    if is_level and edge.cross(at - from) * edge.y > 0 { is_inside = not is_inside }
  }

  (if is_inside { -nearest } else { nearest }) - @margin
}
