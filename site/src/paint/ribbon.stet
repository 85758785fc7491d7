// Draws along a curve, for lanes, the river and ink.
import gpu
import graphics as g
import shading { Rgba, Vec2, saturate, vec2 }
import ../curves { Curve }

const pieces = 10

// `along` runs from 0 to 1. `across` and `beyond` say how far the point is to the side of the curve
// and past its ends.
pub data Point { at: Vec2, along: F32, across: F32, beyond: F32 }

pub fn Point.distance(self) -> F32 { vec2(@across, @beyond).length() }

// `outline` gives an item's curve, and how far from it to draw.
pub inline fn draw<T: Plain>(
  edit pass: g.RenderPass,
  items: gpu.Buffer<T>,
  outline: pure fn(T) -> (Curve, F32),
  color: pure fn(Point, T) -> Rgba?,
) {
  camera = pass.camera
  pass.draw(
    :triangle_strip,
    2 * (pieces + 3),
    items.size,
    :alpha,
    (corner, k) => {
      (curve, reach) = outline(items.items()[k])
      point = corner_point(curve, reach, corner)
      (camera.project(point.at), point)
    },
    (_, point, k) => color(point, items.items()[k]),
  )
}

// The strip has an extra piece at each end, which leaves room for a round cap.
fn corner_point(curve: Curve, reach: F32, corner: Size) -> Point {
  position = (F32(corner / 2) - 1) / pieces
  along = saturate(position)
  (across, beyond) = ((F32(corner % 2) * 2 - 1) * reach, (position - along) * pieces * reach)
  heading = curve.heading(along)
  Point {
    at: curve.at(along) + heading.perpendicular() * across + heading * beyond,
    along,
    across,
    beyond,
  }
}
