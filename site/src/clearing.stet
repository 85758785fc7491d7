// Finds the part of the window that the cards leave clear.
import shading { Vec2, vec2 }

// In pixels, from its top left corner to its bottom right one.
pub data Area { low: Vec2, high: Vec2 }

pub fn Area.middle(self) -> Vec2 { (@low + @high) / 2 }

// The side of the largest square that it holds.
pub fn Area.breadth(self) -> F32 { min(@high.x - @low.x, @high.y - @low.y) }

pub fn Area.overlaps(self, other: Area) -> Bool {
  @low.x < other.high.x
    and other.low.x < @high.x
    and @low.y < other.high.y
    and other.low.y < @high.y
}

// The broadest part of this that nothing covers, if any is left.
pub fn Area.clearing(self, covers: [Area]) -> Area? {
  var parts: List<Area> = [self]
  for cover in covers { parts = parts.flat_map(part => part.around(cover)) }
  parts.max_by(part => part.breadth())
}

// What's left on each side of a cover. These parts overlap each other.
fn Area.around(self, cover: Area) -> List<Area> {
  if not @overlaps(cover) { return [self] }
  [
    Area { ..self, high: vec2(cover.low.x, @high.y) },
    Area { ..self, high: vec2(@high.x, cover.low.y) },
    Area { ..self, low: vec2(cover.high.x, @low.y) },
    Area { ..self, low: vec2(@low.x, cover.high.y) },
  ].filter(part => part.breadth() > 0)
}
