// What every layer of the picture shares: the paper, the ink, and the watercolor that spreads from
// the lanes. Land that no lane has reached is still a pencil sketch.
import graphics as g
import shading { Camera2d, Rgb, Vec2, noise, rgb, smoothstep, srgb, vec2 }
import ../grid

pub const paper = srgb(0xf6eedb)
pub const pen = srgb(0x43342c)
pub const pencil = srgb(0x7d7365)

// The wash covers the map and a margin around it.
pub const wash_area = Camera2d { top_left: vec2(-260, -260), size: grid.size + 520 }

// `pixel` is the width of one pixel on the map. `wash` says how near each place is to a lane.
pub data Canvas { time: F32, real_time: F32, pixel: F32, wash: g.Texture }

// How much of a pixel is inside a shape, given how far outside the shape its center is.
pub fn Canvas.cover(self, distance: F32) -> F32 {
  smoothstep(@pixel * 0.7, @pixel * -0.7, distance)
}

// This is above 0.5 where the paper has been painted.
pub fn Canvas.wetness(self, at: Vec2) -> F32 {
  @wash.sample((at - wash_area.top_left) / wash_area.size).r
}

pub fn Canvas.painted(self, at: Vec2) -> F32 { smoothstep(0.42, 0.58, @wetness(at)) }

// A color as it looks in the sketch, where there's only a hint of it.
pub fn sketched(color: Rgb) -> Rgb {
  lightness = color.r * 0.3 + color.g * 0.55 + color.b * 0.15
  pencil.mix(paper, smoothstep(0.02, 0.4, lightness)).mix(color, 0.28)
}

// How far a point is outside a box that's centered on the origin.
pub fn box_distance(at: Vec2, half: Vec2, rounding: F32) -> F32 {
  corner = at.abs() - half + rounding
  corner.max(Vec2.zero()).length() + min(max(corner.x, corner.y), 0) - rounding
}
