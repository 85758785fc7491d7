// Which part of the map the window shows.
import shading { Camera2d, Vec2, clamp, exp, vec2 }
import extra/gestures { Motion }
import ./clearing { Area }
import ./grid
import ./lanes { office }

const opening: F32 = 1.1
const closest: F32 = 5

// The pixels that are left between a ring and the cards.
const margin: F32 = 6

// `window` is in CSS pixels, and `scale` is how many of those a unit of the map takes.
// `destination` is a place that the camera is on its way to.
pub type Camera {
  pub readonly center: Vec2 = grid.place(office) - vec2(0, 30),
  pub readonly scale: F32 = opening,
  pub readonly window: Vec2 = vec2(1280, 800),
  destination: Vec2? = none,
}

pub fn Camera.new() -> Camera { Camera {} }

pub fn Camera.view(self) -> Camera2d {
  Camera2d { top_left: @on_map(Vec2.zero()), size: @window / @scale }
}

pub fn Camera.on_map(self, pixel: Vec2) -> Vec2 { @center + (pixel - @window / 2) / @scale }

pub fn Camera.in_window(self, at: Vec2) -> Vec2 { (at - @center) * @scale + @window / 2 }

pub fn Camera.resize(edit self, window: Vec2) { @window = window.max(vec2(1, 1)) }

// Keeps what was under a gesture under it, as far as the edges of the map allow.
pub fn Camera.follow(edit self, motion: Motion) {
  // It stays where a person has put it.
  claim @destination is none

  @destination = none
  pixel = vec2(F32(motion.x), F32(motion.y))
  held = @on_map(pixel - vec2(F32(motion.dx), F32(motion.dy)))
  @scale = clamp(@scale * F32(motion.scale), @farthest(), closest)
  @center += held - @on_map(pixel)

  // The farther out it is, the nearer the middle it has to stay, so the map can't get lost.
  slack = grid.size / 2 * min(@scale / @whole_map() - 0.9, 1)
  @center = @center.max(grid.size / 2 - slack).min(grid.size / 2 + slack)
}

pub fn Camera.head_for(edit self, destination: Vec2?) { @destination = destination }

// Heads for where a ring on the map will show whole: the middle of the window if that's clear, and
// otherwise that of the broadest clearing. It only zooms out if the ring is too large for that.
pub fn Camera.bring_into_view(edit self, center: Vec2, radius: F32, covers: [Area]) {
  (middle, reach) = (@window / 2, radius * @scale + margin)
  wanted = Area { low: middle - reach, high: middle + reach }
  whole = Area { low: Vec2.zero(), high: @window }
  is_clear = wanted.breadth() <= whole.breadth() and not covers.any(cover => cover.overlaps(wanted))
  room = if is_clear { whole } else { whole.clearing(covers) else whole }
  @scale = min(@scale, max((room.breadth() / 2 - margin) / radius, @farthest()))
  @destination = center - (room.middle() - middle) / @scale
}

pub fn Camera.glide(edit self, seconds: F32) {
  if @destination is some(at) { @center = at.mix(@center, exp(seconds * -2.5)) }
}

pub fn Camera.is_far_away(self) -> Bool { @scale < opening / 2 }

pub fn Camera.can_zoom_in(self) -> Bool { @scale < closest }

pub fn Camera.can_zoom_out(self) -> Bool { @scale > @farthest() }

fn Camera.farthest(self) -> F32 { min(@whole_map(), 1) }

// The scale at which all of the map shows.
fn Camera.whole_map(self) -> F32 { min(@window.x / grid.size.x, @window.y / grid.size.y) * 0.92 }

pub fn Camera.zoom(edit self, factor: F64) {
  @follow(Motion { x: F64(@window.x / 2), y: F64(@window.y / 2), scale: factor })
}
