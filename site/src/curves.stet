// The shapes of the lanes. Each is a curve that leaves a spot in the direction that the one before
// it arrived, so that they flow into each other like the branches of a tree.
import shading { Vec2, random, vec2 }
import ./grid
import ./lanes { Lanes, Spot, office }

// A cubic Bézier curve.
pub data Curve { start: Vec2, start_handle: Vec2, end_handle: Vec2, end: Vec2 }

// The curve that sets out and arrives in these directions.
pub fn Curve.new(start: Vec2, setting_out: Vec2, end: Vec2, arriving: Vec2) -> Curve {
  reach = (end - start).length() * 0.36
  Curve {
    start,
    start_handle: start + setting_out.normalize_or_zero() * reach,
    end_handle: end - arriving.normalize_or_zero() * reach,
    end,
  }
}

pub fn Curve.straight(start: Vec2, end: Vec2) -> Curve {
  Curve(start, end - start, end, end - start)
}

pub fn Curve.at(self, t: F32) -> Vec2 {
  middle = @start_handle.mix(@end_handle, t)
  @start.mix(@start_handle, t).mix(middle, t).mix(middle.mix(@end_handle.mix(@end, t), t), t)
}

// Keeps just the part up to `t`.
pub fn Curve.cut_at(edit self, t: F32) {
  handle = @start.mix(@start_handle, t)
  (@start_handle, @end_handle, @end) =
    (handle, handle.mix(@start_handle.mix(@end_handle, t), t), @at(t))
}

pub fn Curve.heading(self, t: F32) -> Vec2 { (@at(t + 0.01) - @at(t - 0.01)).normalize_or_zero() }

// Where the front door of a plot's building meets the ground.
pub fn doorstep(plot: grid.Plot) -> Vec2 {
  grid.center(plot) + vec2(random(plot + 1500) * 12 - 6, 11 + random(plot + 2500) * 17)
}

// The lane that ends at a spot. The office's own comes from its door.
pub fn lane_to(lanes: Lanes, spot: Spot) -> Curve {
  before = lanes.before(spot)
    else return Curve.straight(doorstep(grid.plot_of(office)), grid.place(office))
  (start, end) = (junction(lanes, before), junction(lanes, spot))
  setting_out = if before == office { end - start } else { flow(lanes, before) }
  Curve(start, setting_out, end, flow(lanes, spot))
}

// The path from a gate to its door.
pub fn garden_path(lanes: Lanes, gate: Spot) -> Curve {
  (start, end) = (junction(lanes, gate), doorstep(grid.plot_of(gate)))
  Curve(start, end - start, end, vec2(0, -1))
}

// Where the lanes meet at a spot. They cut the corner a little.
pub fn junction(lanes: Lanes, spot: Spot) -> Vec2 {
  before = lanes.before(spot) else return grid.place(spot)
  if lanes.onward[spot].is_empty() { return grid.place(spot) }
  grid.place(spot).mix(grid.place(before).mix(ahead(lanes, spot), 0.5), 0.3)
}

fn flow(lanes: Lanes, spot: Spot) -> Vec2 {
  ahead(lanes, spot) - grid.place(lanes.before(spot) else spot)
}

// The middle of the spots that come next, or the spot itself at a dead end.
fn ahead(lanes: Lanes, spot: Spot) -> Vec2 {
  onward = lanes.onward[spot]
  if onward.is_empty() { return grid.place(spot) }
  var sum = Vec2.zero()
  for next in onward { sum += grid.place(next) }
  sum / F32(onward.size)
}
