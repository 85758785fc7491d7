// What the pointer means at a place on the map.
import shading { Vec2, vec2 }
import ./curves
import ./grid
import ./lanes { Lanes, Spot, office }
import ./paint/envelopes
import ./signposts
import ./world { World }

pub type Thing = letter(Int) | sign(Spot) | house(Spot) | post_office

// Signs come first, because the busiest ones always have letters in front of them.
pub fn thing_at(world: World, at: Vec2, zoom: F32) -> Thing? {
  lanes = world.post.lanes
  arms = signposts.all_arms(lanes).map(arm => (Thing.sign(arm.branch), arm.center()))
  letters =
    world.walkers.map(walker => (Thing.letter(walker.id), envelopes.center_of(walker, lanes, zoom)))
  if nearest_within(arms, at, 11 + 5 / zoom) is some(sign) { return sign }
  if nearest_within(letters, at, 6 + 18 / zoom.sqrt()) is some(letter) { return letter }
  if is_over_building(office, at) { return :post_office }
  :house(try house_at(lanes, at))
}

fn nearest_within(things: [(Thing, Vec2)], at: Vec2, reach: F32) -> Thing? {
  (thing, center) = try things.min_by(((_, place)) => (place - at).length())
  if (center - at).length() < reach { thing } else { none }
}

// The lane under the pointer, named by the spot at its far end.
pub fn lane_at(lanes: Lanes, at: Vec2, zoom: F32) -> Spot? {
  nearby =
    grid.all_spots().filter(spot => lanes.reaches(spot) and (grid.place(spot) - at).length() < 130)
  nearest = try nearby.min_by(spot => distance_to_lane(lanes, spot, at))
  if distance_to_lane(lanes, nearest, at) < 8 + 12 / zoom { nearest } else { none }
}

fn distance_to_lane(lanes: Lanes, spot: Spot, at: Vec2) -> F32 {
  curve = curves.lane_to(lanes, spot)
  var least: F32 = 999
  for k in 0..=10 { least = min(least, (curve.at(F32(k) / 10) - at).length()) }
  least
}

// Where a new lane would start: at the nearer end of the lane under the pointer.
pub fn pen_start(lanes: Lanes, at: Vec2, zoom: F32) -> Spot? {
  spot = try lane_at(lanes, at, zoom)
  [spot, lanes.before(spot) else spot].min_by(end => (grid.place(end) - at).length())
}

// The spots that a pen passes as it's pulled from `start` toward the pointer. It only moves when
// that brings it clearly nearer, so a shaky hand leaves no stubs. Over a house, it makes for the
// gate.
pub fn pen_stroke(lanes: Lanes, start: Spot, at: Vec2) -> List<Spot> {
  goal = house_at(lanes, at).map(grid.place) else at
  var stroke: List<Spot> = [start], pen = start
  while grid.neighbors(pen).min_by(spot => (grid.place(spot) - goal).length()) is some(next) {
    if (grid.place(next) - goal).length() > (grid.place(pen) - goal).length() - 6 { break }
    stroke.push(next)
    pen = next
  }

  stroke
}

// The gate of the house under the pointer.
fn house_at(lanes: Lanes, at: Vec2) -> Spot? {
  grid.all_spots()
    .first_where(gate => lanes.houses[gate] is not none and is_over_building(gate, at))
}

fn is_over_building(gate: Spot, at: Vec2) -> Bool {
  ((middle_of_building(gate) - at) * vec2(0.75, 1)).length() < 34
}

pub fn middle_of_building(gate: Spot) -> Vec2 { curves.doorstep(grid.plot_of(gate)) - vec2(0, 18) }
