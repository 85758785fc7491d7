// The whole living village, as plain values. Nothing here draws.
import random { Rng }
import shading { noise, vec2 }
import ./grid
import ./lanes { BySpot, Spot, office, spot_count }
import ./paths
import ./post { Post }
import ./village { Village }

const old_houses = 50

// `edition` goes up whenever the lanes or their signs change, which tells the painter to look
// again.
pub type World {
  pub readonly village: Village,
  pub readonly post: Post,
  laid_at: BySpot<F32> = List.filled(spot_count, -99),
  pub readonly edition: Int = 0,
  pub readonly time: F64 = 0.0,
  rng: Rng,
}

pub fn World.new(seed: Int) -> World {
  var rng = random.new(seed)
  village = Village(edit rng)
  var world = World { post: Post(village.houses()), village, rng }
  world.lay_old_lanes()
  world.time = 5.0
  world
}

// Joining the middle of the village in a random order makes a few long lanes and many short ones.
fn World.lay_old_lanes(edit self) {
  var gates = @houses_without_lanes().sorted_by(remoteness)
  gates.truncate(old_houses)
  @rng.shuffle(edit gates)
  for gate in gates { @lay_lane_to(gate) }
}

// This makes the old village a ragged oval, which suits a wide window.
fn remoteness(spot: Spot) -> F32 {
  at = grid.place(spot)
  ((at - grid.place(office)) / vec2(500, 330)).length() + noise(at / 170) * 0.45
}

pub fn World.houses_without_lanes(self) -> List<Spot> {
  lanes = @post.lanes
  grid.all_spots().filter(spot => lanes.houses[spot] is not none and not lanes.reaches(spot))
}

// When the lane to a spot was laid, if it has one.
pub fn World.lane_since(self, spot: Spot) -> F32? {
  if @post.lanes.reaches(spot) { @laid_at[spot] } else { none }
}

pub fn World.lay_lane_to(edit self, goal: Spot) { @lay(paths.from_nearest_lane(@post.lanes, goal)) }

// Lays a lane through these spots, of which the first has one already.
pub fn World.lay(edit self, way: [Spot]) {
  for k in 1..way.size {
    if not @post.lay(way[k - 1], way[k]) { continue }
    @laid_at[way[k]] = F32(@time)
    @edition += 1
  }
}

pub fn World.step(edit self, seconds: F32) { @time += seconds }
