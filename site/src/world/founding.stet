// A new village, with its old lanes and a post that has been running for a while.
part of world

const old_houses = 50
const warm_up_seconds = 40

pub fn World.new(seed: Int) -> World {
  claim result.score.is_up_to_date(result.post.lanes)

  var rng = random.new(seed)
  village = Village(edit rng)
  var world = World { seed, post: Post(village.houses()), village, rng }
  world.lay_old_lanes()
  world.take_stock()

  // The post has been running for a while, so there's something to see from the start.
  for _ in 0..warm_up_seconds * 4 { world.step(0.25) }
  world.let_paint_dry(warm_up_seconds)
  _ = world.send(goose_house)
  world
}

// A high street leaves the office in each direction. Joining the other houses in a random order
// then makes a few long lanes and many short ones.
fn World.lay_old_lanes(edit self) {
  var gates = @houses_without_lanes().sorted_by(remoteness)
  gates.truncate(old_houses)
  for first in grid.neighbors(office) {
    goal = grid.place(office).mix(grid.place(first), 4)
    @lay_piece(office, first)
    @extend_to(gates.min_by(gate => (grid.place(gate) - goal).length()) else first)
  }

  @rng.shuffle(edit gates)
  for gate in gates { @extend_to(gate) }
}

// This makes the old village a ragged oval, which suits a wide window.
fn remoteness(spot: Spot) -> F32 {
  at = grid.place(spot)
  ((at - grid.place(office)) / vec2(625, 412)).length() + noise(at / 212) * 0.45
}
