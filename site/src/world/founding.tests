test "a new village has lanes to its middle, and leaves most houses to the player" (seed: u8) {
  world = World(seed)
  lanes = world.post.lanes
  joined = lanes.houses_reached()
  expect 50 <= joined < 70 and world.houses_without_lanes().size > 200
  expect world.houses_without_lanes().all(gate => lanes.houses[gate] != village.goose_house)
}
