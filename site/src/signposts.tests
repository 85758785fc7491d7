import ./world { World }

test "each branch of a fork has an arm, which stands at the fork and points down that branch" {
  lanes = World(1).post.lanes
  arms = all_arms(lanes)
  expect arms.size == lanes.onward.filter(spots => spots.size > 1).sum(spots => spots.size)
  for arm in arms {
    fork = grid.place(lanes.before(arm.branch) else panic("a branch starts somewhere"))
    expect (arm.foot - fork).length() < 20
    expect arm.heading.dot((grid.place(arm.branch) - fork).normalize_or_zero()) > 0.9
  }
}
