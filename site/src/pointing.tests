test "the pointer finds the lane that it's over, and nothing in a garden" {
  lanes = World(1).post.lanes
  for spot in lanes.onward[office] {
    curve = curves.lane_to(lanes, spot)
    expect lane_at(lanes, curve.at(0.4) + vec2(4, 4), 1) == spot
    expect pen_start(lanes, curve.at(0.2), 1) == office
      and pen_start(lanes, curve.at(0.8), 1) == spot
  }

  expect lane_at(lanes, middle_of_building(office + 2), 1) is none
}

test "a pen that's pulled onto a house goes from neighbor to neighbor, and stops at its gate" {
  world = World(1)
  for gate in world.houses_without_lanes() {
    stroke = pen_stroke(world.post.lanes, office, middle_of_building(gate))
    expect stroke.last() == gate
    for k in 1..stroke.size { expect grid.neighbors(stroke[k - 1]).has(stroke[k]) }
  }
}

test "a shaky hand doesn't move the pen" {
  expect pen_stroke(World(1).post.lanes, office, grid.place(office) + vec2(14, 12)) == [office]
}
