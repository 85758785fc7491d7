import ./hamlet
import ./paths

test "each lane starts where the last one ended, and goes on in the same direction" {
  var lanes = hamlet.without_lanes()
  way = paths.from_nearest_lane(lanes, office + 110)
  for k in 1..way.size { expect lanes.lay(way[k - 1], way[k]) }
  expect way.size > 4
  for k in 2..way.size {
    (last, next) = (lane_to(lanes, way[k - 1]), lane_to(lanes, way[k]))
    expect (last.at(1) - next.at(0)).length() < 0.01
    expect last.heading(1).dot(next.heading(0)) > 0.99
    expect (next.end - grid.place(way[k])).length() < 19
  }
}
