import ./hamlet
import ./paths

test "each lane starts where the last one ended, and goes on in the same direction" {
  var lanes = hamlet.without_lanes()
  way = paths.from_nearest_lane(lanes, office + 110)
  for k in 1..way.size { expect lanes.lay(way[k - 1], way[k]) }
  expect way.size > 4
  for k in 2..way.size {
    (last, next) = (lane_to(lanes, way[k - 1]), lane_to(lanes, way[k]))
    expect (last.at(1) - next.at(0)).length() < 0.01
    expect last.heading(1).dot(next.heading(0)) > 0.99
    expect (next.end - grid.place(way[k])).length() < 19
  }
}

test "a curve that's cut short follows the same line" {
  whole = Curve(vec2(0, 0), vec2(1, 0), vec2(60, 40), vec2(0, 1))
  var part = copy whole
  part.cut_at(0.6)
  expect (part.at(0.5) - whole.at(0.3)).length() < 0.01 and part.end == whole.at(0.6)
}
