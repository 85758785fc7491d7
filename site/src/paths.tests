import ./hamlet
import ./lanes { office }

// The gate that's two plots east of the office's.
const east = office + 4

test "a way goes from neighbor to neighbor, and is as short as it can be" {
  way = from_nearest_lane(hamlet.without_lanes(), east)
  expect way.size == 5 and way.first() == office and way.last() == east
  for k in 1..way.size { expect grid.neighbors(way[k - 1]).has(way[k]) }
}

test "a way starts from the nearest lane" {
  var lanes = hamlet.without_lanes()
  first = from_nearest_lane(lanes, east)
  expect lanes.lay(first[0], first[1]) and lanes.lay(first[1], first[2])
  expect from_nearest_lane(lanes, east) == first[2..]
}
