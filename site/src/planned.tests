// Villages that have every house on a lane, for the tests of stars and the best plan.
import random
import ./grid
import ./lanes { Board, Spot, office }
import ./pictures { Pairing }
import ./saves { Save }
import ./world { World }

// The first village with every house joined, no boards up, and some 200 of them earned.
pub fn joined_village() -> World {
  var world = World(1)
  by_distance =
    world.houses_without_lanes().sorted_by(gate => (grid.place(gate) - grid.place(office)).length())
  for gate in by_distance { world.lay_lane_to(gate) }
  with_boards_earned(world)
}

fn with_boards_earned(world: World) -> World {
  save = world.to_save(false)
  World.resume(Save {
    ..save,
    received: world.post.lanes.houses.map(house => u32(if house is none { 0 } else { 15 })),
  })
}

// The same, but laid afresh so that each house has a shortest way from the office. The nearest are
// joined first, and each shares as much lane as it can. The seed settles ties.
pub fn village_of_shortest_ways(seed: Int) -> World {
  var world = World(1), rng = random.new(seed)
  for street in copy world.post.lanes.onward[office] { _ = world.rub_out(street) }
  distances = steps_from_office()
  var gates = world.houses_without_lanes()
  rng.shuffle(edit gates)
  for gate in gates.sorted_by(gate => distances[gate]) {
    // These all lead to the gate, and grow toward the office until one of them meets a lane.
    var ways: List<List<Spot>> = [[gate]]
    while not ways.any(way => world.post.lanes.reaches(way[0])) {
      longer = ways.flat_map(
        way => grid.neighbors(way[0])
          .filter(spot => distances[spot] < distances[way[0]])
          .map(spot => [spot] + way)
      )
      ways = Map.of(longer, way => (way[0], way)).values()
      rng.shuffle(edit ways)
    }

    world.lay(ways.first_where(way => world.post.lanes.reaches(way[0])) else panic("one does"))
    expect world.post.lanes.routes[gate].size - 1 == distances[gate]
  }

  with_boards_earned(world)
}

fn steps_from_office() -> Map<Spot, Int> {
  var distances = Map<Spot, Int>(), queue = Deque<Spot>()
  distances[office] = 0
  queue.push_back(office)
  while queue.pop_front() is some(spot) {
    for next in grid.neighbors(spot).filter(it => not distances.has(it)) {
      distances[next] = distances[spot] + 1
      queue.push_back(next)
    }
  }

  distances
}

// Every board of pairs that could go up, starting with those for the largest branches.
pub fn boards_by_size(world: World) -> List<Board> {
  lanes = world.post.lanes
  grid.all_spots()
    .filter(branch => lanes.has_sign(branch))
    .sorted_by(branch => -lanes.houses_down(branch))
    .flat_map(branch => Pairing.all.map(pairing => Board { branch, face: :pairs(pairing) }))
}

// That village, with just enough boards to bring its average down to this.
pub fn village(down_to: Int) -> World {
  var world = joined_village()
  for board in boards_by_size(world) {
    if world.score.now.steps <= down_to * world.score.now.houses { return world }
    world.nail_up(board)
  }

  panic("boards can't bring it that low")
}

// A house near the office whose lane goes no further.
pub fn last_house_in_view(world: World) -> Spot {
  lanes = world.post.lanes
  grid.all_spots()
      .filter(gate => lanes.houses[gate] is not none and lanes.onward[gate].is_empty())
      .min_by(gate => (grid.place(gate) - grid.place(office)).length())
    else panic("there are many")
}
