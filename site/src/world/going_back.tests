import ../planned
import ../running { run_for }

// A busy village with a best plan, in which a high street has been rubbed out and some of its
// houses joined by other ways.
fn relaid_village(seed: Int) -> World {
  var world = planned.village(down_to: 90), rng = random.new(seed), undoable = List<Rubbings>()
  run_for(edit world, 60)
  _ = world.rub_out(world.post.lanes.onward[office][rng.below(3)])
  for gate in world.houses_without_lanes().filter(_ => rng.chance(0.5)) { world.lay_lane_to(gate) }
  for _ in 0..8 {
    meddle(edit world, edit undoable, edit rng)
    run_for(edit world, 5)
  }

  world
}

test "going back brings the best lanes and boards, and only carries the letters that it must" {
  set_time_limit(4m)
  var world = relaid_village(each(0..24))
  (before, best) = (copy world.post, copy world.score.best else panic("it had every house"))
  world.go_back_to_best()
  lanes = world.post.lanes
  expect (lanes.routes, lanes.boards) == (best.lanes.routes, best.lanes.boards)
  expect world.score.now == best.survey and world.score.best == best
  expect (world.post.delivered, world.post.returned) == (before.delivered, before.returned)

  for id, trip in before.trips {
    var at = trip.letter.at
    while before.lanes.routes[at] != lanes.routes[at] {
      at = before.lanes.before(at) else panic("the office's way never changes")
    }

    expect world.post.trips[id].letter.at == at
    expect world.post.trips[id].letter.tried == trip.letter.tried
  }

  // No envelope or ink is left on a lane that now comes from somewhere else.
  spots =
    world.walkers.map(walker => walker.leg.spot()) + world.ink.trails.map(trail => Spot(trail.lane))
  expect spots.all(spot => before.lanes.routes[spot] == lanes.routes[spot])
  expect world.ink.blame().keys().all(branch => lanes.has_sign(branch))
}

test "after going back, each house that had a letter out or was owed one gets it" {
  set_time_limit(4m)
  var world = relaid_village(each(0..24))
  world.until_next_letter = 9999
  homes = world.logbook.missed
    + world.post.trips.values().filter_map(trip => world.post.lanes.home_of(trip.letter.address))
  received = copy world.logbook.received
  world.go_back_to_best()
  _ = run_out(edit world)
  expect homes.size > 20 and homes.all(home => world.logbook.received[home] > received[home])
  expect world.logbook.missed.is_empty()
  expect world.post.sent == world.post.delivered + world.post.returned
}

test "going back puts up no more boards than have been earned" {
  best = planned.village(down_to: 90)
  var world = World(1)
  world.remember(best.best_plan())
  world.go_back_to_best()
  expect world.post.lanes.routes == best.post.lanes.routes
  expect world.post.lanes.boards == best.post.lanes.boards[..8] and world.post.spare_boards() == 0
  expect world.score.best?.survey == best.score.now
}
