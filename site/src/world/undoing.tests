import ../looking { rabbit_and_birch }
import ../planned
import ../running { run_for }

test "rubbing out a busy branch strands no letter, and can be undone" {
  var world = World(1)
  before = copy world.post.lanes
  branch = world.ink.inkiest_sign(before) else panic("some sign has misled")
  world.nail_up(Board { branch, face: :pairs(:door_and_tree) })
  expect world.walkers.any(walker => before.routes[walker.leg.spot()].has(branch))

  rubbings = world.rub_out(branch) else panic("it's a branch")
  expect world.walkers.all(walker => world.post.lanes.reaches(walker.leg.spot()))
  expect world.ink.trails.all(trail => world.post.lanes.reaches(trail.lane))
  expect world.post.lanes.boards.is_empty() and world.rub_out(office) is none
  run_for(edit world, 5)

  world.restore(rubbings)
  expect world.post.lanes.routes == before.routes and world.post.lanes.boards.size == 1
}

test "a letter that's in the garden when its lane is rubbed out still counts as received" {
  var world = World(1)
  id = world.send(village.goose_house)
  while world.walker(id)?.leg is not some(:up_garden(_)) { world.step(0.1) }
  home = world.post.lanes.home_of(village.goose_house) else panic("every village has it")
  _ = world.rub_out(home)
  expect world.logbook.ending_of(id)?.gate == home and not world.logbook.missed.has(home)
}

test "if a high street is rubbed out and that's undone at once, each letter ends as it would have" {
  var world = full_village(), undisturbed = copy world
  ids = world.walkers.map(walker => walker.id)
  street = world.post.lanes.onward[office][each(0..3)]
  rubbings = world.rub_out(street) else panic("it's a branch")

  // A paused page still draws frames.
  for _ in 0..each(0, 5) { world.step(0) }
  world.restore(rubbings)
  (gates, wanted) = (run_out(edit world), run_out(edit undisturbed))
  expect ids.size > 70 and ids.count(id => gates[id] != wanted[id]) == 0
  expect world.post.returned == undisturbed.post.returned
}

test "a letter that's carried off a branch waits three seconds, which leaves time to undo" {
  var world = full_village()
  lanes = copy world.post.lanes
  street = lanes.onward[office][each(0..3)]
  carried =
    world.post.trips.keys().filter(id => lanes.routes[world.post.trips[id].letter.at].has(street))
  _ = world.rub_out(street)
  for _ in 0..11 { world.step(0.25) }
  expect carried.size > 5 and carried.all(id => world.walker(id)?.leg == :down(office))
  world.step(0.25)
  expect carried.all(id => world.walker(id)?.leg != :down(office))
}

test "after a later undo, a letter that's still out is delivered, and one that gave up is sent again" {
  var world = full_village()
  (trips, received) = (copy world.post.trips, copy world.logbook.received)
  street = world.post.lanes.onward[office][each(0..3)]
  rubbings = world.rub_out(street) else panic("it's a branch")
  run_for(edit world, each(1, 3, 10))
  still_out = world.post.trips.keys()
  world.restore(rubbings)

  gates = run_out(edit world)
  for id, trip in trips {
    if still_out.has(id) { expect gates[id] == trip.home }
    if trip.home is some(home) { expect world.logbook.received[home] > received[home] }
  }
}

test "rubbing out a high street and undoing that, over and over, keeps no letter out" {
  set_time_limit(2m)
  var world = full_village()
  street = world.post.lanes.onward[office][each(0..3)]
  ids = world.post.trips.keys()

  // It's gone for nearly as long as a carried letter waits, and is only back for one frame.
  for _ in 0..200 {
    if not ids.any(id => world.post.trips.has(id)) { break }
    rubbings = world.rub_out(street) else panic("it's a branch")
    for _ in 0..11 { world.step(0.25) }
    world.restore(rubbings)
    world.step(0.02)
  }

  expect ids.count(id => world.post.trips.has(id)) == 0
}

test "two rubbings out, one inside the other, can be undone in either order" {
  var world = World(1)
  before = copy world.post.lanes
  home = before.home_of(village.goose_house) else panic("every village has it")
  id = world.send(village.goose_house)
  inner = world.rub_out(home) else panic("it's a branch")
  outer = world.rub_out(before.routes[home][1]) else panic("it's a branch")
  for rubbings in each([inner, outer], [outer, inner]) { world.restore(rubbings) }
  expect grid.all_spots().all(spot => world.post.lanes.routes[spot] == before.routes[spot])
  expect run_to_ending(edit world, id).gate == home
}

test "a board comes back when the inner of two rubbings out is undone first" {
  var world = World(1)
  lanes = copy world.post.lanes
  way = lanes.routes[lanes.home_of(village.goose_house) else panic("every village has it")]
  branch = way.last_where(spot => lanes.has_sign(spot)) else panic("there's a fork on the way")
  world.nail_up(Board { branch, face: :pairs(:door_and_tree) })
  inner = world.rub_out(branch) else panic("it's a branch")
  outer = world.rub_out(way[1]) else panic("it's a branch")
  world.restore(inner)
  world.restore(outer)
  expect world.post.lanes.boards == [Board { branch, face: :pairs(:door_and_tree) }]
}

test "undoing every rubbing out, in any order, brings back all the lanes and boards" (seed: u16) {
  var world = village_at_dawn(), rng = random.new(seed)
  signs = grid.all_spots().filter(branch => world.post.lanes.has_sign(branch))
  for _ in 0..7 {
    branch = rng.choice(signs) else panic("there are many")
    face = if rng.chance(0.3) {
      lanes.Face.notice(rabbit_and_birch)
    } else {
      :pairs(pictures.Pairing.all[rng.below(3)])
    }

    world.nail_up(Board { branch, face })
  }

  before = copy world.post.lanes
  var undoable = List<Rubbings>()
  for _ in 0..5 {
    board = rng.choice(before.boards) else panic("some are up")
    branch = rng.choice(before.routes[board.branch]) else panic("it's on a lane")
    if world.rub_out(branch) is some(rubbings) { undoable.push(rubbings) }
  }

  rng.shuffle(edit undoable)
  for rubbings in undoable { world.restore(rubbings) }
  expect grid.all_spots().all(spot => world.post.lanes.routes[spot] == before.routes[spot])
  expect Set.of(world.post.lanes.boards) == Set.of(before.boards)
}

test "rubbing out and undoing while the post is paused delivers nothing" {
  var world = full_village()
  delivered = world.post.delivered
  for _ in 0..20 {
    rubbings = world.rub_out(world.post.lanes.onward[office][0]) else panic("it's a branch")
    world.restore(rubbings)
    world.step(0)
  }

  expect world.post.delivered == delivered
}

test "Undo only pins a notice again if there's a board to spare" {
  var world = village_at_dawn()
  notice = notice_at_street_of_twenty(world)
  world.nail_up(notice)
  rubbings = world.rub_out(notice.branch) else panic("it's a branch")
  used = each(6, 7)
  for board in planned.boards_by_size(world)[..used] { world.nail_up(board) }
  world.restore(rubbings)
  expect world.post.lanes.boards.size == 7 and world.post.lanes.boards.has(notice) == (used == 6)
}
