import ../looking { rabbit_and_birch }
import ../plainly
import ../planned
import ../running { run_for }
import ../survey

// ## The survey

test "the survey is up to date after any edit" (seed: u16) {
  set_time_limit(2m)
  var world = World(1), undoable = List<Rubbings>(), rng = random.new(seed)
  for _ in 0..20 {
    meddle(edit world, edit undoable, edit rng)
    expect world.score.now == survey.of(world.post.lanes)
    run_for(edit world, 1)
  }
}

test "without the 20 houses of one high street, the first village's sum is 358" {
  var world = World(1)
  rubbings = world.rub_out(looking.street_of_twenty(world.post.lanes)) else panic("it's a branch")
  expect world.score.now == survey.Survey { houses: 30, steps: 358, left_out: 321 }
  world.restore(rubbings)
  expect world.score.now == survey.Survey { houses: 50, steps: 1028, left_out: 301 }
}

test "left alone for ten minutes, the first village keeps its average, and earns no star" {
  var world = World(1)
  run_for(edit world, 600)
  expect world.score.now.average() == "20.6" and world.score.trend() is none
  expect world.score.stars() == 0 and world.score.best is none
}

test "lanes that are laid in one go are only judged once they're all there" {
  var world = World(1)
  last = world.houses_without_lanes().max_by(remoteness) else panic("there are many")
  for gate in world.houses_without_lanes().sorted_by(remoteness) {
    if gate != last { world.lay_lane_to(gate) }
  }

  expect world.score.now.left_out == 1 and world.score.best is none
  beyond = grid.neighbors(last).filter(spot => not world.post.lanes.reaches(spot))
  way = paths.from_nearest_lane(world.post.lanes, last)
  world.lay(way + beyond.filter(spot => not way.has(spot)))
  expect world.score.best?.lanes == world.post.lanes and world.score.stars() == 1
}

test "on the shortest ways, nailing up the board that saves most earns three stars with no notice" {
  set_time_limit(4m)

  // How many it takes depends on how the ties between ways fall. The owner's tries took 115 to 130.
  (seed, needed) = each((0, 111), (1, 103), (2, 104), (3, 119), (4, 117))
  var world = planned.village_of_shortest_ways(seed)
  var offers =
    planned.boards_by_size(world).map(board => (survey.worth_of(world.post.lanes, board), board))

  // No board saves more because another is up, so only the leading offer has to be priced again.
  while world.score.stars() < 3 {
    offers.sort_by(offer => offer.0)
    (stale, board) = offers.pop() else panic("boards can't earn it")
    worth = survey.worth_of(world.post.lanes, board)
    expect worth <= stale and world.post.spare_boards() > 0
    if worth == stale { world.nail_up(board) } else { offers.push((worth, board)) }
  }

  boards = world.post.lanes.boards
  expect boards.size == needed and boards.all(board => board.face is :pairs(_))
  expect world.score.now.houses == 351 and plainly.sum_of_worst_walks(world.post.lanes) <= 27 * 351
}

// ## Notices

test "a letter that's past the sign when its notice goes up carries on, and the next goes straight" {
  var world = village_at_dawn()
  world.until_next_letter = 9999
  notice = notice_at_street_of_twenty(world)
  home = world.post.lanes.home_of(rabbit_and_birch) else panic("the first village has it")

  // Which way a letter goes first is down to its whim.
  var id = world.send(rabbit_and_birch)
  while world.post.trips.get(id)?.letter.at != notice.branch {
    if world.walker(id) is none { id = world.send(rabbit_and_birch) }
    world.step(0.25)
  }

  var undisturbed = copy world
  world.nail_up(notice)
  expect world.post.trips == undisturbed.post.trips and world.walkers == undisturbed.walkers
  ending = run_to_ending(edit world, id)
  expect ending == run_to_ending(edit undisturbed, id)
  expect ending.gate == home and ending.walker.steps == 32
  expect undisturbed.ink.blame().has(notice.branch) and not world.ink.blame().has(notice.branch)

  for _ in 0..12 {
    id = world.send(rabbit_and_birch)
    next = run_to_ending(edit world, id)
    expect next.gate == home and next.walker.steps == 8
  }
}

test "a notice clears its sign's blame for that envelope, and no other" {
  var world = village_at_dawn()
  notice = notice_at_street_of_twenty(world)
  for detour in survey.fooled_by(world.post.lanes, notice.branch) {
    survey.Detour { address, steps } = detour
    world.ink.add_mistake(Mistake { branch: notice.branch, address, steps, time: 0 })
  }

  expect world.ink.blame()[notice.branch] == ink.Blame { letters: 22, steps: 272 }
  world.nail_up(notice)
  expect world.ink.blame()[notice.branch] == ink.Blame { letters: 21, steps: 248 }
}

test "a house that's joined down its notice's branch still gets its letters" {
  var world = village_at_dawn()
  world.until_next_letter = 9999
  gate = world.houses_without_lanes()[0]
  address = world.post.lanes.houses[gate] else panic("it's a house")
  var joined = copy world
  joined.lay_lane_to(gate)
  notice = Board { branch: joined.post.lanes.routes[gate][1], face: :notice(address) }

  world.nail_up(notice)
  world.lay_lane_to(gate)
  expect world.post.lanes.boards == [notice] and world.score.now == joined.score.now
  id = world.send(address)
  expect run_to_ending(edit world, id).gate == gate
}
