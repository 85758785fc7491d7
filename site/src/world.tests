import ./curves
import ./letter
import ./looking { rabbit_and_birch }
import ./plainly
import ./planned
import ./survey
import ./watching { Watcher }

fn run_for(edit world: World, seconds: Int) {
  for _ in 0..seconds * 4 { world.step(0.25) }
}

fn run_to_ending(edit world: World, id: Int) -> Ending {
  for _ in 0..2000 {
    world.step(0.25)
    if world.logbook.ending_of(id) is some(ending) { return ending }
  }

  panic("the letter never came to an end")
}

test "a new village has lanes to its middle, and leaves most houses to the player" (seed: u8) {
  world = World(seed)
  lanes = world.post.lanes
  joined = lanes.houses_reached()
  expect 50 <= joined < 70 and world.houses_without_lanes().size > 200
  expect world.houses_without_lanes().all(gate => lanes.houses[gate] != village.goose_house)
}

test "a letter walks from the office's door to its house's, and never jumps" {
  var world = World(1)
  id = world.send(village.goose_house)
  var last = curves.doorstep(grid.plot_of(office))
  while world.walker(id) is some(walker) {
    expect (walker.place(world.post.lanes) - last).length() < 6
    last = walker.place(world.post.lanes)
    world.step(0.02)
  }

  home = world.post.lanes.home_of(village.goose_house) else panic("every village has it")
  expect (last - curves.doorstep(grid.plot_of(home))).length() < 6
  expect world.logbook.endings.any(ending => ending.walker.id == id and ending.gate == home)
}

test "a house that missed a letter gets a new one once it has a lane" {
  var world = World(1)
  home = world.houses_without_lanes()[0]
  address = world.post.lanes.houses[home] else panic("it's a house")
  id = world.send(address)
  expect run_to_ending(edit world, id).gate is none and world.logbook.missed.has(home)

  world.lay_lane_to(home)
  again =
    world.walkers.last_where(walker => walker.address == address)?.id else panic("none was sent")
  expect again != id and not world.logbook.missed.has(home)
  expect run_to_ending(edit world, again).gate == home and world.logbook.received[home] >= 1
}

test "left alone, the post delivers most letters and returns some" {
  var world = World(1)
  run_for(edit world, 300)
  expect world.post.delivered > 3 * world.post.returned > 30
  expect world.logbook.percent_in_vain() is some(percent) and 10 < percent < 80
  expect 10 < world.walkers.size < 25
}

test "a letter leaves ink on just the lanes that it backs out of, and blames their signs" {
  var world = World(1)
  lanes = copy world.post.lanes
  stray = pictures.all_addresses()
      .filter(address => not lanes.houses.has(address))
      .max_by(address => letter.search(lanes, address).tried.size)
    else panic("some addresses have no house")
  tried = letter.search(lanes, stray).tried

  (world.walkers, world.ink, world.until_next_letter) = ([], Ink(), 999)
  id = world.send(stray)
  expect run_to_ending(edit world, id).walker.steps_in_vain() == 2 * tried.size
  expect world.ink.trails.map(trail => Int(trail.lane)).sorted() == tried.sorted()
  expect world.ink.blame().keys().sorted() == tried.filter(spot => lanes.has_sign(spot)).sorted()
  for branch, blame in world.ink.blame() {
    expect blame.steps == 2 * tried.count(spot => lanes.routes[spot].has(branch))
  }
}

test "rubbing out a busy branch strands no letter, and can be undone" {
  var world = World(1)
  before = copy world.post.lanes
  branch = world.ink.worst_sign(before) else panic("some sign has misled")
  world.nail_up(Board { branch, face: :pairs(:door_and_tree) })
  expect world.walkers.any(walker => before.routes[walker.leg.spot()].has(branch))

  rubbings = world.rub_out(branch) else panic("it's a branch")
  expect world.walkers.all(walker => world.post.lanes.reaches(walker.leg.spot()))
  expect world.ink.trails.all(trail => world.post.lanes.reaches(trail.lane))
  expect world.post.lanes.boards.is_empty() and world.rub_out(office) is none
  run_for(edit world, 5)

  world.restore(rubbings)
  expect world.post.lanes.routes == before.routes and world.post.lanes.boards.size == 1
}

type Edit = rub_out_under(u8) | undo | lay_lane_to(Spot) | wait(u8)
type Edits = List<Edit> where it.size <= 12

test "every letter has a walker on a lane, whatever is done to the lanes" (edits: Edits) {
  var world = World(1), undoable = List<Rubbings>()
  for change in edits {
    match change {
      :rub_out_under(k) => if world.walkers.get(k % 16) is some(walker)
          and world.rub_out(walker.leg.spot()) is some(rubbings) {
        undoable.push(rubbings)
      }
      :undo => if undoable.pop() is some(rubbings) { world.restore(rubbings) }
      :lay_lane_to(spot) => world.lay_lane_to(spot)
      :wait(ticks) => for _ in 0..ticks % 32 { world.step(0.2) }
    }

    expect world.walkers.all(walker => world.post.lanes.reaches(walker.leg.spot()))
    expect world.walkers
        .filter(walker => not walker.is_on_last_leg())
        .map(walker => walker.id)
        .sorted()
      == world.post.trips.keys().sorted()
  }

  run_for(edit world, 10)
}

test "a letter that's in the garden when its lane is rubbed out still counts as received" {
  var world = World(1)
  id = world.send(village.goose_house)
  while world.walker(id)?.leg is not some(:up_garden(_)) { world.step(0.1) }
  home = world.post.lanes.home_of(village.goose_house) else panic("every village has it")
  _ = world.rub_out(home)
  expect world.logbook.ending_of(id)?.gate == home and not world.logbook.missed.has(home)
}

// ## Against someone who watches

// The first village before any letter has been sent, so that a watcher sees every step.
fn village_at_dawn() -> World {
  var rng = random.new(1)
  land = Village(edit rng)
  var world = World { seed: 1, post: Post(land.houses()), village: land, rng }
  world.lay_old_lanes()
  world
}

// Rubs out a branch that a letter is on, undoes any earlier rubbing, lays a lane to a letter's
// house, moves a board, or pins a notice for a letter, even on the way to its house.
fn meddle(edit world: World, edit undoable: List<Rubbings>, edit rng: Rng) {
  lanes = copy world.post.lanes
  walker = rng.choice(world.walkers) else return
  branch = rng.choice(lanes.routes[walker.leg.spot()]) else panic("it's on a lane")
  match rng.below(7) {
    0 => if world.rub_out(branch) is some(rubbings) { undoable.push(rubbings) }
    1 | 2 => if not undoable.is_empty() { world.restore(undoable.remove(rng.below(undoable.size))) }
    3 => for other in copy world.walkers {
      if lanes.home_of(other.address) is some(home) { world.lay_lane_to(home) }
    }
    4 => world.nail_up(Board { branch, face: :pairs(pictures.Pairing.all[rng.below(3)]) })
    5 => world.nail_up(Board { branch, face: :notice(walker.address) })
    else => if rng.choice(lanes.boards) is some(board) { world.take_down(board) }
  }
}

// Watches some quarter seconds of meddling with a busy post, and checks after each change.
fn watch_meddling(seed: Int, ticks: Int, check: fn(World, Watcher)) -> World {
  var world = village_at_dawn(), watcher = Watcher {}
  var undoable = List<Rubbings>(), rng = random.new(seed)
  for _ in 0..30 {
    _ = world.send(senders.choose_address(world.post.lanes, edit rng))
  }

  for tick in 0..ticks {
    watcher.watch(edit world)
    check(world, watcher)
    if tick < 20 or not rng.chance(0.15) { continue }
    meddle(edit world, edit undoable, edit rng)
    watcher.notice_changes(world.post.lanes)
    check(world, watcher)
  }

  world
}

test "a letter's steps are in vain unless they're on the way to where it is" (seed: u16) {
  set_time_limit(2m)
  _ = watch_meddling(seed, 400, (world, watcher) => {
    for walker in world.walkers {
      at = world.post.trips.get(walker.id)?.letter.at else walker.leg.spot()
      expect walker.steps == watcher.steps_of(walker.id)
      expect walker.steps_in_vain() == walker.steps - (world.post.lanes.routes[at].size - 1)
      expect 0 <= walker.steps_in_vain() <= walker.steps
    }
  })
}

test "while nothing is edited, no letter takes more steps than its house's worst walk" (seed: u8) {
  set_time_limit(2m)
  var world = World(seed), as_long = 0
  for _ in 0..240 {
    world.step(0.5)
    for walker in world.walkers {
      home = world.post.lanes.home_of(walker.address) else continue
      worst = survey.worst_walk(world.post.lanes, home) else continue
      expect walker.steps <= worst.steps
      if walker.steps == worst.steps and worst.in_vain > 0 { as_long += 1 }
    }
  }

  // Some letters do have no luck at all.
  expect as_long > 0
}

test "the steps down a lane that's rubbed out were in vain" {
  var world = village_at_dawn()
  id = world.send(village.goose_house)
  while world.walker(id)?.steps != 3 { world.step(0.1) }
  _ = world.rub_out(world.post.trips[id].letter.tried[0])
  expect world.walker(id)?.steps_in_vain() == 3
}

test "no sign is to blame for a letter whose house is down its branch" {
  var world = village_at_dawn()
  world.until_next_letter = 999
  id = world.send(village.goose_house)
  home = world.post.lanes.home_of(village.goose_house) else panic("every village has it")
  way = copy world.post.lanes.routes[home]

  // The last lane is drawn again once the letter has tried it, so it backs all the way out.
  while world.post.trips[id].letter.at != home { world.step(0.1) }
  _ = world.rub_out(home)
  is_drawn_at_once = each(true, false)
  if is_drawn_at_once { world.lay(way) }
  expect run_to_ending(edit world, id).gate is none
  expect way.any(branch => world.ink.blame().has(branch)) == not is_drawn_at_once
  world.lay(way)
  expect not way.any(branch => world.ink.blame().has(branch))
}

test "the ink and the blame of many letters are exact, while the lanes and boards change" (
  seed: u16,
) {
  set_time_limit(2m)
  _ = watch_meddling(seed, 240, (world, watcher) => {
    expect world.ink.trails.map(trail => Spot(trail.lane)) == watcher.inked
    expect world.ink.blame() == watcher.blame()
  })
}

test "ink and blame last for a minute" {
  var world = village_at_dawn()
  while world.ink.blame().is_empty() { world.step(0.25) }
  (world.walkers, world.until_next_letter) = ([], 999)
  run_for(edit world, 59)
  expect not world.ink.blame().is_empty() and not world.ink.trails.is_empty()
  run_for(edit world, 2)
  expect world.ink.blame().is_empty() and world.ink.trails.is_empty()
}

// ## Undo

fn full_village() -> World {
  var world = World(1)
  for gate in world.houses_without_lanes().sorted_by(remoteness) { world.lay_lane_to(gate) }
  run_for(edit world, 120)
  world.until_next_letter = 9999
  world
}

// Runs until every letter is in, and gives the house that took each, or none if it came back.
fn run_out(edit world: World) -> Map<Int, Spot?> {
  var gates = Map<Int, Spot?>()
  for _ in 0..8000 {
    for ending in world.logbook.endings { gates[ending.walker.id] = ending.gate }
    if world.walkers.is_empty() { return gates }
    world.step(0.25)
  }

  panic("some letter never came to an end")
}

test "if a high street is rubbed out and that's undone at once, each letter ends as it would have" {
  var world = full_village(), undisturbed = copy world
  ids = world.walkers.map(walker => walker.id)
  street = world.post.lanes.onward[office][each(0..3)]
  rubbings = world.rub_out(street) else panic("it's a branch")

  // A paused page still draws frames.
  for _ in 0..each(0, 5) { world.step(0) }
  world.restore(rubbings)
  (gates, wanted) = (run_out(edit world), run_out(edit undisturbed))
  expect ids.size > 70 and ids.count(id => gates[id] != wanted[id]) == 0
  expect world.post.returned == undisturbed.post.returned
}

test "a letter that's carried off a branch waits three seconds, which leaves time to undo" {
  var world = full_village()
  lanes = copy world.post.lanes
  street = lanes.onward[office][each(0..3)]
  carried =
    world.post.trips.keys().filter(id => lanes.routes[world.post.trips[id].letter.at].has(street))
  _ = world.rub_out(street)
  for _ in 0..11 { world.step(0.25) }
  expect carried.size > 5 and carried.all(id => world.walker(id)?.leg == :down(office))
  world.step(0.25)
  expect carried.all(id => world.walker(id)?.leg != :down(office))
}

test "after a later undo, a letter that's still out is delivered, and one that gave up is sent again" {
  var world = full_village()
  (trips, received) = (copy world.post.trips, copy world.logbook.received)
  street = world.post.lanes.onward[office][each(0..3)]
  rubbings = world.rub_out(street) else panic("it's a branch")
  run_for(edit world, each(1, 3, 10))
  still_out = world.post.trips.keys()
  world.restore(rubbings)

  gates = run_out(edit world)
  for id, trip in trips {
    if still_out.has(id) { expect gates[id] == trip.home }
    if trip.home is some(home) { expect world.logbook.received[home] > received[home] }
  }
}

test "rubbing out a high street and undoing that, over and over, keeps no letter out" {
  set_time_limit(2m)
  var world = full_village()
  street = world.post.lanes.onward[office][each(0..3)]
  ids = world.post.trips.keys()

  // It's gone for nearly as long as a carried letter waits, and is only back for one frame.
  for _ in 0..200 {
    if not ids.any(id => world.post.trips.has(id)) { break }
    rubbings = world.rub_out(street) else panic("it's a branch")
    for _ in 0..11 { world.step(0.25) }
    world.restore(rubbings)
    world.step(0.02)
  }

  expect ids.count(id => world.post.trips.has(id)) == 0
}

test "two rubbings out, one inside the other, can be undone in either order" {
  var world = World(1)
  before = copy world.post.lanes
  home = before.home_of(village.goose_house) else panic("every village has it")
  id = world.send(village.goose_house)
  inner = world.rub_out(home) else panic("it's a branch")
  outer = world.rub_out(before.routes[home][1]) else panic("it's a branch")
  for rubbings in each([inner, outer], [outer, inner]) { world.restore(rubbings) }
  expect grid.all_spots().all(spot => world.post.lanes.routes[spot] == before.routes[spot])
  expect run_to_ending(edit world, id).gate == home
}

test "a board comes back when the inner of two rubbings out is undone first" {
  var world = World(1)
  lanes = copy world.post.lanes
  way = lanes.routes[lanes.home_of(village.goose_house) else panic("every village has it")]
  branch = way.last_where(spot => lanes.has_sign(spot)) else panic("there's a fork on the way")
  world.nail_up(Board { branch, face: :pairs(:door_and_tree) })
  inner = world.rub_out(branch) else panic("it's a branch")
  outer = world.rub_out(way[1]) else panic("it's a branch")
  world.restore(inner)
  world.restore(outer)
  expect world.post.lanes.boards == [Board { branch, face: :pairs(:door_and_tree) }]
}

test "undoing every rubbing out, in any order, brings back all the lanes and boards" (seed: u16) {
  var world = village_at_dawn(), rng = random.new(seed)
  signs = grid.all_spots().filter(branch => world.post.lanes.has_sign(branch))
  for _ in 0..7 {
    branch = rng.choice(signs) else panic("there are many")
    face = if rng.chance(0.3) {
      lanes.Face.notice(rabbit_and_birch)
    } else {
      :pairs(pictures.Pairing.all[rng.below(3)])
    }

    world.nail_up(Board { branch, face })
  }

  before = copy world.post.lanes
  var undoable = List<Rubbings>()
  for _ in 0..5 {
    board = rng.choice(before.boards) else panic("some are up")
    branch = rng.choice(before.routes[board.branch]) else panic("it's on a lane")
    if world.rub_out(branch) is some(rubbings) { undoable.push(rubbings) }
  }

  rng.shuffle(edit undoable)
  for rubbings in undoable { world.restore(rubbings) }
  expect grid.all_spots().all(spot => world.post.lanes.routes[spot] == before.routes[spot])
  expect Set.of(world.post.lanes.boards) == Set.of(before.boards)
}

test "after any meddling, every letter comes in, and the office counts each once" (seed: u16) {
  set_time_limit(2m)
  var world = watch_meddling(seed, 200, (_, _) => {})
  trips = copy world.post.trips
  world.until_next_letter = 9999
  gates = run_out(edit world)
  for id, trip in trips {
    home = world.post.lanes.home_of(trip.letter.address)
    expect gates[id] == home or (gates[id] is none and trip.home is none)
  }

  expect world.post.delivered == world.logbook.received.sum()
  expect world.post.sent == world.post.delivered + world.post.returned
}

// ## Letters that come back

test "when a high street is rubbed out and drawn again by hand, its houses still get their post" {
  var world = full_village()
  (lanes, trips) = (copy world.post.lanes, copy world.post.trips)
  received = copy world.logbook.received
  street = lanes.onward[office][each(0..3)]
  _ = world.rub_out(street)
  for spot in lanes.spots_down(street) { world.lay(lanes.routes[spot]) }

  gates = run_out(edit world)
  homes = trips.values().filter_map(trip => trip.home)
  expect trips.any((id, trip) => trip.home is not none and gates[id] is none)
  expect homes.count(home => world.logbook.received[home] == received[home]) == 0
}

test "a house whose letter came back is waiting for a lane, or has another on its way" (seed: u16) {
  set_time_limit(2m)
  _ = watch_meddling(seed, 300, (world, watcher) => {
    for address in watcher.owed {
      home = world.post.lanes.home_of(address) else continue
      expect world.logbook.missed.has(home)
        or world.post.trips.any((_, trip) => trip.letter.address == address)
    }

    expect not world.logbook.missed.any(home => world.post.lanes.reaches(home))
  })
}

// ## Pause

test "rubbing out and undoing while the post is paused delivers nothing" {
  var world = full_village()
  delivered = world.post.delivered
  for _ in 0..20 {
    rubbings = world.rub_out(world.post.lanes.onward[office][0]) else panic("it's a branch")
    world.restore(rubbings)
    world.step(0)
  }

  expect world.post.delivered == delivered
}

// ## The survey

test "the survey is up to date after any edit" (seed: u16) {
  set_time_limit(2m)
  var world = World(1), undoable = List<Rubbings>(), rng = random.new(seed)
  for _ in 0..20 {
    meddle(edit world, edit undoable, edit rng)
    expect world.score.now == survey.of(world.post.lanes)
    run_for(edit world, 1)
  }
}

test "without the 20 houses of one high street, the first village's sum is 358" {
  var world = World(1)
  rubbings = world.rub_out(looking.street_of_twenty(world.post.lanes)) else panic("it's a branch")
  expect world.score.now == survey.Survey { houses: 30, steps: 358, left_out: 321 }
  world.restore(rubbings)
  expect world.score.now == survey.Survey { houses: 50, steps: 1028, left_out: 301 }
}

test "left alone for ten minutes, the first village keeps its average, and earns no star" {
  var world = World(1)
  run_for(edit world, 600)
  expect world.score.now.average() == "20.6" and world.score.trend() is none
  expect world.score.stars() == 0 and world.score.best is none
}

test "lanes that are laid in one go are only judged once they're all there" {
  var world = World(1)
  last = world.houses_without_lanes().max_by(remoteness) else panic("there are many")
  for gate in world.houses_without_lanes().sorted_by(remoteness) {
    if gate != last { world.lay_lane_to(gate) }
  }

  expect world.score.now.left_out == 1 and world.score.best is none
  beyond = grid.neighbors(last).filter(spot => not world.post.lanes.reaches(spot))
  way = paths.from_nearest_lane(world.post.lanes, last)
  world.lay(way + beyond.filter(spot => not way.has(spot)))
  expect world.score.best?.lanes == world.post.lanes and world.score.stars() == 1
}

test "on the shortest ways, nailing up the board that saves most earns three stars with no notice" {
  set_time_limit(4m)

  // How many it takes depends on how the ties between ways fall. The owner's tries took 115 to 130.
  (seed, needed) = each((0, 111), (1, 103), (2, 104), (3, 119), (4, 117))
  var world = planned.village_of_shortest_ways(seed)
  var offers =
    planned.boards_by_size(world).map(board => (survey.worth_of(world.post.lanes, board), board))

  // No board saves more because another is up, so only the leading offer has to be priced again.
  while world.score.stars() < 3 {
    offers.sort_by(offer => offer.0)
    (stale, board) = offers.pop() else panic("boards can't earn it")
    worth = survey.worth_of(world.post.lanes, board)
    expect worth <= stale and world.post.spare_boards() > 0
    if worth == stale { world.nail_up(board) } else { offers.push((worth, board)) }
  }

  boards = world.post.lanes.boards
  expect boards.size == needed and boards.all(board => board.face is :pairs(_))
  expect world.score.now.houses == 351 and plainly.sum_of_worst_walks(world.post.lanes) <= 27 * 351
}

// ## Back to best

// A busy village with a best plan, in which a high street has been rubbed out and some of its
// houses joined by other ways.
fn relaid_village(seed: Int) -> World {
  var world = planned.village(down_to: 90), rng = random.new(seed), undoable = List<Rubbings>()
  run_for(edit world, 60)
  _ = world.rub_out(world.post.lanes.onward[office][rng.below(3)])
  for gate in world.houses_without_lanes().filter(_ => rng.chance(0.5)) { world.lay_lane_to(gate) }
  for _ in 0..8 {
    meddle(edit world, edit undoable, edit rng)
    run_for(edit world, 5)
  }

  world
}

test "going back brings the best lanes and boards, and only carries the letters that it must" {
  set_time_limit(4m)
  var world = relaid_village(each(0..24))
  (before, best) = (copy world.post, copy world.score.best else panic("it had every house"))
  world.go_back_to_best()
  lanes = world.post.lanes
  expect (lanes.routes, lanes.boards) == (best.lanes.routes, best.lanes.boards)
  expect world.score.now == best.survey and world.score.best == best
  expect (world.post.delivered, world.post.returned) == (before.delivered, before.returned)

  for id, trip in before.trips {
    var at = trip.letter.at
    while before.lanes.routes[at] != lanes.routes[at] {
      at = before.lanes.before(at) else panic("the office's way never changes")
    }

    expect world.post.trips[id].letter.at == at
    expect world.post.trips[id].letter.tried == trip.letter.tried
  }

  // No envelope or ink is left on a lane that now comes from somewhere else.
  spots =
    world.walkers.map(walker => walker.leg.spot()) + world.ink.trails.map(trail => Spot(trail.lane))
  expect spots.all(spot => before.lanes.routes[spot] == lanes.routes[spot])
  expect world.ink.blame().keys().all(branch => lanes.has_sign(branch))
}

test "after going back, each house that had a letter out or was owed one gets it" {
  set_time_limit(4m)
  var world = relaid_village(each(0..24))
  world.until_next_letter = 9999
  homes = world.logbook.missed
    + world.post.trips.values().filter_map(trip => world.post.lanes.home_of(trip.letter.address))
  received = copy world.logbook.received
  world.go_back_to_best()
  _ = run_out(edit world)
  expect homes.size > 20 and homes.all(home => world.logbook.received[home] > received[home])
  expect world.logbook.missed.is_empty()
  expect world.post.sent == world.post.delivered + world.post.returned
}

test "going back puts up no more boards than have been earned" {
  best = planned.village(down_to: 90)
  var world = World(1)
  world.remember(best.best_plan())
  world.go_back_to_best()
  expect world.post.lanes.routes == best.post.lanes.routes
  expect world.post.lanes.boards == best.post.lanes.boards[..8] and world.post.spare_boards() == 0
  expect world.score.best?.survey == best.score.now
}

// ## Notices

fn notice_at_street_of_twenty(world: World) -> Board {
  Board { branch: looking.street_of_twenty(world.post.lanes), face: :notice(rabbit_and_birch) }
}

test "a letter that's past the sign when its notice goes up carries on, and the next goes straight" {
  var world = village_at_dawn()
  world.until_next_letter = 9999
  notice = notice_at_street_of_twenty(world)
  home = world.post.lanes.home_of(rabbit_and_birch) else panic("the first village has it")

  // Which way a letter goes first is down to its whim.
  var id = world.send(rabbit_and_birch)
  while world.post.trips.get(id)?.letter.at != notice.branch {
    if world.walker(id) is none { id = world.send(rabbit_and_birch) }
    world.step(0.25)
  }

  var undisturbed = copy world
  world.nail_up(notice)
  expect world.post.trips == undisturbed.post.trips and world.walkers == undisturbed.walkers
  ending = run_to_ending(edit world, id)
  expect ending == run_to_ending(edit undisturbed, id)
  expect ending.gate == home and ending.walker.steps == 32
  expect undisturbed.ink.blame().has(notice.branch) and not world.ink.blame().has(notice.branch)

  for _ in 0..12 {
    id = world.send(rabbit_and_birch)
    next = run_to_ending(edit world, id)
    expect next.gate == home and next.walker.steps == 8
  }
}

test "a notice clears its sign's blame for that envelope, and no other" {
  var world = village_at_dawn()
  notice = notice_at_street_of_twenty(world)
  for detour in survey.fooled_by(world.post.lanes, notice.branch) {
    survey.Detour { address, steps } = detour
    world.ink.add_mistake(Mistake { branch: notice.branch, address, steps, time: 0 })
  }

  expect world.ink.blame()[notice.branch] == ink.Blame { letters: 22, steps: 272 }
  world.nail_up(notice)
  expect world.ink.blame()[notice.branch] == ink.Blame { letters: 21, steps: 248 }
}

test "a house that's joined down its notice's branch still gets its letters" {
  var world = village_at_dawn()
  world.until_next_letter = 9999
  gate = world.houses_without_lanes()[0]
  address = world.post.lanes.houses[gate] else panic("it's a house")
  var joined = copy world
  joined.lay_lane_to(gate)
  notice = Board { branch: joined.post.lanes.routes[gate][1], face: :notice(address) }

  world.nail_up(notice)
  world.lay_lane_to(gate)
  expect world.post.lanes.boards == [notice] and world.score.now == joined.score.now
  id = world.send(address)
  expect run_to_ending(edit world, id).gate == gate
}

test "Undo only pins a notice again if there's a board to spare" {
  var world = village_at_dawn()
  notice = notice_at_street_of_twenty(world)
  world.nail_up(notice)
  rubbings = world.rub_out(notice.branch) else panic("it's a branch")
  used = each(6, 7)
  for board in planned.boards_by_size(world)[..used] { world.nail_up(board) }
  world.restore(rubbings)
  expect world.post.lanes.boards.size == 7 and world.post.lanes.boards.has(notice) == (used == 6)
}
