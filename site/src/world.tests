// The helpers that the tests of the world's parts share, and the tests that mix all kinds of edit.
import ./looking { rabbit_and_birch }
import ./running { run_for }
import ./watching { Watcher }

fn run_to_ending(edit world: World, id: Int) -> Ending {
  for _ in 0..2000 {
    world.step(0.25)
    if world.logbook.ending_of(id) is some(ending) { return ending }
  }

  panic("the letter never came to an end")
}

// The first village before any letter has been sent, so that a watcher sees every step.
fn village_at_dawn() -> World {
  var rng = random.new(1)
  land = Village(edit rng)
  var world = World { seed: 1, post: Post(land.houses()), village: land, rng }
  world.lay_old_lanes()
  world
}

// Rubs out a branch that a letter is on, undoes any earlier rubbing, lays a lane to a letter's
// house, moves a board, or pins a notice for a letter, even on the way to its house.
fn meddle(edit world: World, edit undoable: List<Rubbings>, edit rng: Rng) {
  lanes = copy world.post.lanes
  walker = rng.choice(world.walkers) else return
  branch = rng.choice(lanes.routes[walker.leg.spot()]) else panic("it's on a lane")
  match rng.below(7) {
    0 => if world.rub_out(branch) is some(rubbings) { undoable.push(rubbings) }
    1 | 2 => if not undoable.is_empty() { world.restore(undoable.remove(rng.below(undoable.size))) }
    3 => for other in copy world.walkers {
      if lanes.home_of(other.address) is some(home) { world.lay_lane_to(home) }
    }
    4 => world.nail_up(Board { branch, face: :pairs(pictures.Pairing.all[rng.below(3)]) })
    5 => world.nail_up(Board { branch, face: :notice(walker.address) })
    else => if rng.choice(lanes.boards) is some(board) { world.take_down(board) }
  }
}

// Watches some quarter seconds of meddling with a busy post, and checks after each change.
fn watch_meddling(seed: Int, ticks: Int, check: fn(World, Watcher)) -> World {
  var world = village_at_dawn(), watcher = Watcher {}
  var undoable = List<Rubbings>(), rng = random.new(seed)
  for _ in 0..30 {
    _ = world.send(senders.choose_address(world.post.lanes, edit rng))
  }

  for tick in 0..ticks {
    watcher.watch(edit world)
    check(world, watcher)
    if tick < 20 or not rng.chance(0.15) { continue }
    meddle(edit world, edit undoable, edit rng)
    watcher.notice_changes(world.post.lanes)
    check(world, watcher)
  }

  world
}

fn full_village() -> World {
  var world = World(1)
  for gate in world.houses_without_lanes().sorted_by(remoteness) { world.lay_lane_to(gate) }
  run_for(edit world, 120)
  world.until_next_letter = 9999
  world
}

// Runs until every letter is in, and gives the house that took each, or none if it came back.
fn run_out(edit world: World) -> Map<Int, Spot?> {
  var gates = Map<Int, Spot?>()
  for _ in 0..8000 {
    for ending in world.logbook.endings { gates[ending.walker.id] = ending.gate }
    if world.walkers.is_empty() { return gates }
    world.step(0.25)
  }

  panic("some letter never came to an end")
}

fn notice_at_street_of_twenty(world: World) -> Board {
  Board { branch: looking.street_of_twenty(world.post.lanes), face: :notice(rabbit_and_birch) }
}

// ## Any mix of edits

type Edit = rub_out_under(u8) | undo | lay_lane_to(Spot) | wait(u8)
type Edits = List<Edit> where it.size <= 12

test "every letter has a walker on a lane, whatever is done to the lanes" (edits: Edits) {
  var world = World(1), undoable = List<Rubbings>()
  for change in edits {
    match change {
      :rub_out_under(k) => if world.walkers.get(k % 16) is some(walker)
          and world.rub_out(walker.leg.spot()) is some(rubbings) {
        undoable.push(rubbings)
      }
      :undo => if undoable.pop() is some(rubbings) { world.restore(rubbings) }
      :lay_lane_to(spot) => world.lay_lane_to(spot)
      :wait(ticks) => for _ in 0..ticks % 32 { world.step(0.2) }
    }

    expect world.walkers.all(walker => world.post.lanes.reaches(walker.leg.spot()))
    expect world.walkers
        .filter(walker => not walker.is_on_last_leg())
        .map(walker => walker.id)
        .sorted()
      == world.post.trips.keys().sorted()
  }

  run_for(edit world, 10)
}

test "after any meddling, every letter comes in, and the office counts each once" (seed: u16) {
  set_time_limit(2m)
  var world = watch_meddling(seed, 200, (_, _) => {})
  trips = copy world.post.trips
  world.until_next_letter = 9999
  gates = run_out(edit world)
  for id, trip in trips {
    home = world.post.lanes.home_of(trip.letter.address)
    expect gates[id] == home or (gates[id] is none and trip.home is none)
  }

  expect world.post.delivered == world.logbook.received.sum()
  expect world.post.sent == world.post.delivered + world.post.returned
}
