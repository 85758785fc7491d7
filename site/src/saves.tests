import ./apprentice { Apprentice }
import ./grid
import ./village

test "a village is the same after it's saved and resumed" (seed: u8, seconds: u8) {
  set_time_limit(2m)
  var world = World(seed), apprentice = Apprentice()
  for _ in 0..seconds {
    world.step(1)
    apprentice.work(edit world, 1)
  }

  save = json.try_decode<Save>(json.encode(of(world, false))) else panic("it can be read")
  resumed = World.resume(save)
  expect resumed.post.lanes == world.post.lanes and resumed.logbook.missed == world.logbook.missed
  expect (resumed.post.sent, resumed.post.delivered, resumed.post.returned)
    == (world.post.sent, world.post.delivered, world.post.returned)
  expect resumed.walkers.map(walker => walker.address)
    == world.post.trips.values().map(trip => trip.letter.address)
  expect of(resumed, false) == save
}

test "a save that was written by hand still makes a village that runs" (
  plan: Plan,
  missed: List<Spot>,
  count: u32,
) {
  set_time_limit(2m)
  spokes = (grid.neighbors(office) + plan.lanes.map(((_, to)) => to)).map(to => (office, to))
  var world = World.resume(Save {
    plan: Plan { ..plan, lanes: spokes + plan.lanes },
    received: List.filled(lanes.spot_count, count),
    returned: count,
    missed,
    out: [village.goose_house],
    has_apprentice: true,
  })

  for (from, to) in plan_of(world).lanes { expect grid.neighbors(from).has(to) }
  expect world.logbook.missed.all(gate => world.houses_without_lanes().has(gate))

  var apprentice = Apprentice()
  for _ in 0..30 {
    world.step(1)
    apprentice.work(edit world, 1)
  }

  expect of(world, true).returned >= count
}
