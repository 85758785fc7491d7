import ./apprentice { Apprentice }
import ./lanes { office }
import ./planned
import ./survey
import ./village
import ./world { World }

test "a village is the same after it's saved and resumed" (seed: u8, seconds: u8) {
  set_time_limit(2m)
  var world = World(seed), apprentice = Apprentice()
  for _ in 0..seconds {
    world.step(1)
    apprentice.work(edit world, 1)
  }

  save = json.try_decode<Save>(json.encode(world.to_save(false))) else panic("it can be read")
  resumed = World.resume(save)
  expect resumed.post.lanes == world.post.lanes and resumed.logbook.missed == world.logbook.missed
  expect (resumed.post.sent, resumed.post.delivered, resumed.post.returned)
    == (world.post.sent, world.post.delivered, world.post.returned)
  expect resumed.walkers.map(walker => walker.address)
    == world.post.trips.values().map(trip => trip.letter.address)
  expect resumed.to_save(false) == save
}

test "a save that was written by hand still makes a village that runs" (
  plan: Plan,
  best: Plan?,
  missed: List<Spot>,
  count: u32,
) {
  set_time_limit(2m)
  spokes = (grid.neighbors(office) + plan.lanes.map(((_, to)) => to)).map(to => (office, to))
  var world = World.resume(Save {
    plan: Plan { ..plan, lanes: spokes + plan.lanes },
    received: List.filled(lanes.spot_count, count),
    returned: count,
    missed,
    out: [village.goose_house],
    has_apprentice: true,
    best: best.map(other => Plan { ..other, seed: plan.seed }),
  })

  for (from, to) in world.plan().lanes { expect grid.neighbors(from).has(to) }
  expect world.score.stars() == 0
  expect world.logbook.missed.all(gate => world.houses_without_lanes().has(gate))

  var apprentice = Apprentice()
  for _ in 0..30 {
    world.step(1)
    apprentice.work(edit world, 1)
  }

  expect world.to_save(true).returned >= count
}

fn saved_and_resumed(world: World) -> World {
  World.resume(
    json.try_decode<Save>(json.encode(world.to_save(false))) else panic("it can be read")
  )
}

test "a plan's boards of pairs are saved as its boards" {
  boards_of_pairs = [BoardOfPairs { branch: 494, pairing: :door_and_tree }]
  expect json.encode(Plan { seed: 1, lanes: [(547, 494)], boards_of_pairs })
    == `{"seed":1,"lanes":[[547,494]],"boards":[{"branch":494,"pairing":"door_and_tree"}],"notices":[]}`
}

test "a village is resumed with its paint dry" {
  resumed = saved_and_resumed(World(1))
  laid_at = grid.all_spots().filter_map(spot => resumed.lane_since(spot))
  expect laid_at.size > 50 and laid_at.all(time => F32(resumed.real_time) - time > 10)
}

test "the stars and the best plan are saved, whatever has become of the lanes" {
  var world = planned.village(down_to: 35)
  best = copy world.post.lanes
  _ = world.rub_out(best.onward[office][0])
  resumed = saved_and_resumed(world)
  expect resumed.score.stars() == 2 and resumed.score.best?.lanes == best
  expect resumed.score.now == world.score.now and resumed.score.trend() is none
}

test "notices are saved, both on the map and in the best plan" {
  var world = planned.village(down_to: 60)
  branch = world.post.lanes.onward[office][0]
  notices = survey.fooled_by(world.post.lanes, branch)[..3]
    .map(detour => Board { branch, face: :notice(detour.address) })
  for notice in notices { world.nail_up(notice) }
  best = copy world.post.lanes
  world.take_down(notices[1])

  resumed = saved_and_resumed(world)
  expect resumed.post.lanes == world.post.lanes and resumed.score.best?.lanes == best
  expect resumed.post.spare_boards() == world.post.spare_boards()
}

test "a save with more boards and notices than it has earned keeps the boards first" {
  world = World(1)
  branch = world.post.lanes.onward[office][0]
  plan = Plan {
    ..world.plan(),
    boards_of_pairs: Pairing.all.map(pairing => BoardOfPairs { branch, pairing }),
    notices: pictures.all_addresses().map(address => Notice { branch, address }),
  }

  resumed = World.resume(Save { ..world.to_save(false), plan })
  expect resumed.post.lanes.boards == plan.all_boards()[..world.post.spare_boards()]
  expect resumed.plan().boards_of_pairs == plan.boards_of_pairs
}

test "a saved best wins a tie with the plan that's on the map" {
  var world = planned.village(down_to: 60)
  best = copy world.post.lanes
  branch = grid.all_spots().first_where(spot => best.has_sign(spot) and best.houses_down(spot) == 1)
    else panic("there are many")
  world.nail_up(Board { branch, face: :pairs(:door_and_tree) })
  expect world.post.lanes != best and world.score.best?.survey == world.score.now
  expect saved_and_resumed(world).score.best?.lanes == best
}

test "another village's best plan is no use" {
  var world = World(1)
  plan = planned.village(down_to: 60).plan()
  world.remember(Plan { ..plan, seed: 2 })
  expect world.score.best is none
  world.remember(plan)
  expect world.score.stars() == 1
}
