import ../curves
import ../letter
import ../running { run_for }
import ../survey

test "a letter walks from the office's door to its house's, and never jumps" {
  var world = World(1)
  id = world.send(village.goose_house)
  var last = curves.doorstep(grid.plot_of(office))
  while world.walker(id) is some(walker) {
    expect (walker.place(world.post.lanes) - last).length() < 6
    last = walker.place(world.post.lanes)
    world.step(0.02)
  }

  home = world.post.lanes.home_of(village.goose_house) else panic("every village has it")
  expect (last - curves.doorstep(grid.plot_of(home))).length() < 6
  expect world.logbook.endings.any(ending => ending.walker.id == id and ending.gate == home)
}

test "left alone, the post delivers most letters and returns some" {
  var world = World(1)
  run_for(edit world, 300)
  expect world.post.delivered > 3 * world.post.returned > 30
  expect world.logbook.percent_in_vain() is some(percent) and 10 < percent < 80
  expect 10 < world.walkers.size < 25
}

test "a letter's steps are in vain unless they're on the way to where it is" (seed: u16) {
  set_time_limit(2m)
  _ = watch_meddling(seed, 400, (world, watcher) => {
    for walker in world.walkers {
      at = world.post.trips.get(walker.id)?.letter.at else walker.leg.spot()
      expect walker.steps == watcher.steps_of(walker.id)
      expect walker.steps_in_vain() == walker.steps - (world.post.lanes.routes[at].size - 1)
      expect 0 <= walker.steps_in_vain() <= walker.steps
    }
  })
}

test "while nothing is edited, no letter takes more steps than its house's worst walk" (seed: u8) {
  set_time_limit(2m)
  var world = World(seed), as_long = 0
  for _ in 0..240 {
    world.step(0.5)
    for walker in world.walkers {
      home = world.post.lanes.home_of(walker.address) else continue
      worst = survey.worst_walk(world.post.lanes, home) else continue
      expect walker.steps <= worst.steps
      if walker.steps == worst.steps and worst.in_vain > 0 { as_long += 1 }
    }
  }

  // Some letters do have no luck at all.
  expect as_long > 0
}

test "the steps down a lane that's rubbed out were in vain" {
  var world = village_at_dawn()
  id = world.send(village.goose_house)
  while world.walker(id)?.steps != 3 { world.step(0.1) }
  _ = world.rub_out(world.post.trips[id].letter.tried[0])
  expect world.walker(id)?.steps_in_vain() == 3
}

// ## Ink and blame

test "a letter leaves ink on just the lanes that it backs out of, and blames their signs" {
  var world = World(1)
  lanes = copy world.post.lanes
  stray = pictures.all_addresses()
      .filter(address => not lanes.houses.has(address))
      .max_by(address => letter.search(lanes, address).tried.size)
    else panic("some addresses have no house")
  tried = letter.search(lanes, stray).tried

  (world.walkers, world.ink, world.until_next_letter) = ([], Ink(), 999)
  id = world.send(stray)
  expect run_to_ending(edit world, id).walker.steps_in_vain() == 2 * tried.size
  expect world.ink.trails.map(trail => Int(trail.lane)).sorted() == tried.sorted()
  expect world.ink.blame().keys().sorted() == tried.filter(spot => lanes.has_sign(spot)).sorted()
  for branch, blame in world.ink.blame() {
    expect blame.steps == 2 * tried.count(spot => lanes.routes[spot].has(branch))
  }
}

test "no sign is to blame for a letter whose house is down its branch" {
  var world = village_at_dawn()
  world.until_next_letter = 999
  id = world.send(village.goose_house)
  home = world.post.lanes.home_of(village.goose_house) else panic("every village has it")
  way = copy world.post.lanes.routes[home]

  // The last lane is drawn again once the letter has tried it, so it backs all the way out.
  while world.post.trips[id].letter.at != home { world.step(0.1) }
  _ = world.rub_out(home)
  is_drawn_at_once = each(true, false)
  if is_drawn_at_once { world.lay(way) }
  expect run_to_ending(edit world, id).gate is none
  expect way.any(branch => world.ink.blame().has(branch)) == not is_drawn_at_once
  world.lay(way)
  expect not way.any(branch => world.ink.blame().has(branch))
}

test "the ink and the blame of many letters are exact, while the lanes and boards change" (
  seed: u16,
) {
  set_time_limit(2m)
  _ = watch_meddling(seed, 240, (world, watcher) => {
    expect world.ink.trails.map(trail => Spot(trail.lane)) == watcher.inked
    expect world.ink.blame() == watcher.blame()
  })
}

test "ink and blame last for a minute" {
  var world = village_at_dawn()
  while world.ink.blame().is_empty() { world.step(0.25) }
  (world.walkers, world.until_next_letter) = ([], 999)
  run_for(edit world, 59)
  expect not world.ink.blame().is_empty() and not world.ink.trails.is_empty()
  run_for(edit world, 2)
  expect world.ink.blame().is_empty() and world.ink.trails.is_empty()
}

// ## Letters that come back

test "a house that missed a letter gets a new one once it has a lane" {
  var world = World(1)
  home = world.houses_without_lanes()[0]
  address = world.post.lanes.houses[home] else panic("it's a house")
  id = world.send(address)
  expect run_to_ending(edit world, id).gate is none and world.logbook.missed.has(home)

  world.lay_lane_to(home)
  again =
    world.walkers.last_where(walker => walker.address == address)?.id else panic("none was sent")
  expect again != id and not world.logbook.missed.has(home)
  expect run_to_ending(edit world, again).gate == home and world.logbook.received[home] >= 1
}

test "when a high street is rubbed out and drawn again by hand, its houses still get their post" {
  var world = full_village()
  (lanes, trips) = (copy world.post.lanes, copy world.post.trips)
  received = copy world.logbook.received
  street = lanes.onward[office][each(0..3)]
  _ = world.rub_out(street)
  for spot in lanes.spots_down(street) { world.lay(lanes.routes[spot]) }

  gates = run_out(edit world)
  homes = trips.values().filter_map(trip => trip.home)
  expect trips.any((id, trip) => trip.home is not none and gates[id] is none)
  expect homes.count(home => world.logbook.received[home] == received[home]) == 0
}

test "a house whose letter came back is waiting for a lane, or has another on its way" (seed: u16) {
  set_time_limit(2m)
  _ = watch_meddling(seed, 300, (world, watcher) => {
    for address in watcher.owed {
      home = world.post.lanes.home_of(address) else continue
      expect world.logbook.missed.has(home)
        or world.post.trips.any((_, trip) => trip.letter.address == address)
    }

    expect not world.logbook.missed.any(home => world.post.lanes.reaches(home))
  })
}
