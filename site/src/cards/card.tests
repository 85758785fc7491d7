// The cards for a letter, a house and writing a letter, and which of them is open.
import shading { vec2 }
import test_tabs { BrowserTab, css, wait }
import ../curves
import ../grid
import ../lanes { Spot }
import ../looking { click_on_map, color_on_map, is_in_plain_sight, is_near, run_until }
import ../opening { open_village, opening_world }
import ../paint/envelopes
import ../paths
import ../pictures { Kind }
import ../pointing
import ../reading { news, pictures_shown }
import ../village { goose_house }

with test_tabs

test "the first card follows the letter with the goose to its house" {
  set_time_limit(8m)
  var tab = open_village(), world = opening_world()
  id = world.walkers.last_where(walker => walker.address == goose_house)?.id
    else panic("it was sent")
  expect pictures_shown(tab) == ["red door", "goose", "pear tree"]
  expect news(tab) == "Following the signs."

  home = world.post.lanes.home_of(goose_house) else panic("every village has it")
  expect is_near(
    color_on_map(tab, pointing.middle_of_building(home) + vec2(0, -54)),
    0xffb81f,
    slack: 30,
  )

  run_until(tab, edit world, now => now.logbook.ending_of(id) is not none)
  walker = world.logbook.ending_of(id)?.walker else panic("it has ended")
  in_vain = walker.steps - (world.post.lanes.routes[home].size - 1)
  expect news(tab) == "Delivered!"
  expect tab.texts(css(".steps")) == ["{walker.steps} steps, {in_vain} in vain"]
}

test "a delivered letter's card stays a while, and then goes on to a letter that's still out" {
  set_time_limit(8m)
  tab = open_village()
  tab.set_gpu_drawing(false)
  for time in [11750ms, 6s] {
    wait(time)
    expect pictures_shown(tab) == ["red door", "goose", "pear tree"] and news(tab) == "Delivered!"
  }

  wait(2s)
  expect pictures_shown(tab) != ["red door", "goose", "pear tree"]
  expect news(tab) is "Following the signs." | "Misled! Backing out."
}

test "clicking a letter or a house shows its card, and a house can be given a lane from there" {
  set_time_limit(8m)
  (tab, world) = (open_village(), opening_world())
  lanes = world.post.lanes
  tab.click("Close")
  expect pictures_shown(tab).is_empty()

  walker = world.walkers.first_where(
    it => it.leg is :back(_) and it.progress > 0.2 and in_the_middle(it.place(lanes))
  ) else panic("one is backing out")
  click_on_map(tab, envelopes.center_of(walker, lanes, 1.1) + vec2(0, -6))
  expect pictures_shown(tab) == Kind.all.map(kind => Text(walker.address.picture(kind).label))
  expect news(tab) == "Misled! Backing out."

  gate = world.houses_without_lanes().last_where(it => is_in_plain_sight(world, grid.place(it)))
    else panic("there's one in view")
  click_on_map(tab, pointing.middle_of_building(gate))
  expect pictures_shown(tab).first() == lanes.houses[gate]?.door.label
  expect news(tab) == "No lane comes here yet."
  tab.click("Lay a lane to it")
  expect news(tab) == "It has had 0 letters."
}

test "a house's card gives its worst walk, if it has a lane" {
  set_time_limit(8m)
  (tab, world) = (open_village(), opening_world())
  tab.set_gpu_drawing(false)
  home = world.post.lanes.home_of(goose_house) else panic("every village has it")
  click_on_map(tab, pointing.middle_of_building(home))
  expect tab.texts(css(".steps")) == ["Worst walk: 14 steps, 4 in vain"]

  tab.click("Rub out")
  click_on_map(tab, curves.lane_to(world.post.lanes, home).at(0.7))
  expect news(tab) == "No lane comes here yet." and tab.count(css(".steps")) == 0
}

fn in_the_middle(at: shading.Vec2) -> Bool { (at - grid.place(lanes.office)).length() < 250 }

test "a letter that's written to no house comes back" {
  set_time_limit(8m)
  var tab = open_village()
  world = opening_world()
  stray = pictures.all_addresses().last_where(address => world.post.lanes.home_of(address) is none)
    else panic("some addresses have no house")
  labels = Kind.all.map(kind => Text(stray.picture(kind).label))
  tab.set_gpu_drawing(false)
  tab.click("Write a letter")
  for label in labels { tab.click(test_tabs.role(:button, label)) }
  tab.click("Post it")
  expect pictures_shown(tab) == labels
  expect test_tabs.becomes_true(
    40s,
    () => news(tab) == "It came back, because no house has all three.",
  )
}

test "a letter's card says that its house has no lane yet, or that the lane came too late" {
  set_time_limit(8m)
  var tab = open_village(), world = opening_world()
  lanes = copy world.post.lanes
  gate = world.houses_without_lanes().last_where(it => is_in_plain_sight(world, grid.place(it)))
    else panic("there's one in view")
  address = lanes.houses[gate] else panic("it's a house")

  write_to(tab, gate)
  first = world.send(address)
  run_until(tab, edit world, now => now.logbook.ending_of(first) is not none)
  expect news(tab) == "It came back, because its house has no lane yet."

  // The lane is drawn just after a second letter has given up.
  run_until(tab, edit world, now => is_in_plain_sight(now, pointing.middle_of_building(gate)))
  write_to(tab, gate)
  second = world.send(address)
  run_until(tab, edit world, now => not now.post.trips.has(second))
  tab.set_gpu_drawing(false)
  way = paths.from_nearest_lane(lanes, gate)
  looking.point_on_map(tab, curves.junction(lanes, way[0]))
  tab.pointer_down()
  for spot in way[1..] { looking.point_on_map(tab, grid.place(spot)) }
  tab.pointer_up()
  expect news(tab) == "There's nowhere left to look."
  wait(2s)
  expect news(tab) == "It came back. The lane to its house came too late."
}

fn write_to(tab: BrowserTab, gate: Spot) {
  click_on_map(tab, pointing.middle_of_building(gate))
  tab.click("Write to it")
}

test "a letter whose lane is rubbed out under it is still delivered after Undo" {
  set_time_limit(8m)
  var tab = open_village(), world = opening_world()
  id = world.walkers.last_where(walker => walker.address == goose_house)?.id
    else panic("it was sent")
  lanes = copy world.post.lanes
  way = lanes.routes[lanes.home_of(goose_house) else panic("every village has it")]
  run_until(tab, edit world, now => now.walker(id)?.leg == :down(way[3]))

  tab.set_gpu_drawing(false)
  tab.click("Rub out")
  click_on_map(tab, curves.lane_to(lanes, way[1]).at(0.7))
  wait(2s)
  tab.click("Undo")
  expect test_tabs.becomes_true(
    30s,
    () => news(tab) == "Delivered!" or news(tab).starts_with("It came back"),
  )
  expect news(tab) == "Delivered!" and pictures_shown(tab) == ["red door", "goose", "pear tree"]
}

test "riding along keeps the letter in the middle of the window" {
  set_time_limit(8m)
  var tab = open_village(), world = opening_world()
  id = world.walkers.last_where(walker => walker.address == goose_house)?.id
    else panic("it was sent")
  tab.click("Ride along")
  run_until(tab, edit world, now => now.logbook.ending_of(id) is not none)
  looking.skip(tab, 3s)

  // The letter has gone in, so it's the red door that's in the middle.
  expect is_near(tab.color_at(looking.map, 640.0, 382.0), 0xdc3229, slack: 24)
}
