import json
import shading { vec2 }
import test_tabs { BrowserTab, css, wait }
import ../curves
import ../grid
import ../lanes { Board, Spot }
import ../looking { click_on_map, color_on_map, is_in_plain_sight, is_near, run_until }
import ../opening { open_paused, open_saved_text, open_village, opening_world }
import ../paint/envelopes
import ../paths
import ../pictures { Kind, Pairing }
import ../plainly
import ../planned
import ../pointing
import ../reading { Tally, heading, news, pictures_shown, tally }
import ../saves
import ../signposts
import ../survey
import ../village { goose_house }

with test_tabs

test "the first card follows the letter with the goose to its house" {
  set_time_limit(8m)
  var tab = open_village(), world = opening_world()
  id = world.walkers.last_where(walker => walker.address == goose_house)?.id
    else panic("it was sent")
  expect pictures_shown(tab) == ["red door", "goose", "pear tree"]
  expect news(tab) == "Following the signs."

  home = world.post.lanes.home_of(goose_house) else panic("every village has it")
  expect is_near(
    color_on_map(tab, pointing.middle_of_building(home) + vec2(0, -54)),
    0xffb81f,
    slack: 30,
  )

  run_until(tab, edit world, now => now.logbook.ending_of(id) is not none)
  walker = world.logbook.ending_of(id)?.walker else panic("it has ended")
  in_vain = walker.steps - (world.post.lanes.routes[home].size - 1)
  expect news(tab) == "Delivered!"
  expect tab.texts(css(".steps")) == ["{walker.steps} steps, {in_vain} in vain"]
}

test "a delivered letter's card stays a while, and then goes on to a letter that's still out" {
  set_time_limit(8m)
  tab = open_village()
  tab.set_gpu_drawing(false)
  for time in [11750ms, 6s] {
    wait(time)
    expect pictures_shown(tab) == ["red door", "goose", "pear tree"] and news(tab) == "Delivered!"
  }

  wait(2s)
  expect pictures_shown(tab) != ["red door", "goose", "pear tree"]
  expect news(tab) is "Following the signs." | "Misled! Backing out."
}

test "clicking a letter or a house shows its card, and a house can be given a lane from there" {
  set_time_limit(8m)
  (tab, world) = (open_village(), opening_world())
  lanes = world.post.lanes
  tab.click("Close")
  expect pictures_shown(tab).is_empty()

  walker = world.walkers.first_where(
    it => it.leg is :back(_) and it.progress > 0.2 and in_the_middle(it.place(lanes))
  ) else panic("one is backing out")
  click_on_map(tab, envelopes.center_of(walker, lanes, 1.1) + vec2(0, -6))
  expect pictures_shown(tab) == Kind.all.map(kind => Text(walker.address.picture(kind).label))
  expect news(tab) == "Misled! Backing out."

  gate = world.houses_without_lanes().last_where(it => is_in_plain_sight(world, grid.place(it)))
    else panic("there's one in view")
  click_on_map(tab, pointing.middle_of_building(gate))
  expect pictures_shown(tab).first() == lanes.houses[gate]?.door.label
  expect news(tab) == "No lane comes here yet."
  tab.click("Lay a lane to it")
  expect news(tab) == "It has had 0 letters."
}

test "a house's card gives its worst walk, if it has a lane" {
  set_time_limit(8m)
  (tab, world) = (open_village(), opening_world())
  tab.set_gpu_drawing(false)
  home = world.post.lanes.home_of(goose_house) else panic("every village has it")
  click_on_map(tab, pointing.middle_of_building(home))
  expect tab.texts(css(".steps")) == ["Worst walk: 14 steps, 4 in vain"]

  tab.click("Rub out")
  click_on_map(tab, curves.lane_to(world.post.lanes, home).at(0.7))
  expect news(tab) == "No lane comes here yet." and tab.count(css(".steps")) == 0
}

fn in_the_middle(at: shading.Vec2) -> Bool { (at - grid.place(lanes.office)).length() < 250 }

test "a letter that's written to no house comes back" {
  set_time_limit(8m)
  var tab = open_village()
  world = opening_world()
  stray = pictures.all_addresses().last_where(address => world.post.lanes.home_of(address) is none)
    else panic("some addresses have no house")
  labels = Kind.all.map(kind => Text(stray.picture(kind).label))
  tab.set_gpu_drawing(false)
  tab.click("Write a letter")
  for label in labels { tab.click(test_tabs.role(:button, label)) }
  tab.click("Post it")
  expect pictures_shown(tab) == labels
  expect test_tabs.becomes_true(
    40s,
    () => news(tab) == "It came back, because no house has all three.",
  )
}

test "a letter's card says that its house has no lane yet, or that the lane came too late" {
  set_time_limit(8m)
  var tab = open_village(), world = opening_world()
  lanes = copy world.post.lanes
  gate = world.houses_without_lanes().last_where(it => is_in_plain_sight(world, grid.place(it)))
    else panic("there's one in view")
  address = lanes.houses[gate] else panic("it's a house")

  write_to(tab, gate)
  first = world.send(address)
  run_until(tab, edit world, now => now.logbook.ending_of(first) is not none)
  expect news(tab) == "It came back, because its house has no lane yet."

  // The lane is drawn just after a second letter has given up.
  run_until(tab, edit world, now => is_in_plain_sight(now, pointing.middle_of_building(gate)))
  write_to(tab, gate)
  second = world.send(address)
  run_until(tab, edit world, now => not now.post.trips.has(second))
  tab.set_gpu_drawing(false)
  way = paths.from_nearest_lane(lanes, gate)
  looking.point_on_map(tab, curves.junction(lanes, way[0]))
  tab.pointer_down()
  for spot in way[1..] { looking.point_on_map(tab, grid.place(spot)) }
  tab.pointer_up()
  expect news(tab) == "There's nowhere left to look."
  wait(2s)
  expect news(tab) == "It came back. The lane to its house came too late."
}

fn write_to(tab: BrowserTab, gate: Spot) {
  click_on_map(tab, pointing.middle_of_building(gate))
  tab.click("Write to it")
}

test "a letter whose lane is rubbed out under it is still delivered after Undo" {
  set_time_limit(8m)
  var tab = open_village(), world = opening_world()
  id = world.walkers.last_where(walker => walker.address == goose_house)?.id
    else panic("it was sent")
  lanes = copy world.post.lanes
  way = lanes.routes[lanes.home_of(goose_house) else panic("every village has it")]
  run_until(tab, edit world, now => now.walker(id)?.leg == :down(way[3]))

  tab.set_gpu_drawing(false)
  tab.click("Rub out")
  click_on_map(tab, curves.lane_to(lanes, way[1]).at(0.7))
  wait(2s)
  tab.click("Undo")
  expect test_tabs.becomes_true(
    30s,
    () => news(tab) == "Delivered!" or news(tab).starts_with("It came back"),
  )
  expect news(tab) == "Delivered!" and pictures_shown(tab) == ["red door", "goose", "pear tree"]
}

test "the tally has the office's figures" {
  set_time_limit(8m)
  (tab, world) = (open_village(), opening_world())
  (post, reached) = (world.post, world.post.lanes.houses_reached())
  houses = reached + world.houses_without_lanes().size
  expect post.delivered != post.returned

  // A delivered letter only needed the steps on the way to its house.
  var walked = 0, needed = 0
  for ending in world.logbook.endings {
    gate = ending.gate else continue
    walked += ending.walker.steps
    needed += post.lanes.routes[gate].size - 1
  }

  expect walked > needed > 0
  expect tally(tab) == Tally {
    houses: "{reached} of {houses}",
    delivered: post.delivered,
    came_back: post.returned,
    in_vain: "{100 * (walked - needed) / walked}%",
    spare_boards: 7 + post.delivered / 25,
    next_board: "{25 - post.delivered % 25} deliveries",
  }

  expect tab.texts(css(".tally dt")) == [
    "Houses on lanes", "Delivered", "Came back", "Steps in vain", "Spare boards", "Next board in",
  ]
}

test "a sign's card has its pictures and its blame, and a board goes up and comes down" {
  set_time_limit(8m)
  (tab, world) = (open_village(), opening_world())
  (lanes, blame) = (world.post.lanes, world.ink.blame())
  arm = signposts.all_arms(lanes)
      .filter(it => is_in_plain_sight(world, it.center()))
      .max_by(it => blame.get(it.branch)?.steps else 0)
    else panic("there are signs")
  houses = lanes.spots_down(arm.branch).filter_map(spot => lanes.houses[spot])
  click_on_map(tab, arm.center())
  expect heading(tab) == "A sign for {houses.size} houses"
  expect news(tab)
    == "It has lately misled {blame[arm.branch].letters} letters, and wasted {blame[arm.branch].steps} steps."
  expect tab.count(css(".pictures span:not(.absent)"))
    == Set.of(houses.flat_map(house => [house.door, house.animal, house.tree])).size
  for picture in houses.flat_map(house => [house.door, house.animal, house.tree]) {
    expect tab.attribute(
      css(".pictures span:nth-child({Int(picture) + 1}):not(.absent) svg"),
      "aria-label",
    ) == picture.label
  }

  expect tab.texts(css(".board small")) == Pairing.all.map(pairing => {
    var boarded = copy lanes
    expect boarded.nail_up(Board { branch: arm.branch, face: :pairs(pairing) })
    "would save {plainly.sum_of_worst_walks(lanes) - plainly.sum_of_worst_walks(boarded)} steps"
  })

  tab.click("Nail up door and tree")
  tab.click("Its pairs")
  expect tally(tab).spare_boards == world.post.spare_boards() - 1
  expect tab.count(css(".pair")) == Set.of(houses.map(house => (house.door, house.tree))).size
  for house in houses {
    expect tab.is_visible(test_tabs.role(:img, "{house.door.label} and {house.tree.label}"))
  }

  wait(100ms)
  expect is_near(color_on_map(tab, arm.place(vec2(0, 10.2)) + vec2(0, -2.4)), 0x2f8fd0, slack: 50)

  tab.click("Take down door and tree")
  expect tab.count(css(".pair")) == 0 and not tab.is_disabled("Nail up door and tree")
}

test "a sign's card says whom it fools and what each board is worth, and follows an edit at once" {
  set_time_limit(8m)
  (tab, lanes) = (open_paused(), opening_world().post.lanes)
  click_on_map(tab, signposts.arm_for(lanes, looking.street_of_twenty(lanes)).center())
  expect tab.texts(css(".fools")) == ["It fools 22 houses, for 272 steps."]
  expect pictures_shown(tab) == ["yellow door", "rabbit", "birch"]
  expect tab.texts(css(".costliest p"))
    == ["The costliest loses 24 steps. The map marks its pictures down the branch."]
  expect tab.texts(css(".board small"))
    == ["would save 102 steps", "would save 120 steps", "would save 150 steps"]

  tab.click("Nail up animal and tree")
  expect tab.texts(css(".fools")) == ["It fools 8 houses, for 122 steps."]
  expect tab.texts(css(".board small"))
    == ["would save 30 steps", "would save 98 steps", "taking it down would add 150 steps"]

  // A sign for one house has just that house's pictures.
  arm = signposts.all_arms(lanes).last_where(it => lanes.houses_down(it.branch) == 1)
    else panic("there are many")
  click_on_map(tab, arm.center())
  expect tab.texts(css(".fools")) == ["It fools no house."] and pictures_shown(tab).is_empty()
}

test "a button finds the sign that has wasted the most steps" {
  set_time_limit(8m)
  (tab, world) = (open_village(), opening_world())
  tab.click("Inkiest sign")
  most = world.ink.blame().values().map(blame => blame.steps).max() else 0
  expect news(tab).ends_with("wasted {most} steps.")
}

test "after a reload no sign has any blame, so the button says so and leaves the card open" {
  set_time_limit(8m)
  (tab, lanes) = (open_paused(), opening_world().post.lanes)
  looking.open_sign(tab, lanes, looking.street_of_twenty(lanes))
  tab.click("Turn it away")
  tab.reload()
  for button in ["Pause", "Inkiest sign"] { tab.click(button) }
  expect tab.is_visible("No sign has misled anyone lately.")
  expect heading(tab) == "A letter"
}

test "it finds a sign that has all three boards, just while that still fools a house" {
  set_time_limit(8m)
  var village = planned.joined_village()
  street = planned.boards_by_size(village)[0].branch
  for board in planned.boards_by_size(village)[..60] { village.nail_up(board) }
  detours = survey.fooled_by(village.post.lanes, street)
  expect not detours.is_empty()
  its_heading = "A sign for {village.post.lanes.houses_down(street)} houses"

  // Strays that the sign lets by give it the most blame.
  strays = pictures.all_addresses()
    .filter(it => village.post.lanes.home_of(it) is none and village.post.lanes.allows(street, it))
  is_fooling = each(true, false)
  if not is_fooling {
    for detour in detours {
      village.nail_up(Board { branch: street, face: :notice(detour.address) })
    }
  }

  tab = open_saved_text(json.encode(saves.Save { ..village.to_save(false), out: strays }))
  tab.click("Hurry")
  wait(20s)
  tab.click("Pause")
  looking.open_sign(tab, village.post.lanes, street)
  wasted = steps_wasted(tab)
  expect heading(tab) == its_heading

  for button in ["Close", "Inkiest sign"] { tab.click(button) }
  expect (heading(tab) == its_heading) == is_fooling
  expect is_fooling or 0 < steps_wasted(tab) < wasted
}

fn steps_wasted(tab: BrowserTab) -> Int {
  news(tab).cut_text("wasted ").1?.cut(' ').0.to_int() else 0
}

test "the apprentice lays lanes until the player takes over" {
  set_time_limit(8m)
  tab = open_village()
  tab.set_gpu_drawing(false)
  at_first = tally(tab).houses
  wait(20s)
  expect tally(tab).houses == at_first

  tab.click("Apprentice at work")
  wait(30s)
  later = tally(tab).houses
  expect later != at_first and tab.is_checked("Apprentice at work")

  tab.click("Inkiest sign")
  tab.click(css(".board:last-of-type button.small"))
  wait(20s)
  expect tally(tab).houses == later and not tab.is_checked("Apprentice at work")
}

test "riding along keeps the letter in the middle of the window" {
  set_time_limit(8m)
  var tab = open_village(), world = opening_world()
  id = world.walkers.last_where(walker => walker.address == goose_house)?.id
    else panic("it was sent")
  tab.click("Ride along")
  run_until(tab, edit world, now => now.logbook.ending_of(id) is not none)
  looking.skip(tab, 3s)

  // The letter has gone in, so it's the red door that's in the middle.
  expect is_near(tab.color_at(looking.map, 640.0, 382.0), 0xdc3229, slack: 24)
}
