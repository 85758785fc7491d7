// The office's figures and the survey, as the tally shows them.
import test_tabs { css, wait }
import ../curves
import ../grid
import ../lanes { office }
import ../looking { click_on_map, is_in_plain_sight, point_on_map, street_of_twenty }
import ../opening { open_paused, open_village, opening_world }
import ../paths
import ../reading { Tally, average_and_trend, tally }
import ../signposts

with test_tabs

test "the tally has the office's figures" {
  set_time_limit(8m)
  (tab, world) = (open_village(), opening_world())
  (post, reached) = (world.post, world.post.lanes.houses_reached())
  houses = reached + world.houses_without_lanes().size
  expect post.delivered != post.returned

  // A delivered letter only needed the steps on the way to its house.
  var walked = 0, needed = 0
  for ending in world.logbook.endings {
    gate = ending.gate else continue
    walked += ending.walker.steps
    needed += post.lanes.routes[gate].size - 1
  }

  expect walked > needed > 0
  expect tally(tab) == Tally {
    houses: "{reached} of {houses}",
    delivered: post.delivered,
    came_back: post.returned,
    in_vain: "{100 * (walked - needed) / walked}%",
    spare_boards: 7 + post.delivered / 25,
    next_board: "{25 - post.delivered % 25} deliveries",
  }

  expect tab.texts(css(".tally dt")) == [
    "Houses on lanes", "Delivered", "Came back", "Steps in vain", "Spare boards", "Next board in",
  ]
}

test "the average follows each board at once, and says which way it went" {
  set_time_limit(8m)
  (tab, lanes) = (open_paused(), opening_world().post.lanes)
  expect average_and_trend(tab) == "20.6" and tab.count(css(".best")) == 0
  click_on_map(tab, signposts.arm_for(lanes, street_of_twenty(lanes)).center())
  tab.click("Nail up animal and tree")
  expect average_and_trend(tab) == "17.6 lowered"
  tab.click("Take down animal and tree")
  expect average_and_trend(tab) == "20.6 raised"
}

test "the average follows rubbing out and Undo, and is a dash with no house on a lane" {
  set_time_limit(8m)
  (tab, lanes) = (open_paused(), opening_world().post.lanes)
  tab.click("Rub out")
  click_on_map(tab, curves.lane_to(lanes, street_of_twenty(lanes)).at(0.7))
  expect average_and_trend(tab) == "12.0 lowered"
    and tab.attribute(css(".stars"), "aria-label") == "0 of 3 stars"
  expect tab.texts(css(".next-star")) == ["Next star: every house on a lane."]
  tab.click("Undo")
  expect average_and_trend(tab) == "20.6 raised"
  for street in lanes.onward[office] { click_on_map(tab, curves.lane_to(lanes, street).at(0.7)) }
  expect average_and_trend(tab) == "–"
}

test "a stroke of the pen is one edit, however many pieces it's drawn in" {
  set_time_limit(8m)
  var tab = open_paused(), world = opening_world()
  way = world.houses_without_lanes()
      .map(gate => paths.from_nearest_lane(world.post.lanes, gate))
      .first_where(spots => spots.all(spot => is_in_plain_sight(world, grid.place(spot))))
    else panic("there's one in view")
  point_on_map(tab, curves.junction(world.post.lanes, way[0]))
  tab.pointer_down()
  for spot in way[1..] { point_on_map(tab, grid.place(spot)) }
  world.lay(way)
  expect average_and_trend(tab) == "{world.score.now.average()} raised"

  // The pen goes on to draw a stub each way. The second makes a fork, whose signs turn letters
  // away.
  gate = way[way.size - 1]
  for stub in grid.neighbors(gate).filter(spot => not way.has(spot)) {
    for spot in [gate, stub] { point_on_map(tab, grid.place(spot)) }
    world.lay([gate, stub])
  }

  expect world.score.trend() == :lowered
  expect average_and_trend(tab) == "{world.score.now.average()} raised"
}

test "after a reload, the steps in vain are a dash until a letter has been delivered" {
  set_time_limit(8m)
  (tab, lanes) = (open_paused(), opening_world().post.lanes)
  click_on_map(tab, signposts.arm_for(lanes, street_of_twenty(lanes)).center())
  tab.click("Turn it away")
  expect tally(tab).in_vain == "34%"
  tab.reload()
  tab.click("Pause")
  expect tally(tab).delivered == 32 and tally(tab).in_vain == "–"

  tab.click("Pause")
  while tally(tab).delivered == 32 {
    expect tally(tab).in_vain == "–"
    wait(100ms)
  }

  expect tally(tab).in_vain.strip_suffix("%")?.to_int() is not none
}
