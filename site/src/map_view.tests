// The map, for someone who has only a keyboard.
import test_tabs { BrowserTab, css }
import ./camera { Camera }
import ./curves
import ./grid
import ./lanes { office }
import ./looking { color_on_map, is_in_plain_sight, is_near, map, open_village, opening_world }
import ./paint/envelopes
import ./paths
import ./pictures { Kind }
import ./pointing
import ./signposts

with test_tabs

fn open_paused() -> BrowserTab {
  tab = open_village()
  tab.set_gpu_drawing(false)
  tab.press("p")
  tab.focus(map)
  tab
}

// Brings a place to the middle of the window. An arrow moves by a tenth of the window, and with
// Shift by ten pixels.
fn steer_to(tab: BrowserTab, edit camera: Camera, at: Vec2) {
  for (less, more, axis) in [("left", "right", vec2(1, 0)), ("up", "down", vec2(0, 1))] {
    for (held, stride) in [("", camera.window.dot(axis) / 10), ("shift+", 10)] {
      loop {
        off = (camera.in_window(at) - camera.window / 2).dot(axis)
        if off.abs() <= stride / 2 { break }
        tab.press("{held}{if off < 0 { less } else { more }}")
        pull = axis * (if off < 0 { stride } else { -stride })
        camera.follow(gestures.Motion { x: 640.0, y: 400.0, dx: F64(pull.x), dy: F64(pull.y) })
      }
    }
  }
}

fn heading(tab: BrowserTab) -> List<Text> { tab.texts(css(".chosen h2")) }

fn houses_on_lanes(tab: BrowserTab) -> Int? { tab.texts(css(".tally dd"))[0].cut(' ').0.to_int() }

test "Enter chooses what's in the middle of the map" {
  set_time_limit(8m)
  tab = open_village()
  tab.set_gpu_drawing(false)
  tab.press_in(map, "up")
  tab.press("enter")
  expect heading(tab) == ["Write a letter"]
}

test "the keys can choose a sign, a house or a letter" {
  set_time_limit(32m)
  var tab = open_paused(), camera = Camera()
  world = opening_world()
  lanes = world.post.lanes
  for arm in signposts.all_arms(lanes)[..6] {
    steer_to(tab, edit camera, arm.center())
    tab.press("enter")
    houses = lanes.houses_down(arm.branch)
    expect heading(tab) == ["A sign for {houses.with_noun("house", "houses")}"]
  }

  // These are the houses that are farthest to the north, south, west and east.
  by_x = world.houses_without_lanes().sorted_by(gate => grid.place(gate).x)
  by_y = world.houses_without_lanes().sorted_by(gate => grid.place(gate).y)
  for gate in [by_y[0], by_y[by_y.size - 1], by_x[0], by_x[by_x.size - 1]] {
    steer_to(tab, edit camera, pointing.middle_of_building(gate))
    tab.press("enter")
    expect heading(tab) == ["A house"] and shows(tab, lanes.houses[gate] else panic("it's a house"))
  }

  walker = world.walkers.first_where(it => it.leg is :back(_) and 0.2 < it.progress < 0.8)
    else panic("one is backing out")
  steer_to(tab, edit camera, envelopes.center_of(walker, lanes, camera.scale) - vec2(0, 6))
  tab.press("enter")
  expect heading(tab) == ["A letter"] and shows(tab, walker.address)
}

fn shows(tab: BrowserTab, address: pictures.Address) -> Bool {
  tab.texts(css(".chosen figcaption")) == Kind.all.map(kind => Text(address.picture(kind).label))
}

test "the keys can rub out a street, undo that, and draw a lane" {
  set_time_limit(8m)
  var tab = open_paused(), camera = Camera(), world = opening_world()
  lanes = copy world.post.lanes
  (street, at_first) = (lanes.onward[office][0], lanes.houses_reached())
  tab.press("r")
  steer_to(tab, edit camera, curves.lane_to(lanes, street).at(0.7))
  looking.skip(tab, 0s)
  dead_end = curves.lane_to(lanes, lanes.spots_down(street).last() else street)
  verge = dead_end.end + dead_end.heading(1) * 10
  expect is_near(color_on_map(tab, verge, camera: camera), 0xe8483a)
  tab.set_gpu_drawing(false)
  tab.press("enter")
  expect houses_on_lanes(tab) == at_first - lanes.houses_down(street)
  tab.press("f8")
  tab.press("enter")
  expect houses_on_lanes(tab) == at_first

  // Two houses are joined, and the pen is up on the way from the first to the second.
  tab.press("d")
  for gate in world.houses_without_lanes()
      .filter(it => is_in_plain_sight(world, grid.place(it)))[..2] {
    way = paths.from_nearest_lane(world.post.lanes, gate)
    steer_to(tab, edit camera, grid.place(way[0]))
    tab.press("space")
    for spot in way[1..] { steer_to(tab, edit camera, grid.place(spot)) }
    tab.press("space")
    steer_to(tab, edit camera, pointing.middle_of_building(gate))
    tab.press("enter")
    expect tab.texts(css(".news")) == ["It has had 0 letters."]
    world.lay(way)
  }

  before = houses_on_lanes(tab)
  steer_to(tab, edit camera, grid.place(world.houses_without_lanes()[0]))
  expect houses_on_lanes(tab) == before
}

test "zooming out with the pen down draws nothing, though it moves the middle of the map" {
  set_time_limit(8m)
  var tab = open_paused(), camera = Camera()
  lanes = opening_world().post.lanes
  east = lanes.spots_down(office).max_by(spot => grid.place(spot).x) else office
  steer_to(tab, edit camera, grid.place(east))
  tab.press("space")
  for _ in 0..10 { tab.press("down") }
  drawn = houses_on_lanes(tab)
  expect drawn != lanes.houses_reached()
  for key in ["0", "up"] { tab.press(key) }
  expect houses_on_lanes(tab) == drawn
}
