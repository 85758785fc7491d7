// The map, for someone who has only a keyboard, or only fingers.
import random
import test_tabs { BrowserTab, css, wait }
import ./camera { Camera }
import ./curves
import ./grid
import ./lanes { office }
import ./looking { color_on_map, is_in_plain_sight, is_near, map }
import ./opening { open_paused, open_saved, open_village, opening_world }
import ./paint/envelopes
import ./paths
import ./planned
import ./pointing
import ./reading { average, heading, is_kept, kept, news, shows, tally }
import ./saves
import ./signposts
import ./world { World }

with test_tabs

fn open_with_map_focused() -> BrowserTab {
  tab = open_paused()
  tab.focus(map)
  tab
}

// Brings a place to the middle of the window. An arrow moves by a tenth of the window, and with
// Shift by ten pixels.
fn steer_to(tab: BrowserTab, edit camera: Camera, at: Vec2) {
  for (less, more, axis) in [("left", "right", vec2(1, 0)), ("up", "down", vec2(0, 1))] {
    for (held, stride) in [("", camera.window.dot(axis) / 10), ("shift+", 10)] {
      loop {
        off = (camera.in_window(at) - camera.window / 2).dot(axis)
        if off.abs() <= stride / 2 { break }
        tab.press("{held}{if off < 0 { less } else { more }}")
        pull = axis * (if off < 0 { stride } else { -stride })
        camera.follow(gestures.Motion { x: 640.0, y: 400.0, dx: F64(pull.x), dy: F64(pull.y) })
      }
    }
  }
}

test "Enter chooses what's in the middle of the map" {
  set_time_limit(8m)
  tab = open_village()
  tab.set_gpu_drawing(false)
  tab.press_in(map, "up")
  tab.press("enter")
  expect heading(tab) == "Write a letter"
}

test "the keys can choose a sign, a house or a letter" {
  set_time_limit(32m)
  var tab = open_with_map_focused(), camera = Camera()
  world = opening_world()
  lanes = world.post.lanes
  for arm in signposts.all_arms(lanes)[..6] {
    steer_to(tab, edit camera, arm.center())
    tab.press("enter")
    houses = lanes.houses_down(arm.branch)
    expect heading(tab) == "A sign for {houses.with_noun("house", "houses")}"
  }

  // These are the houses that are farthest to the north, south, west and east.
  by_x = world.houses_without_lanes().sorted_by(gate => grid.place(gate).x)
  by_y = world.houses_without_lanes().sorted_by(gate => grid.place(gate).y)
  for gate in [by_y[0], by_y[by_y.size - 1], by_x[0], by_x[by_x.size - 1]] {
    steer_to(tab, edit camera, pointing.middle_of_building(gate))
    tab.press("enter")
    expect heading(tab) == "A house" and shows(tab, lanes.houses[gate] else panic("it's a house"))
  }

  walker = world.walkers.first_where(it => it.leg is :back(_) and 0.2 < it.progress < 0.8)
    else panic("one is backing out")
  steer_to(tab, edit camera, envelopes.center_of(walker, lanes, camera.scale) - vec2(0, 6))
  tab.press("enter")
  expect heading(tab) == "A letter" and shows(tab, walker.address)
}

test "the keys can rub out a street, undo that, and draw a lane" {
  set_time_limit(8m)
  var tab = open_with_map_focused(), camera = Camera(), world = opening_world()
  lanes = copy world.post.lanes
  (street, at_first) = (lanes.onward[office][0], lanes.houses_reached())
  tab.press("r")
  steer_to(tab, edit camera, curves.lane_to(lanes, street).at(0.7))
  looking.skip(tab, 0s)
  dead_end = curves.lane_to(lanes, lanes.spots_down(street).last() else street)
  verge = dead_end.end + dead_end.heading(1) * 10
  expect is_near(color_on_map(tab, verge, camera: camera), 0xe8483a)
  tab.set_gpu_drawing(false)
  tab.press("enter")
  expect tally(tab).houses_reached() == at_first - lanes.houses_down(street)
  tab.press("f8")
  tab.press("enter")
  expect tally(tab).houses_reached() == at_first

  // Two houses are joined, and the pen is up on the way from the first to the second.
  tab.press("d")
  for gate in world.houses_without_lanes()
      .filter(it => is_in_plain_sight(world, grid.place(it)))[..2] {
    way = paths.from_nearest_lane(world.post.lanes, gate)
    steer_to(tab, edit camera, grid.place(way[0]))
    tab.press("space")
    for spot in way[1..] { steer_to(tab, edit camera, grid.place(spot)) }
    tab.press("space")
    steer_to(tab, edit camera, pointing.middle_of_building(gate))
    tab.press("enter")
    expect news(tab) == "It has had 0 letters."
    world.lay(way)
  }

  before = tally(tab).houses_reached()
  steer_to(tab, edit camera, grid.place(world.houses_without_lanes()[0]))
  expect tally(tab).houses_reached() == before
}

test "zooming out with the pen down draws nothing, though it moves the middle of the map" {
  set_time_limit(8m)
  var tab = open_with_map_focused(), camera = Camera()
  lanes = opening_world().post.lanes
  east = lanes.spots_down(office).max_by(spot => grid.place(spot).x) else office
  steer_to(tab, edit camera, grid.place(east))
  tab.press("space")
  for _ in 0..10 { tab.press("down") }
  drawn = tally(tab).houses_reached()
  expect drawn != lanes.houses_reached()
  for key in ["0", "up"] { tab.press(key) }
  expect tally(tab).houses_reached() == drawn
}

// ## Fingers

// A phone's tab, and a camera that the test moves in step with the page's.
type Phone { tab: BrowserTab, camera: Camera }

fn Phone.new(village: World) -> Phone {
  var phone = Phone { tab: open_saved(village), camera: Camera() }
  phone.tab.resize(390, 800)
  phone.camera.resize(vec2(390, 800))
  phone.tab.click("Close")
  wait(200ms)
  phone
}

// Turns the wheel a little at a time, until the map is less than this share of its opening size.
fn Phone.zoom_out_to(edit self, share: F32) {
  while @camera.scale >= share * Camera().scale and @camera.can_zoom_out() {
    @tab.point_at(map, 195.0, 400.0)
    @tab.scroll_by(map, 0.0, 30.0)
    @camera.follow(
      gestures.wheel(PointerEvent { x: 195.0, y: 400.0, dy: 30.0 }, always_zooms: true)
    )
  }
}

// The ends of drags in the open part of the window, each from a lane to a spot that has none.
fn Phone.ways_to_draw(self, lanes: lanes.Lanes) -> List<(Vec2, Vec2)> {
  grid.all_spots()
    .filter(spot => lanes.reaches(spot))
    .flat_map(
      spot => grid.neighbors(spot)
        .filter(next => not lanes.reaches(next))
        .map(next => (grid.place(spot), grid.place(spot).mix(grid.place(next), 3)))
    )
    .map(((from, to)) => (@camera.in_window(from), @camera.in_window(to)))
    .filter(((from, to)) => [from, to].all(at => 10 < at.x < 380 and 250 < at.y < 720))
}

fn Phone.swipe(self, from: Vec2, to: Vec2) {
  @tab.finger_down(map, F64(from.x), F64(from.y))
  @tab.finger_move(map, F64(to.x), F64(to.y))
  @tab.finger_up()
}

fn Phone.move_map(edit self, from: Vec2, to: Vec2) {
  @swipe(from, to)
  by = to - from
  @camera.follow(Motion { x: F64(to.x), y: F64(to.y), dx: F64(by.x), dy: F64(by.y) })
}

// The lanes and boards, and those of the best plan.
fn Phone.plans(self) -> (saves.Plan, saves.Plan?) {
  save = kept(@tab)
  (save.plan, save.best)
}

// Taps the house that should be nearest to the middle of the window, to see if it's there.
fn Phone.is_in_step(self, village: World) -> Bool {
  gate = grid.all_spots()
      .filter(it => {
        pointing.thing_at(village, pointing.middle_of_building(it), @camera.scale) == :house(it)
      })
      .min_by(it => (grid.place(it) - @camera.center - vec2(0, 200)).length())
    else panic("there are many")
  at = @camera.in_window(pointing.middle_of_building(gate))
  @tab.finger_down(map, F64(at.x), F64(at.y))
  @tab.finger_up()
  is_there = shows(@tab, village.post.lanes.houses[gate] else panic("it's a house"))
  if is_there { @tab.click("Close") }
  is_there
}

test "from far away a finger moves the map, though a mouse draws" {
  set_time_limit(8m)
  village = planned.joined_village()
  var phone = Phone(village)
  (plans, figure) = (phone.plans(), average(phone.tab))
  for share in [F32(0.5), 0] {
    phone.zoom_out_to(share)
    (from, to) = phone.ways_to_draw(village.post.lanes)[0]
    phone.move_map(from, to)
    expect phone.plans().0.lanes.size == plans.0.lanes.size and phone.plans() == plans
    expect average(phone.tab) == figure
    if share > 0 { expect phone.is_in_step(village) }
  }

  (from, to) = phone.ways_to_draw(village.post.lanes)[0]
  phone.tab.point_at(map, F64(from.x), F64(from.y))
  phone.tab.pointer_down()
  phone.tab.point_at(map, F64(to.x), F64(to.y))
  phone.tab.pointer_up()
  expect phone.plans().0.lanes.size > plans.0.lanes.size
}

test "a finger draws at the opening size, and down to half of it" {
  set_time_limit(8m)
  village = planned.joined_village()
  var phone = Phone(village)
  phone.zoom_out_to(each(F32(2), F32(0.55)))
  expect phone.camera.scale >= Camera().scale / 2
  (from, to) = phone.ways_to_draw(village.post.lanes)[0]
  phone.swipe(from, to)
  expect phone.plans().0.lanes.size > village.post.lanes.pieces().size
}

test "no drag of a finger changes the plan, at any size below half or after a zoom in mid-drag" {
  set_time_limit(8m)
  village = planned.joined_village()
  var phone = Phone(village), rng = random.new(1)
  (tab, plans) = (phone.tab, phone.plans())

  // This finger is put down while it could still draw.
  start = grid.all_spots()
      .map(grid.place)
      .filter(at => pointing.pen_start(village.post.lanes, at, 1) is not none)
      .min_by(at => (at - phone.camera.center).length())
    else panic("there are lanes")
  held = phone.camera.in_window(start)
  tab.finger_down(map, F64(held.x), F64(held.y))
  phone.zoom_out_to(0.5)
  tab.finger_move(map, F64(held.x) + 150.0, F64(held.y) + 100.0)
  tab.finger_up()
  phone.camera.follow(Motion { x: 195.0, y: 400.0, dx: 150.0, dy: 100.0 })
  is_unchanged = phone.plans() == plans
  expect is_unchanged and phone.is_in_step(village)

  for share in [F32(0.5), 0.4, 0.3, 0.2, 0] {
    phone.zoom_out_to(share)
    for _ in 0..4 {
      ways = phone.ways_to_draw(village.post.lanes)
      (from, to) = ways[rng.below(ways.size)]
      phone.move_map(from, to)
      expect phone.plans() == plans
    }
  }
}

test "a second finger lifts the pen, which stays up when that finger goes" {
  set_time_limit(8m)
  (tab, lanes) = (open_paused(), opening_world().post.lanes)
  on_street = curves.lane_to(lanes, looking.street_of_twenty(lanes)).at(0.7)
  expect pointing.pen_start(lanes, on_street, Camera().scale) is not none
  (x, y) = (F64(looking.in_window(on_street).x), F64(looking.in_window(on_street).y))
  tab.finger_down(map, x, y)
  tab.finger_down(map, x + 60.0, y, finger: 2)
  tab.finger_move(map, x - 250.0, y)
  tab.finger_up(finger: 2)
  tab.finger_move(map, x - 500.0, y)
  tab.finger_up()
  expect tally(tab).houses_reached() == 50 and tab.count(css(".trend")) == 0
  expect heading(tab) == "A letter" and not is_kept(tab)
}
