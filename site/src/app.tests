import shading { Vec2, vec2 }
import test_tabs { BrowserTab, TestColor, open_blank_tab, wait }
import extra/gestures { Motion }
import ./art/catalog
import ./art/shapes { Drawing }
import ./camera { Camera }
import ./curves
import ./gardens { Garden }
import ./grid
import ./lanes { Lanes, Spot, office }
import ./logbook { Ending }
import ./looking {
  click_on_map, color_on_map, is_in_plain_sight, is_near, map, point_on_map, run_until,
}
import ./opening { open_paused, open_village, opening_world }
import ./paint/atlas
import ./paint/envelopes
import ./paint/fingerposts
import ./paint/news
import ./paths
import ./pictures { Address, Kind, Picture }
import ./plainly
import ./pointing
import ./signposts { Arm }
import ./village { Land, goose_house }
import ./walkers { Walker }
import ./world { World }

with test_tabs

test "the page says so if there's no GPU" {
  tab = open_blank_tab()
  tab.visit("/")
  wait(100ms)
  expect tab.is_visible("This page needs WebGPU.")
}

test "the map shows lanes, painted meadow, bare paper and the river" {
  set_time_limit(8m)
  (tab, world) = (open_village(), opening_world())
  expect not tab.is_visible("This page needs WebGPU.")
  expect is_near(
    color_on_map(tab, curves.lane_to(world.post.lanes, quiet_lane(world)).at(0.6)),
    0xf7e9c4,
  )
  expect is_near(
    color_on_map(tab, curves.doorstep(grid.plot_of(office)) + vec2(22, 22)),
    0xb5d090,
    slack: 30,
  )
  expect is_near(color_on_map(tab, grid.place(office) + vec2(570, -257)), 0xf2ecd6)

  (field, pond) = (nearest_plot(world, :field), nearest_plot(world, :pond))
  expect not is_near(color_on_map(tab, grid.center(field) - vec2(0, 12)), 0xb5d090, slack: 30)
  expect color_on_map(tab, grid.center(pond)).b > color_on_map(tab, grid.center(pond)).r

  water = color_on_map(tab, grid.center(world.village.river[9]))
  expect water.b > water.r
}

fn nearest_plot(world: World, land: Land) -> grid.Plot {
  plots = grid.all_spots().map(grid.plot_of).filter(plot => world.village.plots[plot] == land)
  plots.min_by(plot => (grid.center(plot) - Camera().center).length()) else panic("there are many")
}

// A lane near the office that has no sign, ink or letter on it.
fn quiet_lane(world: World) -> Spot {
  lanes = world.post.lanes
  quiet = grid.all_spots().filter(
    spot => lanes.onward[spot].size == 1
      and not lanes.has_sign(spot)
      and world.ink.trails.all(trail => trail.lane != spot)
      and world.walkers.all(walker => (walker.place(lanes) - grid.place(spot)).length() > 120)
  )
  quiet.min_by(spot => (grid.place(spot) - grid.place(office)).length())
    else panic("there are many")
}

fn gate_of(world: World, address: Address) -> Spot {
  world.post.lanes.houses.find(address) else panic("no house has that address")
}

test "a house shows its own door, animal and tree, and is in pencil if it has no lane" {
  set_time_limit(8m)
  (tab, world) = (open_village(), opening_world())
  garden = Garden(grid.plot_of(gate_of(world, goose_house)))
  expect is_near(color_on_map(tab, garden.doorstep + vec2(0, -12)), 0xdc3229, slack: 24)
  expect is_near(color_on_map(tab, garden.animal() + vec2(0, -8)), 0xeae8e4, slack: 24)
  expect is_near(color_on_map(tab, garden.tree() + vec2(0, -20)), 0x6fa246, slack: 24)

  black_doors =
    world.houses_without_lanes().filter(gate => world.post.lanes.houses[gate]?.door == :black_door)
  nearest = black_doors.min_by(
    gate => ((grid.place(gate) - grid.place(office)) / vec2(8, 5)).max_abs_component()
  ) else panic("there are many")
  expect is_near(color_on_map(tab, curves.doorstep(grid.plot_of(nearest)) + vec2(0, -12)), 0x6d655a)
}

const door_paints = [0xdc3229, 0xf78c1f, 0xf9dc3c, 0x2fa552, 0x2f7be0, 0x8a48c7, 0xfb9cc6, 0x2a2830]

test "each envelope is where its letter is, and shows its door" {
  set_time_limit(8m)
  (tab, world) = (open_village(), opening_world())
  lanes = world.post.lanes
  alone = world.walkers.filter(
    walker => walker.steps > 0
      and not walker.is_on_last_leg()
      and is_in_plain_sight(world, walker.place(lanes), letters: 1)
  )
  expect alone.size >= 3
  for walker in alone {
    seen = color_on_map(tab, walker.place(lanes) + vec2(-10.7, -17))
    expect is_near(seen, door_paints[Int(walker.address.door)], slack: 34)
  }
}

test "a delivery brings a heart and flowers, and a house that missed a letter says so" {
  set_time_limit(8m)
  var tab = open_village(), world = opening_world()
  run_until(
    tab,
    edit world,
    now => now.logbook.endings.any(ending => has_full_heart(now, ending))
      and now.logbook.missed.any(gate => is_in_plain_sight(now, news.over_roof(gate))),
  )
  gate = world.logbook.endings.last_where(ending => has_full_heart(world, ending))?.gate
    else panic("there's a heart")
  expect is_near(color_on_map(tab, news.over_roof(gate) + vec2(0, -6)), 0xf0506a, slack: 24)

  flower =
    color_on_map(tab, curves.doorstep(grid.plot_of(gate)) + news.flower_beds[0] + vec2(0, -6.8))
  expect flower.r > flower.g

  missed = world.logbook.missed.first_where(it => is_in_plain_sight(world, news.over_roof(it)))
    else panic("there's one")
  expect is_near(color_on_map(tab, news.over_roof(missed) + vec2(-4.5, -14)), 0xd2402f, slack: 30)
}

fn has_full_heart(world: World, ending: Ending) -> Bool {
  ending.gate is some(gate)
    and 0.7 < F32(world.time) - ending.time < 0.85
    and is_in_plain_sight(world, news.over_roof(gate))
}

test "a sign points down each branch, and shows the pictures that are there" {
  set_time_limit(8m)
  (tab, world) = (open_village(), opening_world())
  lanes = world.post.lanes

  // A branch with a single house has three large pictures, and the first is its door.
  arms = signposts.all_arms(lanes).filter(
    arm => lanes.onward[arm.branch].is_empty()
      and lanes.houses[arm.branch]?.door == :blue_door
      and is_in_plain_sight(world, arm.center())
  )
  expect not arms.is_empty()
  for arm in arms {
    expect is_near(color_on_map(tab, arm.place(vec2(-8.7, 0))), 0x2f7be0, slack: 40)
    expect is_near(color_on_map(tab, arm.center() + arm.heading * 14.5), 0xfce4ad, slack: 24)
  }
}

test "a chosen sign marks the houses down its branch that have its costliest letter's door" {
  set_time_limit(8m)
  (tab, world) = (open_village(), opening_world())
  lanes = world.post.lanes
  street = looking.street_of_twenty(lanes)
  tab.click("Pause")
  click_on_map(tab, signposts.arm_for(lanes, street).center())
  wait(100ms)

  // That letter is for the yellow door, rabbit and birch. A door is the first of a house's badges.
  var marked = List<Spot>(), wanted = List<Spot>()
  for gate in lanes.spots_down(office) {
    house = lanes.houses[gate] else continue
    others = [house.animal == :rabbit, house.tree == :birch].count(has_it => has_it)
    at = news.over_roof(gate) + vec2(F32(others) * -17, -20)
    if not is_in_plain_sight(world, at, letters: 9) { continue }
    if is_near(color_on_map(tab, at), 0xf9dc3c, slack: 24) { marked.push(gate) }
    if house.door == :yellow_door and lanes.routes[gate].has(street) { wanted.push(gate) }
  }

  expect not wanted.is_empty() and marked == wanted
}

fn is_inky(color: TestColor) -> Bool { Int(color.b) > Int(color.r) + 12 }

test "ink stains the lanes that letters back out of, and blots the signs that misled them" {
  set_time_limit(8m)
  (tab, world) = (open_village(), opening_world())
  lanes = world.post.lanes
  visible = grid.all_spots().filter(
    spot => lanes.reaches(spot)
      and not lanes.has_sign(spot)
      and is_in_plain_sight(world, curves.lane_to(lanes, spot).at(0.4))
  )
  by_ink = visible.sorted_by(spot => world.ink.trails.count(trail => trail.lane == spot))
  for (spot, has_ink) in [(by_ink[0], false), (by_ink[by_ink.size - 1], true)] {
    lane = curves.lane_to(lanes, spot)
    across = List.filled_by(9, k => lane.at(0.4) + lane.heading(0.4).perpendicular() * F32(k - 4))
    expect across.any(at => is_inky(color_on_map(tab, at))) == has_ink
  }

  blame = world.ink.blame()
  arms = signposts.all_arms(lanes)
    .filter(arm => is_in_plain_sight(world, arm.center()))
    .sorted_by(arm => blame.get(arm.branch)?.steps else 0)
  expect not is_inky(color_on_map(tab, arms[0].place(vec2(0, -9))))
  expect is_inky(color_on_map(tab, arms[arms.size - 1].place(vec2(0, -9))))
}

test "the more steps a sign has wasted, the more of the ground its blot covers" {
  set_time_limit(8m)
  (tab, world) = (open_village(), opening_world())
  blame = world.ink.blame()
  arms = signposts.all_arms(world.post.lanes)
    .filter(arm => blame.has(arm.branch) and is_in_plain_sight(world, arm.center()))
    .sorted_by(arm => blame[arm.branch].steps)
  (mildest, middling, worst) = (arms[0], arms[arms.size / 2], arms[arms.size - 1])
  expect blame[mildest.branch].steps < blame[middling.branch].steps < blame[worst.branch].steps
  expect ink_round(tab, mildest) < ink_round(tab, middling) < ink_round(tab, worst)
}

test "the worst blot is red, and is still large under Show all" {
  set_time_limit(8m)
  var tab = open_village(), camera = Camera()
  world = opening_world()
  blame = world.ink.blame()
  arms =
    signposts.all_arms(world.post.lanes).sorted_by(arm => -(blame.get(arm.branch)?.steps else 0))
  tab.click("Pause")
  expect red_round(tab, camera, arms[0]) >= 4

  // Envelopes have red stripes, so this leaves out the signs that have one near.
  others = arms[1..].filter(arm => is_in_plain_sight(world, arm.center()))
  expect others[..3].all(arm => blame.has(arm.branch) and red_round(tab, camera, arm) == 0)

  tab.click("Show all")
  camera.zoom(0.01)
  wait(100ms)
  expect red_round(tab, camera, arms[0]) >= 4
}

// Of twelve places that are 17 pixels from a sign, how many are red ink.
fn red_round(tab: BrowserTab, camera: Camera, arm: Arm) -> Int {
  List
    .filled_by(12, k => arm.center() + shading.direction(F32(k) * 0.524) * 17 / camera.scale)
    .count(at => is_near(color_on_map(tab, at, camera: camera), 0xd82a50, slack: 36))
}

// Of some places on each side of an arm, how many are solid ink.
fn ink_round(tab: BrowserTab, arm: Arm) -> Int {
  var inky = 0
  for along in [F32(-6), 0, 6] {
    for across in 8..=24 by 2 {
      inky += [-across, across].count(
        y => is_near(color_on_map(tab, arm.place(vec2(along, F32(y)))), 0x3c489c, slack: 28)
      )
    }
  }

  inky
}

test "dragging open land moves the map, and a key zooms it" {
  set_time_limit(8m)
  (tab, world) = (open_village(), opening_world())
  door = curves.doorstep(grid.plot_of(gate_of(world, goose_house))) + vec2(0, -12)
  tab.point_at(map, 880.0, 60.0)
  tab.pointer_down()
  tab.point_at(map, 650.0, 10.0)
  tab.pointer_up()
  tab.press_in(map, "+")
  wait(100ms)

  var camera = Camera()
  camera.follow(Motion { x: 650.0, y: 10.0, dx: -230.0, dy: -50.0 })
  camera.zoom(2.0)
  expect is_near(color_on_map(tab, door, camera: camera), 0xdc3229, slack: 24)
}

test "dragging from a lane onto a house draws a lane, and paints the house" {
  set_time_limit(8m)
  var tab = open_village(), world = opening_world()
  lanes = copy world.post.lanes
  gate = world.houses_without_lanes().first_where(
    it => lanes.houses[it]?.door == :blue_door and is_in_plain_sight(world, grid.place(it))
  ) else panic("there's one in view")
  door = curves.doorstep(grid.plot_of(gate)) + vec2(0, -12)
  expect not is_near(color_on_map(tab, door), 0x2f7be0, slack: 24)

  point_on_map(tab, curves.junction(lanes, paths.from_nearest_lane(lanes, gate)[0]))
  tab.pointer_down()
  point_on_map(tab, pointing.middle_of_building(gate))
  tab.pointer_up()
  looking.skip(tab, 2s)
  expect is_near(color_on_map(tab, door), 0x2f7be0, slack: 24)
  expect is_near(color_on_map(tab, grid.place(gate)), 0xf7e9c4)
}

test "the rubber shows what it will take, rubs that out, and can be undone" {
  set_time_limit(8m)
  (tab, world) = (open_village(), opening_world())
  lane = curves.lane_to(world.post.lanes, quiet_lane(world))
  tab.click("Rub out")
  point_on_map(tab, lane.at(0.6))
  wait(100ms)
  expect is_near(color_on_map(tab, lane.at(0.6) + lane.heading(0.6).perpendicular() * 11), 0xe8483a)

  click_on_map(tab, lane.at(0.6))
  wait(100ms)
  houses = world.post.lanes.spots_down(quiet_lane(world))
    .count(spot => world.post.lanes.houses[spot] is not none)
  expect tab.is_visible("Rubbed out the lanes to {houses.with_noun("house", "houses")}.")
  expect not is_near(color_on_map(tab, lane.at(0.6)), 0xf7e9c4)
  tab.click("Undo")
  wait(100ms)
  expect is_near(color_on_map(tab, lane.at(0.6)), 0xf7e9c4)
}

test "a house is painted when a lane reaches it, even while the post is paused" {
  set_time_limit(8m)
  var tab = open_paused(), world = opening_world()
  gate = world.houses_without_lanes().first_where(
    it => world.post.lanes.houses[it]?.door == :blue_door
      and is_in_plain_sight(world, grid.place(it))
  ) else panic("there's one in view")
  click_on_map(tab, pointing.middle_of_building(gate))
  tab.click("Lay a lane to it")
  looking.skip(tab, 2s)
  door = curves.doorstep(grid.plot_of(gate)) + vec2(0, -12)
  expect is_near(color_on_map(tab, door), 0x2f7be0, slack: 24)
}

test "after any edits during a pause, just the houses that have lanes are painted" {
  set_time_limit(8m)
  var tab = open_village(), world = opening_world()
  lanes = copy world.post.lanes
  tab.set_gpu_drawing(false)
  tab.click("Pause")

  // One high street is rubbed out and comes back, and another stays gone.
  tab.click("Rub out")
  for k, street in lanes.onward[office][..2] {
    click_on_map(tab, curves.lane_to(lanes, street).at(0.7))
    rubbings = world.rub_out(street) else panic("it's a branch")
    if k > 0 { continue }
    tab.click("Undo")
    world.restore(rubbings)
  }

  tab.click("Draw lanes")
  way = world.houses_without_lanes()
      .map(gate => paths.from_nearest_lane(world.post.lanes, gate))
      .first_where(spots => spots.all(spot => (grid.place(spot) - Camera().center).length() < 300))
    else panic("there's one in view")
  point_on_map(tab, curves.junction(world.post.lanes, way[0]))
  tab.pointer_down()
  for spot in way[1..] { point_on_map(tab, grid.place(spot)) }
  tab.pointer_up()
  world.lay(way)

  looking.skip(tab, 2s)
  var painted = List<Spot>(), reached = List<Spot>()
  for spot in grid.all_spots() {
    house = lanes.houses[spot] else continue
    door = curves.doorstep(grid.plot_of(spot)) + vec2(0, -12)
    if not is_in_plain_sight(world, door) { continue }
    if world.post.lanes.reaches(spot) { reached.push(spot) }
    if is_near(color_on_map(tab, door), door_paints[Int(house.door)], slack: 24) {
      painted.push(spot)
    }
  }

  expect reached.size > 20 and reached.has(way[way.size - 1]) and painted == reached
}

// The place in a drawing that's deepest inside one color, and that color.
fn boldest_patch(drawing: Drawing) -> (Vec2, Int) {
  var boldest = (vec2(0, 0), 0), deepest: F32 = 0
  for k in 0..625 {
    at = vec2(F32(k % 25), F32(k / 25)) * 4
    top = drawing.find_last_where(shape => shape.distance(at) < 0) else continue
    depth = drawing[top..].map(shape => shape.distance(at).abs()).min() else 0
    if depth > deepest { (boldest, deepest) = ((at, Int(drawing[top].color)), depth) }
  }

  boldest
}

test "close up, a sign has every picture that's down its branch, in one row, two or three" {
  set_time_limit(8m)
  var tab = open_village(), camera = Camera()
  world = opening_world()
  tab.click("Pause")
  tab.click("Close")
  for (fewest, most) in [(3, 4), (5, 12), (13, 24)] {
    arm = signposts.all_arms(world.post.lanes)
        .filter(it => is_in_plain_sight(world, it.center()))
        .filter(it => fewest <= plainly.pictures_down(world.post.lanes, it.branch).size <= most)
        .max_by(it => plainly.pictures_down(world.post.lanes, it.branch).size)
      else panic("there's a sign of each size")
    look_closely(tab, edit camera, arm.center())
    expect pictures_missing(tab, camera, arm, world.post.lanes) == []
  }
}

test "a sign is painted afresh when a lane brings it new pictures, and its boards don't hide them" {
  set_time_limit(8m)
  var tab = open_village(), world = opening_world(), camera = Camera()
  before = copy world.post.lanes
  gate = world.houses_without_lanes().last_where(it => is_in_plain_sight(world, grid.place(it)))
    else panic("there's one in view")
  tab.click("Pause")
  click_on_map(tab, pointing.middle_of_building(gate))
  tab.click("Lay a lane to it")
  world.lay_lane_to(gate)

  lanes = world.post.lanes
  arm = signposts.all_arms(lanes).first_where(
    it => before.has_sign(it.branch)
      and is_in_plain_sight(world, it.center())
      and plainly.pictures_down(lanes, it.branch) != plainly.pictures_down(before, it.branch)
  ) else panic("some sign has a new picture")
  click_on_map(tab, arm.center())
  for pair in ["door and animal", "door and tree", "animal and tree"] {
    tab.click("Nail up {pair}")
  }

  look_closely(tab, edit camera, arm.center())
  expect pictures_missing(tab, camera, arm, lanes) == []
}

test "close up, a sign shows that it has a notice, which hides none of its pictures" {
  set_time_limit(8m)
  var tab = open_village(), camera = Camera()
  lanes = opening_world().post.lanes
  arm = signposts.arm_for(lanes, looking.street_of_twenty(lanes))
  tab.click("Pause")
  click_on_map(tab, arm.center())
  tab.click("Turn it away")
  look_closely(tab, edit camera, arm.center())
  expect has_notice(tab, camera, arm) and pictures_missing(tab, camera, arm, lanes) == []

  tab.click(test_tabs.css(".notices button"))
  wait(100ms)
  expect not has_notice(tab, camera, arm)
}

// A notice is a red cross on a white envelope.
fn has_notice(tab: BrowserTab, camera: Camera, arm: Arm) -> Bool {
  middle = arm.place(vec2(0, -12.2)) + arm.heading * 5
  is_near(color_on_map(tab, middle, camera: camera), 0xd2402f, slack: 24)
    and is_near(color_on_map(tab, middle + vec2(4.2, 0.8), camera: camera), 0xffffff, slack: 24)
}

test "the office's signs can be read, however many envelopes are at its fork" {
  set_time_limit(8m)
  var tab = open_village(), world = opening_world(), camera = Camera()
  tab.set_gpu_drawing(false)
  tab.click("Write a letter")
  for _ in 0..6 {
    tab.click("Post it")
    tab.click("Write a letter")
    _ = world.send(goose_house)
  }

  lanes = copy world.post.lanes
  run_until(
    tab,
    edit world,
    now => now.walkers.count(walker => (walker.place(lanes) - grid.place(office)).length() < 8)
      >= 4,
  )
  tab.click("Pause")
  look_closely(tab, edit camera, grid.place(office))
  for street in lanes.onward[office] {
    expect pictures_missing(tab, camera, signposts.arm_for(lanes, street), lanes) == []
  }
}

// Zooms right in, and drags a place into view. With the rubber in hand, any drag moves the map.
fn look_closely(tab: BrowserTab, edit camera: Camera, at: Vec2) {
  tab.set_gpu_drawing(false)
  tab.click("Rub out")
  while camera.can_zoom_in() {
    tab.press_in(map, "+")
    camera.zoom(2.0)
  }

  while (camera.in_window(at) - camera.window / 2).length() > 100 {
    pull =
      (camera.window / 2 - camera.in_window(at)).map(it => shading.clamp(it, -200, 200).round())
    motion = Motion {
      x: 640.0 + F64(pull.x),
      y: 400.0 + F64(pull.y),
      dx: F64(pull.x),
      dy: F64(pull.y),
    }

    tab.point_at(map, 640.0, 400.0)
    tab.pointer_down()
    tab.point_at(map, motion.x, motion.y)
    tab.pointer_up()
    camera.follow(motion)
  }

  looking.skip(tab, 0s)
}

// The pictures that are down a branch, but can't be seen on its sign.
fn pictures_missing(tab: BrowserTab, camera: Camera, arm: Arm, lanes: Lanes) -> List<Picture> {
  sprites = fingerposts.pictures_on(arm, lanes)
  plainly.pictures_down(lanes, arm.branch).filter(picture => {
    sprite = sprites.first_where(it => it.tile == atlas.picture_tile(picture)) else return true
    (patch, color) = boldest_patch(catalog.drawing_of(picture))
    at = sprite.foot + (patch - vec2(50, shapes.ground_line)) * sprite.size / 100
    not is_near(color_on_map(tab, at, camera: camera), color, slack: 30)
  })
}

test "close up, an envelope has all three of its pictures, in order" {
  set_time_limit(8m)
  var tab = open_village(), world = opening_world(), camera = Camera()
  tab.press_in(map, "+")
  camera.zoom(2.0)
  run_until(tab, edit world, now => resting_letter(now) is not none)

  walker = resting_letter(world) else panic("one is resting")
  center = envelopes.center_of(walker, world.post.lanes, camera.scale)
  for kind in Kind.all {
    (at, color) = boldest_patch(catalog.drawing_of(walker.address.picture(kind)))
    offset = vec2(F32(Int(kind) - 1) * 9.8, 0.6) + (at - 50) * 0.11
    on_map = center + offset * envelopes.scale_of(walker, camera.scale)
    expect is_near(color_on_map(tab, on_map, camera: camera), color, slack: 30)
  }
}

// A letter that's standing still by itself, near the middle of the window. At the office's fork it
// would be behind the signs.
fn resting_letter(world: World) -> Walker? {
  world.walkers.first_where(walker => {
    at = walker.place(world.post.lanes)
    walker.pause > 0
      and (at - Camera().center).length() < 160
      and (at - grid.place(office)).length() > 60
      and is_in_plain_sight(world, at, letters: 1)
  })
}

test "a letter that turns back is puzzled, and the chosen letter's way is lit" {
  set_time_limit(8m)
  var tab = open_village(), world = opening_world()
  lanes = copy world.post.lanes
  chosen =
    world.walkers.last_where(walker => walker.address == goose_house)?.id else panic("it was sent")
  run_until(
    tab,
    edit world,
    now => (now.walker(chosen)?.steps else 0) > 3 and puzzled_letter(now) is not none,
  )
  puzzled = puzzled_letter(world) else panic("one is puzzled")
  expect is_near(
    color_on_map(tab, envelopes.center_of(puzzled, lanes, 1.1) + vec2(5, -21)),
    0xffffff,
  )

  lane = curves.lane_to(lanes, lanes.routes[world.walker(chosen)?.leg.spot() else office][2])
  expect [F32(-11.5), 11.5].any(
    side => is_near(
      color_on_map(tab, lane.at(0.6) + lane.heading(0.6).perpendicular() * side),
      0xffb81f,
      slack: 30,
    )
  )
}

fn puzzled_letter(world: World) -> Walker? {
  world.walkers.first_where(
    walker => walker.is_puzzled
      and walker.pause > 0
      and is_in_plain_sight(world, walker.place(world.post.lanes) - vec2(0, 20), letters: 1)
  )
}

test "a lane that's drawn over the river has a bridge, and dots show where it can go next" {
  set_time_limit(8m)
  (tab, world) = (open_village(), opening_world())
  lanes = world.post.lanes
  river = world.village.river
  water = grid.center(river[7]).mix(grid.center(river[8]), 0.5)
  banks = grid.all_spots()
    .sorted_by(spot => (grid.place(spot) - water).length())[..2]
    .sorted_by(spot => -grid.place(spot).x)
  start =
    pointing.pen_start(lanes, Camera().on_map(vec2(305, 285)), 1) else panic("a lane ends there")
  way = pointing.pen_stroke(lanes, start, grid.place(banks[0])) + [banks[1]]
  expect color_on_map(tab, water).b > color_on_map(tab, water).r

  point_on_map(tab, curves.junction(lanes, way[0]))
  tab.pointer_down()
  for spot in way[1..] { point_on_map(tab, grid.place(spot)) }
  wait(100ms)
  var drawn = copy world
  drawn.lay(way)
  expect is_near(
    color_on_map(tab, curves.lane_to(drawn.post.lanes, banks[1]).at(0.545)),
    0xc9975f,
    slack: 30,
  )

  next = grid.neighbors(banks[1]).first_where(spot => spot != banks[0]) else panic("there are two")
  dot = curves.Curve.straight(grid.place(banks[1]), grid.place(next)).at(0.5)
  expect color_on_map(tab, dot).g < 150
}
