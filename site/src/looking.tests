// Helpers for the tests that point at the map and look at what it draws.
import shading { Vec2 }
import test_tabs { BrowserTab, TestColor, css, wait }
import ./camera { Camera }
import ./curves
import ./lanes { Lanes, Spot, office }
import ./opening { opening_world }
import ./pictures { Address }
import ./pointing
import ./reading { notice_rows }
import ./signposts
import ./world { World }

pub const map = css("canvas")

// The first village's high street that has 20 houses.
pub fn street_of_twenty(lanes: Lanes) -> Spot {
  lanes.onward[office].first_where(street => lanes.houses_down(street) == 20)
    else panic("the first village has one")
}

// The costliest of the houses that its sign fools.
pub const rabbit_and_birch = Address { door: :yellow_door, animal: :rabbit, tree: :birch }

pub fn open_sign(tab: BrowserTab, lanes: Lanes, branch: Spot) {
  click_on_map(tab, signposts.arm_for(lanes, branch).center())
}

// Lets time pass, and only draws the last frame.
pub fn skip(tab: BrowserTab, time: Duration) {
  tab.set_gpu_drawing(false)
  wait(time)
  tab.set_gpu_drawing(true)
  wait(100ms)
}

// Runs the test's copy of the world until something is true of it, and the page for just as long.
pub fn run_until(tab: BrowserTab, edit world: World, is_ready: fn(World) -> Bool) {
  for frames in 0..600 {
    world.step(0.1)
    if is_ready(world) { return skip(tab, 100ms * frames) }
  }

  panic("it didn't happen within a minute")
}

// Whether a place is in the window, with no more than `letters` letters near enough to hide it.
pub fn is_in_plain_sight(world: World, at: Vec2, letters: Int = 0) -> Bool {
  20 < in_window(at).x < 1260
    and 20 < in_window(at).y < 780
    and world.walkers.count(walker => (walker.place(world.post.lanes) - at).length() < 50)
      <= letters
}

// Where a place on the map is in the window, until the camera is moved.
pub fn in_window(at: Vec2) -> Vec2 { Camera().in_window(at) }

pub fn point_on_map(tab: BrowserTab, at: Vec2) {
  tab.point_at(map, F64(in_window(at).x), F64(in_window(at).y))
}

pub fn click_on_map(tab: BrowserTab, at: Vec2) {
  point_on_map(tab, at)
  tab.pointer_down()
  tab.pointer_up()
}

pub fn color_on_map(tab: BrowserTab, at: Vec2, camera: Camera = Camera()) -> TestColor {
  pixel = camera.in_window(at)
  tab.color_at(map, F64(pixel.x), F64(pixel.y))
}

// Whether a color is within `slack` of 0xrrggbb in each channel.
pub fn is_near(color: TestColor, hex: Int, slack: Int = 16) -> Bool {
  [(color.r, hex / 0x10000), (color.g, hex / 0x100 % 0x100), (color.b, hex % 0x100)].all(
    ((seen, wanted)) => (Int(seen) - wanted).abs() <= slack
  )
}

// ## Playing

// The houses in view that have no lane at first, from the south up.
pub fn gates_in_view() -> List<Spot> {
  first = opening_world()
  first.houses_without_lanes().reversed().filter(gate => {
    at = pointing.middle_of_building(gate)
    is_in_plain_sight(first, at) and in_window(at).y > 300
  })
}

pub fn join_house(tab: BrowserTab, which: Int) {
  click_on_map(tab, pointing.middle_of_building(gates_in_view()[which]))
  tab.click("Lay a lane to it")
}

// Rubs out the first of the high streets.
pub fn rub_out_street(tab: BrowserTab, of: World) {
  tab.click("Rub out")
  click_on_map(tab, curves.lane_to(of.post.lanes, of.post.lanes.onward[office][0]).at(0.7))
}

// Opens a sign's card, and reads its notices' rows.
pub fn notices_on(tab: BrowserTab, of: World, branch: Spot) -> List<Text> {
  tab.click("Draw lanes")
  open_sign(tab, of.post.lanes, branch)
  expect tab.count(css(".fools")) == 1
  notice_rows(tab)
}
