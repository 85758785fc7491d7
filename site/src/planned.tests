// Villages that have every house on a lane, for the tests of stars and the best plan.
import json
import test_tabs { BrowserTab, css, open_blank_tab, wait }
import ./grid
import ./lanes { Board, Spot, office }
import ./pictures { Pairing }
import ./saves { Save }
import ./world { World }

// The first village with every house joined, no boards up, and some 200 of them earned.
pub fn joined_village() -> World {
  var world = World(1)
  by_distance =
    world.houses_without_lanes().sorted_by(gate => (grid.place(gate) - grid.place(office)).length())
  for gate in by_distance { world.lay_lane_to(gate) }
  save = saves.of(world, false)
  World.resume(Save {
    ..save,
    received: world.post.lanes.houses.map(house => u32(if house is none { 0 } else { 15 })),
  })
}

// Every board that could go up, starting with those for the largest branches.
pub fn boards_by_size(world: World) -> List<Board> {
  lanes = world.post.lanes
  grid.all_spots()
    .filter(branch => lanes.has_sign(branch))
    .sorted_by(branch => -lanes.houses_down(branch))
    .flat_map(branch => Pairing.all.map(pairing => Board { branch, face: :pairs(pairing) }))
}

// That village, with just enough boards to bring its average down to this.
pub fn village(down_to: Int) -> World {
  var world = joined_village()
  for board in boards_by_size(world) {
    if world.score.now.steps <= down_to * world.score.now.houses { return world }
    world.nail_up(board)
  }

  panic("boards can't bring it that low")
}

// A house near the office whose lane goes no further.
pub fn last_house_in_view(world: World) -> Spot {
  lanes = world.post.lanes
  grid.all_spots()
      .filter(gate => lanes.houses[gate] is not none and lanes.onward[gate].is_empty())
      .min_by(gate => (grid.place(gate) - grid.place(office)).length())
    else panic("there are many")
}

// Opens the page on a saved village, and pauses it. The little drawings are painted as it opens, so
// a test that will look at the map has to say so.
pub fn open_saved(text: Str, will_look: Bool = false) -> BrowserTab {
  tab = open_blank_tab()
  tab.add_gpu()
  tab.resize(1280, 800)
  tab.set_frame_rate(10)
  tab.set_gpu_drawing(will_look)
  tab.store(:local, "village", text)
  tab.visit("/")
  tab.click("Pause")
  wait(200ms)
  tab.set_gpu_drawing(false)
  tab
}

pub fn open(world: World) -> BrowserTab { open_saved(json.encode(saves.of(world, false))) }

// The stars and the best figure, as the tally has them.
pub fn standing(tab: BrowserTab) -> (Int, Text) {
  (tab.count(css(".stars .earned")), tab.texts(css(".best strong")).join(""))
}
