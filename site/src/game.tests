// What the page keeps when it's reloaded.
import test_tabs { BrowserTab, css, wait }
import ./curves
import ./grid
import ./lanes { office }
import ./looking { click_on_map, is_in_plain_sight, open_village, opening_world }

with test_tabs

fn figures(tab: BrowserTab) -> List<Text> { tab.texts(css(".tally dd")) }

fn open_paused() -> BrowserTab {
  tab = open_village()
  tab.set_gpu_drawing(false)
  tab.click("Pause")
  tab
}

// Lays a lane to one of the houses in view that had none at first.
fn join_house(tab: BrowserTab, which: Int) {
  first = opening_world()
  gates = first.houses_without_lanes().filter(it => is_in_plain_sight(first, grid.place(it)))
  click_on_map(tab, pointing.middle_of_building(gates.reversed()[which]))
  tab.click("Lay a lane to it")
}

test "a lane is still there after a reload" {
  set_time_limit(8m)
  tab = open_paused()
  join_house(tab, 0)
  expect figures(tab)[0] == "51 of 351"
  tab.reload()
  expect figures(tab)[0] == "51 of 351"
}
