import test_tabs { open_blank_tab, wait }
import ./curves
import ./grid
import ./lanes { office }
import ./looking { color_on_map, is_near, open_village }
import ./world { World }

with test_tabs

test "the page says so if there's no GPU" {
  tab = open_blank_tab()
  tab.visit("/")
  wait(100ms)
  expect tab.is_visible("This page needs WebGPU.")
}

test "the map shows lanes, painted meadow, bare paper and the river" {
  set_time_limit(2m)
  (tab, world) = (open_village(), World(1))
  expect not tab.is_visible("This page needs WebGPU.")
  expect is_near(color_on_map(tab, curves.lane_to(world.post.lanes, office).at(0.6)), 0xf7e9c4)
  expect is_near(color_on_map(tab, grid.place(office) + vec2(-25, 25)), 0xb5d090, slack: 30)
  expect is_near(color_on_map(tab, grid.place(office) + vec2(-490, -290)), 0xf2ecd6)

  water = color_on_map(tab, grid.center(world.village.river[9]))
  expect water.b > water.r
}
