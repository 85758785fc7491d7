import test_tabs { open_blank_tab, wait }
import ./curves
import ./gardens { Garden }
import ./grid
import ./lanes { Spot, office }
import ./looking { color_on_map, is_near, open_village, opening_world }
import ./paint/envelopes
import ./paint/news
import ./pictures { Address, Picture }
import ./village { goose_house }
import ./world { World }

with test_tabs

test "the page says so if there's no GPU" {
  tab = open_blank_tab()
  tab.visit("/")
  wait(100ms)
  expect tab.is_visible("This page needs WebGPU.")
}

test "the map shows lanes, painted meadow, bare paper and the river" {
  set_time_limit(2m)
  (tab, world) = (open_village(), opening_world())
  expect not tab.is_visible("This page needs WebGPU.")
  expect is_near(color_on_map(tab, curves.lane_to(world.post.lanes, office).at(0.6)), 0xf7e9c4)
  expect is_near(
    color_on_map(tab, curves.doorstep(grid.plot_of(office)) + vec2(22, 22)),
    0xb5d090,
    slack: 30,
  )
  expect is_near(color_on_map(tab, grid.place(office) + vec2(472, -206)), 0xf2ecd6)

  water = color_on_map(tab, grid.center(world.village.river[9]))
  expect water.b > water.r
}

fn gate_of(world: World, address: Address) -> Spot {
  world.post.lanes.houses.find(address) else panic("no house has that address")
}

test "a house shows its own door, animal and tree, and is in pencil if it has no lane" {
  set_time_limit(2m)
  (tab, world) = (open_village(), opening_world())
  garden = Garden(grid.plot_of(gate_of(world, goose_house)))
  expect is_near(color_on_map(tab, garden.doorstep + vec2(0, -12)), 0xdc3229, slack: 24)
  expect is_near(color_on_map(tab, garden.animal() + vec2(0, -8)), 0xeae8e4, slack: 24)
  expect is_near(color_on_map(tab, garden.tree() + vec2(0, -20)), 0x6fa246, slack: 24)

  black_doors =
    world.houses_without_lanes().filter(gate => world.post.lanes.houses[gate]?.door == :black_door)
  nearest = black_doors.min_by(
    gate => ((grid.place(gate) - grid.place(office)) / vec2(8, 5)).max_abs_component()
  ) else panic("there are many")
  expect is_near(color_on_map(tab, curves.doorstep(grid.plot_of(nearest)) + vec2(0, -12)), 0x90877c)
}

test "envelopes show their pictures, and houses show a delivery or a missed letter" {
  set_time_limit(2m)
  (tab, world) = (open_village(), opening_world())
  for (door, paint) in [(Picture.blue_door, 0x2f7be0), (:pink_door, 0xfb9cc6)] {
    centers = world.walkers
      .filter(walker => walker.address.door == door)
      .map(walker => envelopes.center_of(walker, world.post.lanes, 1.25))
    front = centers.max_by(center => center.y) else panic("some letter has that door")
    expect is_near(color_on_map(tab, front + vec2(-10.2, -1)), paint, slack: 30)
  }

  missed = world.logbook.missed[0]
  expect is_near(color_on_map(tab, news.over_roof(missed) + vec2(0, -22)), 0xffffff)

  delivered = world.logbook.endings.last()?.gate else panic("the last letter was delivered")
  expect [0, 1, 2, 3].any(
    k => is_near(
      color_on_map(tab, news.over_roof(delivered) + vec2(0, F32(k) * -8)),
      0xf0506a,
      slack: 24,
    )
  )
}
