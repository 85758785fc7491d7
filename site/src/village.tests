test "a village has hundreds of houses, all different and all within reach" (seed: u16) {
  var rng = random.new(seed)
  houses = Village(edit rng).houses()
  addresses = houses.filter_map(house => house)
  expect 300 < addresses.size < 450
  expect Set.of(addresses).size == addresses.size
  expect addresses.has(goose_house) and houses[office] is none

  var reached: List<Spot> = [office], k = 0
  while k < reached.size {
    reached.append(grid.neighbors(reached[k]).filter(spot => not reached.has(spot)))
    k += 1
  }

  expect grid.all_spots().all(spot => houses[spot] is none or reached.has(spot))
}

test "neighbors share pictures more often than chance would have it" {
  var rng = random.new(1), pairs = 0, shared = 0
  plots = Village(edit rng).plots
  for plot in 1..plot_count {
    if (plots[plot - 1], plots[plot]) is (:house(left), :house(right)) {
      pairs += 3
      shared += Kind.all.count(kind => left.picture(kind) == right.picture(kind))
    }
  }

  expect shared * 5 > pairs
}
