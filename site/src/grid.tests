test "neighbors agree with each other, and are about an edge apart" {
  for spot in all_spots() {
    for other in neighbors(spot) {
      expect neighbors(other).has(spot)
      expect 44.0 < (place(spot) - place(other)).length() < 106.0
    }
  }
}

test "the office is the gate of a plot in the middle" {
  expect lanes.office == gate(plot_at(13, 10) else panic("it's on the map"))
  expect neighbors(lanes.office).size == 3
}
