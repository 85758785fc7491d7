// A tiny village for the tests of the rules. Its spots are numbered from 1, and it looks like this:
//
//     office ── 1 ─┬─ 2 ── 3    red door, goose, pine; then blue door, cat, pear
//                  ├─ 4 ── 5    no house; then red door, goose, pear
//                  └─ 6         black door, cow, birch
//
// The house at 7 has no lane.
import ./lanes { BySpot, Lanes, office, spot_count }
import ./pictures { Address }

pub const goose_and_pine = Address { door: :red_door, animal: :goose, tree: :pine }
pub const cat_and_pear = Address { door: :blue_door, animal: :cat, tree: :pear }
pub const goose_and_pear = Address { door: :red_door, animal: :goose, tree: :pear }
pub const cow_and_birch = Address { door: :black_door, animal: :cow, tree: :birch }
pub const cat_and_pine = Address { door: :red_door, animal: :cat, tree: :pine }

pub fn without_lanes() -> Lanes {
  var houses: BySpot<Address?> = List.filled(spot_count, none)
  houses[2] = goose_and_pine
  houses[3] = cat_and_pear
  houses[5] = goose_and_pear
  houses[6] = cow_and_birch
  houses[7] = cat_and_pine
  Lanes(houses)
}

pub fn with_lanes() -> Lanes {
  var hamlet = without_lanes()
  for (from, to) in [(office, 1), (1, 2), (2, 3), (1, 4), (4, 5), (1, 6)] {
    expect hamlet.lay(from, to)
  }

  hamlet
}
