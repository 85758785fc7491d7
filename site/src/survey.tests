import random
import ./grid
import ./hamlet { cat_and_pine, goose_and_pear }
import ./letter
import ./pictures { Pairing }
import ./plainly
import ./village { goose_house }
import ./world { World }

test "in the hamlet, only the goose and pear tree is misled" {
  lanes = hamlet.with_lanes()
  expect [2, 3, 5, 6].map(home => worst_walk(lanes, home)?.steps else 0) == [2, 3, 7, 2]
  expect [2, 3, 5, 6].map(home => worst_walk(lanes, home)?.in_vain else 9) == [0, 0, 4, 0]
  expect of(lanes) == Survey { houses: 4, steps: 14, left_out: 1 } and of(lanes).average() == "3.5"
}

test "a house without a lane is left out until it's joined" {
  var lanes = hamlet.with_lanes()
  expect worst_walk(lanes, 7) is none and worst_walk(lanes, 4) is none
  expect lanes.lay(6, 7)
  expect worst_walk(lanes, 7)?.steps == 7 and of(lanes).average() == "4.2"
}

fn walk_of(lanes: Lanes, address: Address) -> Walk? {
  worst_walk(lanes, try lanes.home_of(address))
}

test "everyone's first village has worst walks that sum to 1,028" {
  lanes = World(1).post.lanes
  expect of(lanes) == Survey { houses: 50, steps: 1028, left_out: 301 }
  expect of(lanes).average() == "20.6"
  expect walk_of(lanes, goose_house) == Walk { steps: 14, in_vain: 4 }
  expect walk_of(lanes, Address { door: :black_door, animal: :rabbit, tree: :birch })
    == Walk { steps: 48, in_vain: 42 }
}

test "the average is rounded up, and is a dash if there are no houses to take it over" {
  expect [12_286, 12_285, 9_478, 9_477].map(steps => Survey { houses: 351, steps }.average())
    == ["35.1", "35.0", "27.1", "27.0"]
  expect of(hamlet.without_lanes()).average() == "–"
}

// A first village with some more lanes, which needn't end at houses, and many boards. Its notices
// are for letters that their signs let by, whose houses may be down the branch or have no lane.
fn tangled_lanes(seed: Int) -> Lanes {
  var lanes = copy World(seed).post.lanes, rng = random.new(seed)
  for _ in 0..80 {
    spot = rng.choice(lanes.spots_down(office)) else panic("there's the office")
    _ = lanes.lay(spot, rng.choice(grid.neighbors(spot)) else spot)
    _ = lanes.nail_up(Board { branch: spot, face: :pairs(Pairing.all[rng.below(3)]) })
  }

  for _ in 0..60 {
    branch = rng.choice(lanes.spots_down(office)) else panic("there's the office")
    let_by = lanes.houses.filter_map(house => house).filter(house => lanes.allows(branch, house))
    _ = lanes.nail_up(Board { branch, face: :notice(rng.choice(let_by) else continue) })
  }

  lanes
}

test "the worst walks agree with a plain model" (seed: u8) {
  set_time_limit(2m)
  lanes = tangled_lanes(seed)
  houses = plainly.houses_down(lanes, office)
  for address in houses {
    steps = plainly.worst_walk(lanes, address)
    in_vain = steps - (plainly.way_to(lanes, address).size - 1)
    expect walk_of(lanes, address) == Walk { steps, in_vain }
  }

  expect (of(lanes).houses, of(lanes).steps) == (houses.size, plainly.sum_of_worst_walks(lanes))
}

fn rows_at(lanes: Lanes, branch: Spot) -> List<Int> {
  Pairing.all.map(pairing => worth_of(lanes, Board { branch, face: :pairs(pairing) }))
}

test "the hamlet's first sign fools one house, and then two, until it has a board" {
  var lanes = hamlet.with_lanes()
  expect fooled_by(lanes, 2) == [Detour { address: goose_and_pear, steps: 4 }]
  expect rows_at(lanes, 2) == [0, 4, 4]

  expect lanes.lay(6, 7)
  expect fooled_by(lanes, 2)
    == [Detour { address: goose_and_pear, steps: 4 }, Detour { address: cat_and_pine, steps: 4 }]
  expect rows_at(lanes, 2) == [4, 4, 8]

  expect lanes.nail_up(Board { branch: 2, face: :pairs(:animal_and_tree) })
  expect of(lanes).average() == "2.6" and rows_at(lanes, 2) == [0, 0, 8]
  expect fooled_by(lanes, 2).is_empty()
}

test "each sign's houses and steps agree with a plain model" (seed: u8) {
  set_time_limit(2m)
  lanes = tangled_lanes(seed)
  var in_vain = 0
  for branch in lanes.spots_down(office) {
    wanted = plainly.fooled_by(lanes, branch)
      .map(address => Detour { address, steps: plainly.steps_searching(lanes, branch, address) })
    found = fooled_by(lanes, branch)
    expect found.size == wanted.size and wanted.all(detour => found.has(detour))
    in_vain += found.sum(detour => detour.steps)
  }

  // Each step in vain is the fault of just one sign.
  expect in_vain == grid.all_spots().sum(home => worst_walk(lanes, home)?.in_vain else 0)
}

test "a board changes the model's sum by just what its row said" (seed: u8) {
  set_time_limit(2m)
  var lanes = tangled_lanes(seed), rng = random.new(seed)
  signs = grid.all_spots().filter(spot => lanes.has_sign(spot) and lanes.houses_down(spot) > 3)
  for _ in 0..6 {
    board = Board { branch: signs[rng.below(signs.size)], face: :pairs(Pairing.all[rng.below(3)]) }

    (row, before) = (worth_of(lanes, board), plainly.sum_of_worst_walks(lanes))
    was_up = lanes.boards.has(board)
    if was_up { lanes.take_down(board) } else { expect lanes.nail_up(board) }
    expect plainly.sum_of_worst_walks(lanes) == if was_up { before + row } else { before - row }
  }
}

// ## Notices

fn notice_rows_at(lanes: Lanes, branch: Spot) -> List<Int> {
  lanes.boards
    .filter(board => board.branch == branch and board.face is :notice(_))
    .map(board => worth_of(lanes, board))
}

test "the hamlet's first sign turns away one envelope, and then another, until a board does both" {
  var lanes = hamlet.with_lanes()
  expect of(lanes).average() == "3.5"
  expect lanes.nail_up(Board { branch: 2, face: :notice(goose_and_pear) })
  expect of(lanes).average() == "2.5" and fooled_by(lanes, 2).is_empty()
  expect rows_at(lanes, 2) == [0, 0, 0] and notice_rows_at(lanes, 2) == [4]
  for whim in 0..6 {
    expect letter.search(lanes, goose_and_pear, whim: whim).tried == [1, 4, 5]
    expect letter.search(lanes, hamlet.goose_and_pine, whim: whim).tried == [1, 2]
    expect letter.search(lanes, hamlet.cat_and_pear, whim: whim).tried == [1, 2, 3]
  }

  expect lanes.lay(6, 7) and of(lanes).average() == "3.4"
  expect fooled_by(lanes, 2) == [Detour { address: cat_and_pine, steps: 4 }]
  expect lanes.nail_up(Board { branch: 2, face: :notice(cat_and_pine) })
  expect of(lanes).average() == "2.6" and lanes.boards.size == 2
  expect notice_rows_at(lanes, 2) == [4, 4]

  expect lanes.nail_up(Board { branch: 2, face: :pairs(:animal_and_tree) })
  expect of(lanes).average() == "2.6" and notice_rows_at(lanes, 2) == [0, 0]
}

test "a notice is worth nothing while its house has no lane, or is down its branch" {
  var lanes = hamlet.with_lanes()
  expect lanes.nail_up(Board { branch: 2, face: :notice(goose_and_pear) })
  lanes.rub_out(5)
  expect notice_rows_at(lanes, 2) == [0]
  expect lanes.lay(3, 5) and notice_rows_at(lanes, 2) == [0]
  expect worst_walk(lanes, 5) == Walk { steps: 4, in_vain: 0 }
}

test "a notice changes the model's sum by what its envelope lost, or what its row said" (seed: u8) {
  set_time_limit(2m)
  var lanes = tangled_lanes(seed), rng = random.new(seed)
  for _ in 0..4 {
    branch = rng.choice(
      grid.all_spots().filter(spot => not plainly.fooled_by(lanes, spot).is_empty())
    ) else panic("some sign fools a house")
    detour = rng.choice(fooled_by(lanes, branch)) else panic("that one does")
    before = plainly.sum_of_worst_walks(lanes)
    expect lanes.nail_up(Board { branch, face: :notice(detour.address) })
    expect plainly.sum_of_worst_walks(lanes) == before - detour.steps

    notice = rng.choice(lanes.boards.filter(board => board.face is :notice(_)))
      else panic("one has just gone up")
    row = worth_of(lanes, notice)
    lanes.take_down(notice)
    expect plainly.sum_of_worst_walks(lanes) == before - detour.steps + row
  }
}
