import ./hamlet { cat_and_pine, cow_and_birch, goose_and_pear }
import ./letter

test "a lane has to start on the lanes, and can't make a loop" {
  var lanes = hamlet.with_lanes()
  expect not lanes.lay(8, 9) and not lanes.lay(3, 5) and not lanes.lay(3, office)
  expect lanes.routes[5] == [office, 1, 4, 5]
  expect lanes.before(5) == 4 and lanes.before(office) is none and lanes.before(7) is none
}

test "signs stand at forks and nowhere else" {
  lanes = hamlet.with_lanes()
  expect [1, 2, 3, 4, 5, 6, 7].filter(branch => lanes.has_sign(branch)) == [2, 4, 6]
}

test "a sign follows the houses that are joined to its branch, and those that are cut off" {
  var lanes = hamlet.with_lanes()
  expect not lanes.allows(6, cat_and_pine)
  expect lanes.lay(6, 7) and lanes.allows(6, cat_and_pine)
  lanes.rub_out(7)
  expect not lanes.allows(6, cat_and_pine) and lanes.allows(6, cow_and_birch)
}

test "a board only changes its own sign" {
  var lanes = hamlet.with_lanes()
  expect lanes.nail_up(Board { branch: 6, face: :pairs(:door_and_tree) })
  expect lanes.allows(2, goose_and_pear)
  expect lanes.nail_up(Board { branch: 2, face: :pairs(:door_and_tree) })
  expect not lanes.allows(2, goose_and_pear)
  lanes.take_down(Board { branch: 2, face: :pairs(:door_and_tree) })
  expect lanes.allows(2, goose_and_pear)
}

test "a board needs a sign, and comes down with it" {
  var lanes = hamlet.with_lanes()
  board = Board { branch: 4, face: :pairs(:door_and_animal) }
  expect not lanes.nail_up(Board { ..board, branch: 5 })
  expect lanes.nail_up(board) and not lanes.nail_up(board)
  lanes.rub_out(2)
  expect lanes.boards == [board] and not lanes.reaches(3)
  lanes.rub_out(6)
  expect lanes.boards.is_empty()
}

test "a notice turns away just its own envelope, at just its own sign" {
  var lanes = hamlet.with_lanes()
  expect lanes.nail_up(Board { branch: 2, face: :notice(goose_and_pear) })
  changed = [2, 4, 6].flat_map(
    branch => pictures.all_addresses()
      .filter(it => lanes.allows(branch, it) != hamlet.with_lanes().allows(branch, it))
      .map(it => (branch, it))
  )
  expect changed == [(2, goose_and_pear)]
}

test "a notice stays up, but lets its letter by for as long as the house is down its branch" {
  var lanes = hamlet.with_lanes()
  notice = Board { branch: 2, face: :notice(goose_and_pear) }
  expect lanes.nail_up(notice) and not lanes.nail_up(notice)
  lanes.rub_out(5)
  expect lanes.lay(3, 5) and lanes.allows(2, goose_and_pear) and lanes.boards == [notice]
  expect letter.search(lanes, goose_and_pear).at == 5

  lanes.rub_out(5)
  expect lanes.lay(4, 5) and not lanes.allows(2, goose_and_pear) and lanes.boards == [notice]
}
