import ./hamlet { cat_and_pine, goose_and_pear }
import ./lanes { Board }

fn moves(lanes: Lanes, address: Address) -> List<Move> {
  var letter = Letter(address), made = List<Move>()
  while made.last() is not some(:delivered | :returned) { made.push(letter.step(lanes)) }
  made
}

test "a misled letter backs out, and tries the next branch" {
  expect moves(hamlet.with_lanes(), goose_and_pear)
    == [:down(1), :down(2), :down(3), :back(2), :back(1), :down(4), :down(5), :delivered]
}

test "a board of pairs saves the detour" {
  var lanes = hamlet.with_lanes()
  expect lanes.nail_up(Board { branch: 2, face: :pairs(:animal_and_tree) })
  expect moves(lanes, goose_and_pear) == [:down(1), :down(4), :down(5), :delivered]
}

test "a letter for a house that has no lane comes back to the office" {
  expect moves(hamlet.with_lanes(), cat_and_pine)
    == [:down(1), :down(2), :down(3), :back(2), :back(1), :back(office), :returned]
  expect moves(hamlet.without_lanes(), goose_and_pear) == [:returned]
}

test "a whim changes the way that a letter goes, but not where it ends" {
  lanes = hamlet.with_lanes()
  expect search(lanes, goose_and_pear, whim: 0).tried == [1, 2, 3, 4, 5]
  expect search(lanes, goose_and_pear, whim: 1).tried == [1, 4, 5]
}
