import ./hamlet { goose_and_pear }

test "an unlucky letter takes its whole worst walk, until a board spares it what the row said" {
  var post = Post(hamlet.without_lanes().houses)
  for (from, to) in hamlet.with_lanes().pieces() { expect post.lay(from, to) }
  expect [0, 1].map(whim => steps_to_deliver(edit post, 5, goose_and_pear, whim)) == [7, 3]

  board = Board { branch: 2, face: :pairs(:door_and_tree) }
  expect nail_up(edit post, board) == 4 and steps_to_deliver(edit post, 5, goose_and_pear, 0) == 3
  expect take_down(edit post, board) == 4 and steps_to_deliver(edit post, 5, goose_and_pear, 0) == 7
}

test "turning the costliest away spares it what the card said, until the notice comes down" {
  var post = Post(hamlet.without_lanes().houses)
  for (from, to) in hamlet.with_lanes().pieces() { expect post.lay(from, to) }
  expect turn_away(edit post, 2) == Detour { address: goose_and_pear, steps: 4 }
  expect turn_away(edit post, 2) is none and steps_to_deliver(edit post, 5, goose_and_pear, 0) == 3

  expect take_down(edit post, Board { branch: 2, face: :notice(goose_and_pear) }) == 4
  expect steps_to_deliver(edit post, 5, goose_and_pear, 0) == 7
}
