import ./hamlet { goose_and_pear }

// In the hamlet, the sign for 2 has a red door, a goose and a pear tree, but no pair with the pear.
fn stained() -> Ink {
  var ink = Ink()
  ink.add_mistake(Mistake { branch: 2, address: goose_and_pear, steps: 4, time: 0 })
  ink.add_mistake(Mistake { branch: 2, address: hamlet.cat_and_pine, steps: 4, time: 30 })
  ink.add_mistake(Mistake { branch: 6, address: hamlet.cow_and_birch, steps: 10, time: 10 })
  ink
}

test "the inkiest sign is the one that wasted the most steps, until that's forgotten" {
  var ink = stained()
  lanes = hamlet.with_lanes()
  expect ink.blame()[2] == Blame { letters: 2, steps: 8 } and ink.inkiest_sign(lanes) == 6
  ink.fade(75)
  expect ink.blame()[2] == Blame { letters: 1, steps: 4 } and ink.inkiest_sign(lanes) == 2
  ink.fade(95)
  expect ink.inkiest_sign(lanes) is none
}

test "a board is credited with just the letters that it would have turned away" {
  var ink = stained(), lanes = hamlet.with_lanes()
  expect Pairing.all.map(
    pairing => ink.saved_by(Board { branch: 2, face: :pairs(pairing) }, lanes).letters
  ) == [1, 1, 2]
  expect lanes.nail_up(Board { branch: 2, face: :pairs(:door_and_tree) })
  ink.keep_up_with(lanes)
  expect ink.blame()[2] == Blame { letters: 1, steps: 4 }
}

test "a sign that has all its boards, and fools no house, is passed over" {
  var lanes = hamlet.with_lanes()
  for pairing in Pairing.all {
    expect lanes.nail_up(Board { branch: 6, face: :pairs(pairing) })
  }

  expect stained().inkiest_sign(lanes) == 2
}

test "a notice doesn't count as one of those boards" {
  var lanes = hamlet.with_lanes()
  for pairing in Pairing.all[..2] {
    expect lanes.nail_up(Board { branch: 6, face: :pairs(pairing) })
  }

  expect lanes.nail_up(Board { branch: 6, face: :notice(goose_and_pear) })
  expect stained().inkiest_sign(lanes) == 6
}

test "a sign that has all its boards is still found, if no other has misled anyone" {
  var ink = stained(), lanes = hamlet.with_lanes()
  for pairing in Pairing.all {
    expect lanes.nail_up(Board { branch: 2, face: :pairs(pairing) })
  }

  ink.fade(75)
  expect ink.blame().keys() == [2] and ink.inkiest_sign(lanes) == 2
}
