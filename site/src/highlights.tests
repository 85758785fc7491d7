import ./hamlet { goose_and_pear }

test "each house down the branch holds up the pictures that it shares with the envelope" {
  badges = of_pictures(hamlet.with_lanes(), 2, goose_and_pear, 1).badges
  expect badges.map(badge => badge.picture) == [:red_door, :goose, :pear]
  expect (badges[0].foot.mix(badges[1].foot, 0.5) - news.over_roof(2)).length() < 0.01
  expect badges[1].foot.x - badges[0].foot.x > 30 and badges[2].foot == news.over_roof(3)
  expect of_pictures(hamlet.with_lanes(), 6, goose_and_pear, 1).badges.is_empty()
}
