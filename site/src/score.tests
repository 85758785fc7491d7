import ./hamlet
import ./lanes { Board }

test "the trend is that of the average, and not of the sum" {
  var lanes = hamlet.with_lanes(), score = Score()
  score.keep_up_with(lanes)
  expect score.trend() is none

  // The sum falls from 14 to 12, but over three houses and not four.
  lanes.rub_out(6)
  score.keep_up_with(lanes)
  expect score.now.steps == 12 and score.trend() == :raised

  expect lanes.nail_up(Board { branch: 2, face: :pairs(:door_and_animal) })
  score.keep_up_with(lanes)
  expect score.trend() == :unchanged

  expect lanes.nail_up(Board { branch: 2, face: :pairs(:door_and_tree) })
  score.keep_up_with(lanes)
  expect score.trend() == :lowered

  lanes.rub_out(1)
  score.keep_up_with(lanes)
  expect score.trend() is none
}

test "a change that's too small for the tally's figure still shows in the trend" {
  score = Score {
    now: Survey { houses: 351, steps: 12_283 },
    before_edit: Survey { houses: 351, steps: 12_285 },
  }

  expect score.now.average() == score.before_edit.average() and score.trend() == :lowered
}

test "stars go by the exact average, and only to a plan that has every house" (steps: u16) {
  expect [12_286, 12_285, 9_478, 9_477].map(sum => stars_for(Survey { houses: 351, steps: sum }))
    == [1, 2, 2, 3]
  expect stars_for(Survey { houses: 350, steps, left_out: 1 }) == 0
}

test "the best is the earliest of the lowest plans that counted" {
  var lanes = hamlet.with_lanes(), score = Score()
  score.keep_up_with(lanes)
  expect score.best is none and score.stars() == 0

  expect lanes.lay(6, 7)
  score.keep_up_with(lanes)
  expect score.best?.survey.steps == 21 and score.stars() == 3

  expect lanes.nail_up(Board { branch: 2, face: :pairs(:animal_and_tree) })
  score.keep_up_with(lanes)
  best = copy lanes
  expect score.best?.survey.steps == 13

  // One plan ties with it, one is worse, and one is lower but leaves a house out.
  expect lanes.nail_up(Board { branch: 2, face: :pairs(:door_and_tree) })
  score.keep_up_with(lanes)
  expect score.now.steps == 13
  lanes.take_down(Board { branch: 2, face: :pairs(:animal_and_tree) })
  score.keep_up_with(lanes)
  expect score.now.steps == 17
  lanes.rub_out(2)
  score.keep_up_with(lanes)
  expect score.now.steps < 13 and score.best?.lanes == best and score.stars() == 3
}
