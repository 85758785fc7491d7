import ./hamlet
import ./lanes { Board }

test "the trend is that of the average, and not of the sum" {
  var lanes = hamlet.with_lanes(), score = Score()
  score.keep_up_with(lanes)
  expect score.trend() is none

  // The sum falls from 14 to 12, but over three houses and not four.
  lanes.rub_out(6)
  score.keep_up_with(lanes)
  expect score.now.steps == 12 and score.trend() == :raised

  expect lanes.nail_up(Board { branch: 2, pairing: :door_and_animal })
  score.keep_up_with(lanes)
  expect score.trend() == :unchanged

  expect lanes.nail_up(Board { branch: 2, pairing: :door_and_tree })
  score.keep_up_with(lanes)
  expect score.trend() == :lowered

  lanes.rub_out(1)
  score.keep_up_with(lanes)
  expect score.trend() is none
}

test "a change that's too small for the tally's figure still shows in the trend" {
  score = Score {
    now: Survey { houses: 351, steps: 12_283 },
    before_edit: Survey { houses: 351, steps: 12_285 },
  }

  expect score.now.average() == score.before_edit.average() and score.trend() == :lowered
}
