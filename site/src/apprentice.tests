import ./running { run_for }

test "in twenty minutes the apprentice reaches every house, and leaves some boards spare" {
  set_time_limit(2m)
  var world = World(1)
  run_for(edit world, 1200, has_apprentice: true)
  expect world.houses_without_lanes().is_empty() and world.logbook.missed.is_empty()
  expect world.post.lanes.boards.size > 20 and world.post.spare_boards() >= boards_left_spare
  expect world.post.lanes.boards.all(board => board.face is :pairs(_))
  expect world.score.stars() > 0 and world.score.best?.survey == world.score.now
}

test "on the same lanes, boards cut the wandering and get more letters delivered" {
  set_time_limit(2m)
  var plain = World(1)
  for gate in plain.houses_without_lanes()
      .sorted_by(it => (grid.place(it) - grid.place(office)).length()) {
    plain.lay_lane_to(gate)
  }

  var boarded = copy plain
  run_for(edit plain, 900)
  run_for(edit boarded, 900, has_apprentice: true)
  expect boarded.logbook.percent_in_vain() is some(with_boards)
    and plain.logbook.percent_in_vain() is some(without)
    and with_boards < without - 15
  expect boarded.post.delivered * 4 > plain.post.delivered * 5
}
