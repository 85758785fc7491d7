import ./lanes { office }
import ./planned
import ./running { run_for }

test "a tab counts in another's letters once, and its own carry on" {
  var world = World(1), other = World(1)
  while not world.walkers.any(walker => walker.leg is :up_garden(_)) { world.step(0.1) }
  run_for(edit other, 60)
  (walkers, theirs) = (copy world.walkers, other.to_save(false))
  expect theirs.missed != world.logbook.missed
  for _ in 0..2 {
    world.count_in(theirs)
    expect not has_more_than(world.to_save(false), theirs) and world.walkers == walkers
    expect (world.post.delivered, world.post.returned)
      == (other.post.delivered, other.post.returned)
    expect world.logbook.missed == theirs.missed
  }

  // A tab that's behind has nothing to add.
  world.count_in(World(1).to_save(false))
  expect not has_more_than(world.to_save(false), theirs)
}

test "of two edits at once, the player's outranks the apprentice's, and otherwise the saved one" {
  start = World(1).to_save(true).following(none)
  var laid = World(1), nailed = World(1)
  laid.lay_lane_to(laid.houses_without_lanes()[0])
  nailed.nail_up(planned.boards_by_size(nailed)[0])
  (chore, edit_here) = (laid.to_save(true).following(start), nailed.to_save(false).following(start))
  expect combined(chore, edit_here) == edit_here and combined(edit_here, chore) == edit_here

  edit_there = laid.to_save(false).following(start)
  expect combined(edit_here, edit_there) == edit_there
}

test "a new village has none of the old one's letters, whichever tab saves last" {
  var world = World(1)
  run_for(edit world, 60)
  old_one = world.to_save(false).following(none)
  new_one = World(2).to_save(false).following(old_one)
  expect combined(old_one, new_one) == new_one and combined(new_one, old_one) == new_one
}

test "a later plan replaces this tab's, whose deliveries only count if its village was kept" {
  var world = World(1), other = World(1)
  run_for(edit world, 60)
  other.lay_lane_to(other.houses_without_lanes()[0])
  ours = Save { ..world.to_save(true), edits: 1 }
  theirs = Save { ..other.to_save(false), edits: 2 }

  is_kept = each(true, false)
  outcome = take_up(edit world, ours, theirs, is_kept)
  expect outcome.is_replaced and outcome.is_ahead == is_kept
  expect outcome.save.plan == theirs.plan and not outcome.save.has_apprentice
  expect outcome.save.received == if is_kept { ours.received } else { theirs.received }
}

test "the better best plan is kept whichever plan stands, and its stars aren't celebrated again" {
  var better = planned.village(down_to: 35)
  best = better.best_plan()
  _ = better.rub_out(better.post.lanes.onward[office][0])
  var world = planned.village(down_to: 39)
  (our_edits, their_edits) = each((u32(1), u32(2)), (2, 1))
  ours = Save { ..world.to_save(false), edits: our_edits }
  theirs = Save { ..better.to_save(false), edits: their_edits }

  outcome = take_up(edit world, ours, theirs, true)
  is_ours_later = our_edits > their_edits
  expect outcome.save.plan == if is_ours_later { ours.plan } else { theirs.plan }
  expect outcome.is_replaced != is_ours_later and outcome.is_ahead == is_ours_later
  expect outcome.save.best == best and world.stars_celebrated == 2
}
