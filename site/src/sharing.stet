// What a tab ends up with when another has saved. Nothing here touches the browser.
import ./lanes { Spot, spot_count }
import ./saves { Save }
import ./world { World }

// `save` is all that the tab now has. It `is_replaced` if its world was made afresh from a save,
// and `is_ahead` if it has something that the other tab's save lacks.
pub data Outcome { save: Save, is_replaced: Bool, is_ahead: Bool }

// Brings this tab's world, whose save is `ours`, up to date with theirs:
// - The plan, the apprentice's switch and the counts of letters are those of `combined`. But a
//   village that isn't kept has only been watched, so it just gives way to theirs.
// - If that changes the plan or the best plan, the world is replaced, as by a reload. Otherwise
//   only its counts go up, and its letters carry on.
// - The better of the two best plans is kept, and no star that comes from a save is celebrated.
pub fn take_up(edit world: World, ours: Save, theirs: Save, is_kept: Bool) -> Outcome {
  both = if is_kept { combined(ours, theirs) } else { copy theirs }
  is_replaced = (both.plan, both.best) != (ours.plan, ours.best)
  if is_replaced {
    world = World.resume(both, edition: world.edition + 1)
  } else {
    world.count_in(both)
  }

  stars = world.score.stars()
  for best in [ours.best, theirs.best] { world.remember(best) }
  if is_replaced or world.score.stars() > stars { world.count_stars_as_celebrated() }

  save = Save { ..world.to_save(both.has_apprentice), edits: both.edits }
  Outcome { is_ahead: has_more_than(save, theirs), save, is_replaced }
}

// Puts this tab's village together with one that another tab has saved. The plan is the one that
// has had more edits, and the counts of letters are the higher of the two.
fn combined(ours: Save, theirs: Save) -> Save {
  // A tab that has fallen behind takes no lane or board away, and nor does its save.
  claim if ours.edits < theirs.edits { result.plan == theirs.plan }
  claim if theirs.edits < ours.edits { result.plan == ours.plan }
  claim result.edits == max(ours.edits, theirs.edits)

  // No delivery is lost or made up.
  claim if ours.plan.seed == theirs.plan.seed {
    every gate: Spot {
      result.received[gate] == max(ours.received[gate], theirs.received[gate])
    }
  }

  // Of two edits at once, the player's outranks the apprentice's, and otherwise what's saved stays.
  is_ours_later = (ours.edits, not ours.has_apprentice) > (theirs.edits, not theirs.has_apprentice)
  later = if is_ours_later { ours } else { theirs }
  if ours.plan.seed != theirs.plan.seed { return later }
  Save {
    ..later,
    received: List.filled_by(spot_count, gate => max(ours.received[gate], theirs.received[gate])),
    returned: max(ours.returned, theirs.returned),
  }
}

// Each tab has letters of its own, so two saves that differ only in those are up to date.
fn has_more_than(ours: Save, theirs: Save) -> Bool {
  Save { ..ours, missed: theirs.missed, out: theirs.out } != theirs
}
