// When this tab saves its village, and when it takes up what other tabs have saved. What it then
// ends up with is in sharing.stet.
import ./game
import ./saves { Save }
import ./shelf

// The save that this tab last wrote or took up.
var last_seen = shelf.opening_save

// Once any tab has saved the village, every tab saves what it adds.
live is_kept = game.is_worth_keeping or @last_seen is not none

// These change when one of this tab's own letters sets out or comes in, and not for another tab's.
live own_letters = (game.world.walkers.last()?.id, game.world.post.trips.size)

task follow_on_alert {
  run while shelf.alerts > 0
  restart on shelf.alerts

  follow_other_tabs()
}

task keep_saved {
  run while @is_kept
  restart on game.world.seed, game.world.edition, @own_letters, game.has_apprentice

  follow_other_tabs()
  ours = current_save()
  if ours != @last_seen { write(ours) }
}

fn follow_other_tabs() {
  theirs = shelf.read() else return
  if theirs == @last_seen { return }
  outcome = game.take_up(current_save(), theirs, @is_kept)
  @last_seen = theirs

  // If two tabs saved at once, the save that landed last may lack something of this tab's.
  if outcome.is_ahead { write(outcome.save) }
}

fn current_save() -> Save {
  game.world.to_save(game.has_apprentice).following(@last_seen)
}

fn write(take save: Save) {
  shelf.write(copy save)
  @last_seen = save
}
