// From a world to its save, and back.
part of world

pub fn World.plan(self) -> Plan { Plan(@seed, @post.lanes) }

pub fn World.best_plan(self) -> Plan? { Plan(@seed, try @score.best?.lanes) }

pub fn World.to_save(self, has_apprentice: Bool) -> Save {
  Save {
    plan: @plan(),
    received: @deliveries().map(saves.capped),
    returned: saves.capped(@post.returned),
    missed: @logbook.missed,
    out: @post.trips.map((_, trip) => trip.letter.address),
    has_apprentice,
    best: @best_plan(),
  }
}

// A save may have been written by hand, so whatever couldn't have been done in the village is left
// out. The letters that were out start again from the office. To replace a world that has been
// drawn, pass a later `edition` than its own.
pub fn World.resume(save: Save, edition: Int = 0) -> World {
  claim result.score.is_up_to_date(result.post.lanes)

  var rng = random.new(save.plan.seed)
  village = Village(edit rng)
  received = save.received.map(count => Int(count))
  var world = World {
    seed: save.plan.seed,
    post: Post.resume(save.plan.laid_out(village.houses()), received.sum(), save.returned),
    logbook: Logbook.resume(received),
    village,
    edition,
    rng,
  }

  for gate in save.missed {
    if world.post.lanes.houses[gate] is some(address) { world.note_return(address) }
  }

  for address in save.out { _ = world.send(address) }
  world.remember(save.best)
  world.take_stock()

  // A save from before there were stars has no best plan, so its stars are still to celebrate.
  if save.best is not none { world.count_stars_as_celebrated() }
  world
}

// Takes a saved plan as the best, if it's for this village and is better than any so far.
pub fn World.remember(edit self, best: Plan?) {
  if best is some(plan) and plan.seed == @seed and best != @best_plan() {
    @score.remember(plan.laid_out(@post.lanes.houses))
  }
}

// Counts the letters that another tab has saved as delivered or returned, beyond those that this
// one knows of. Its own letters carry on.
pub fn World.count_in(edit self, save: Save) {
  claim identical(@post.lanes, old @post.lanes) and identical(@post.trips, old @post.trips)
  claim @post.delivered >= old @post.delivered

  known = @deliveries()
  unheard_of = List.filled_by(spot_count, gate => max(Int(save.received[gate]) - known[gate], 0))
  for gate, letters in unheard_of { @logbook.count_in(gate, letters) }
  @post.count_in(unheard_of.sum(), max(Int(save.returned) - @post.returned, 0))
  waiting = @houses_without_lanes()
  for gate in save.missed {
    if waiting.has(gate) { @logbook.note_missed(gate) }
  }
}
