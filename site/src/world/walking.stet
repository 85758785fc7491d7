// Sending letters, and walking them along the lanes.
part of world

// A letter's whim chooses among up to three ways on. Two and three both go into six, so no way is
// favored.
const whims = 6

// Returns the new letter's id.
pub fn World.send(edit self, address: Address) -> Int {
  claim moves_no_letter(@post, old @post) and identical(@post.lanes, old @post.lanes)

  id = @post.send(address, whim: @rng.below(whims))
  @walkers.push(Walker { id, address })
  id
}

pub fn World.walker(self, id: Int) -> Walker? { @walkers.first_where(walker => walker.id == id) }

// Each house's letters. One that's in the garden has been counted as delivered.
pub fn World.deliveries(self) -> BySpot<Int> {
  var received = copy @logbook.received
  for walker in @walkers {
    if walker.leg is :up_garden(gate) { received[gate] += 1 }
  }

  received
}

// Until a delivered letter has gone indoors, this goes by any that are in the gardens.
pub fn World.percent_in_vain(self) -> Int? {
  @logbook.percent_in_vain()
    else walkers.percent_in_vain(@walkers.filter(walker => walker.leg is :up_garden(_)))
}

pub fn World.step(edit self, seconds: F32) {
  // Nothing happens while the post is paused.
  claim if seconds == 0 { identical(self, old self) }

  // Only an edit changes the lanes or the boards.
  claim identical(@post.lanes, old @post.lanes)

  if seconds == 0 { return }
  @time += seconds
  @ink.fade(F32(@time))
  @open_the_mailbag(seconds)
  for walker in replace(edit @walkers, []) {
    if @move_on(walker, seconds) is some(moved) { @walkers.push(moved) }
  }
}

// The office only has so many letters out at once, so the less they wander, the more get through.
fn World.open_the_mailbag(edit self, seconds: F32) {
  @until_next_letter -= seconds
  if @until_next_letter > 0 { return }
  joined = @post.lanes.houses_reached()
  @until_next_letter = 0.3 + 22 / F32(joined + 10)
  if @walkers.size < 12 + joined / 5 { _ = @send(senders.choose_address(@post.lanes, edit @rng)) }
}

// Returns none once the walker has gone indoors.
fn World.move_on(edit self, take walker: Walker, seconds: F32) -> Walker? {
  var left = seconds
  while walker.walk(left) is some(spare) {
    if walker.is_on_last_leg() {
      @finish(walker)
      return none
    }

    here = @post.trips[walker.id].letter.at
    walker.begin(@post.step(walker.id), here, @post.lanes)
    if walker.leg is :back(lane) and lane != office { @spill_ink(walker, lane, F32(@time) - spare) }
    if walker.leg == :back(office) { @note_return(walker.address) }
    left = spare
  }

  walker
}

fn World.spill_ink(edit self, walker: Walker, lane: Spot, time: F32) {
  @ink.add_trail(Trail {
    lane: u16(lane),
    seed: shading.random(walker.id) * 200,
    time: time + walker.pause,
    seconds: walker.leg_seconds(),
    is_from_dead_end: walker.is_puzzled,
  })

  if not @post.lanes.misleads(lane, walker.address) { return }
  steps = @post.trips[walker.id].letter.steps_wasted_in(lane, @post.lanes)
  @ink.add_mistake(Mistake { branch: lane, address: walker.address, steps, time })
}

fn World.finish(edit self, walker: Walker) {
  gate = if walker.leg is :up_garden(spot) { some(spot) } else { none }
  @logbook.record(Ending { walker, gate, time: F32(@time) })
}

// The sender tries again, now if the house has a lane, and otherwise when it gets one. This is done
// as soon as a letter gives up, since the lane may come while it's walking indoors.
fn World.note_return(edit self, address: Address) {
  home = @post.lanes.home_of(address) else return
  if @post.lanes.reaches(home) { _ = @send(address) } else { @logbook.note_missed(home) }
}
