// A model for the tests: someone who only watches the envelopes walk, and keeps their own record.
import ./ink { Blame, Mistake }
import ./lanes { Lanes, Spot, office }
import ./pictures { Address }
import ./plainly
import ./walkers { Leg }
import ./world { World }

// `legs` has the steps that each letter has been seen to take, and `inked` has a lane for each time
// that one backed along it. Nothing fades here, so the ink is only right for the first minute.
// `owed` has the addresses whose latest letter came back.
pub data Watcher {
  legs: Map<Int, List<Leg>> = Map(),
  inked: List<Spot> = [],
  mistakes: List<Mistake> = [],
  owed: Set<Address> = Set(),
}

// Runs the world for a quarter of a second, which is too short for a letter to start two legs.
pub fn Watcher.watch(edit self, edit world: World) {
  earlier = copy world.walkers
  world.step(0.25)
  for before in earlier {
    walker = world.walker(before.id) else continue
    if walker.leg == before.leg { continue }
    if walker.leg == :back(office) { @owed.add(walker.address) }
    if walker.leg is :up_garden(_) { _ = @owed.swap_remove(walker.address) }
    if walker.is_on_last_leg() { continue }
    @legs.get_or_insert(walker.id, []).push(walker.leg)

    :back(branch) = walker.leg else continue
    @inked.push(branch)
    if not plainly.misleads(world.post.lanes, branch, walker.address) { continue }
    searched = world.post.lanes.spots_down(branch).count(spot => @legs[walker.id].has(:down(spot)))
    @mistakes.push(Mistake { branch, address: walker.address, steps: 2 * searched, time: 0 })
  }
}

pub fn Watcher.notice_changes(edit self, lanes: Lanes) {
  @inked.retain(spot => lanes.reaches(spot))
  @mistakes.retain(mistake => plainly.misleads(lanes, mistake.branch, mistake.address))
}

pub fn Watcher.blame(self) -> Map<Spot, Blame> {
  Map.of(@mistakes, mistake => {
    alike = @mistakes.filter(other => other.branch == mistake.branch)
    (mistake.branch, Blame { letters: alike.size, steps: alike.sum(other => other.steps) })
  })
}

pub fn Watcher.steps_of(self, id: Int) -> Int { @legs.get(id)?.size else 0 }
