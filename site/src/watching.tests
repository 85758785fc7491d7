// A model for the tests: someone who only watches the envelopes walk, and keeps their own record.
import ./walkers { Leg }
import ./world { World }

// `legs` has the steps that each letter has been seen to take.
pub data Watcher { legs: Map<Int, List<Leg>> = Map() }

// Runs the world for a quarter of a second, which is too short for a letter to start two legs.
pub fn Watcher.watch(edit self, edit world: World) {
  earlier = copy world.walkers
  world.step(0.25)
  for before in earlier {
    walker = world.walker(before.id) else continue
    if walker.leg == before.leg or walker.is_on_last_leg() { continue }
    @legs.get_or_insert(walker.id, []).push(walker.leg)
  }
}

pub fn Watcher.steps_of(self, id: Int) -> Int { @legs.get(id)?.size else 0 }
