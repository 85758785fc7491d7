// What the browser keeps of a village. The land and the houses come from its seed.
import json { Json }
import ./lanes { Board, BySpot, Spot, office }
import ./pictures { Address }
import ./world { World }

// What the player has made. Each lane comes after the one that leads to it.
pub data Plan { seed: Int, lanes: List<(Spot, Spot)>, boards: List<Board> }
Plan is Json

// `received` counts each house's letters, `missed` has the houses that are owed one, and `out` has
// the letters that were still searching.
pub data Save {
  plan: Plan,
  received: BySpot<u32>,
  returned: u32,
  missed: List<Spot>,
  out: List<Address>,
  has_apprentice: Bool,
}

Save is Json

pub fn plan_of(world: World) -> Plan {
  lanes = world.post.lanes
  Plan {
    seed: world.seed,
    lanes: lanes.spots_down(office).filter_map(spot => (try lanes.before(spot), spot)),
    boards: lanes.boards,
  }
}

pub fn of(world: World, has_apprentice: Bool) -> Save {
  // A letter that's in a garden has been counted as delivered.
  var received = copy world.logbook.received
  for walker in world.walkers {
    if walker.leg is :up_garden(gate) { received[gate] += 1 }
  }

  Save {
    plan: plan_of(world),
    received: received.map(capped),
    returned: capped(world.post.returned),
    missed: world.logbook.missed,
    out: world.post.trips.map((_, trip) => trip.letter.address),
    has_apprentice,
  }
}

// Only a save that was written by hand could bring a count this far.
fn capped(count: Int) -> u32 { u32.of(count) else u32.max_value() }
