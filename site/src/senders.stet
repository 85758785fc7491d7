// Who people write to.
import random { Rng }
import ./grid
import ./lanes { Lanes, Spot }
import ./pictures { Address }

// Most letters are for a house on the lanes. Some are for one that's just beyond them, and a few
// are for a house that doesn't exist.
pub fn choose_address(lanes: Lanes, edit rng: Rng) -> Address {
  roll = rng.below(100)
  addresses = if roll < 4 {
    pictures.all_addresses().filter(address => not lanes.houses.has(address))
  } else if roll < 14 {
    addresses_where(lanes, gate => not lanes.reaches(gate) and is_near_a_lane(lanes, gate))
  } else {
    addresses_where(lanes, gate => lanes.reaches(gate))
  }

  rng.choice(addresses)
    else rng.choice(addresses_where(lanes, _ => true))
    else panic("a village has houses")
}

fn addresses_where(lanes: Lanes, is_wanted: fn(Spot) -> Bool) -> List<Address> {
  grid.all_spots().filter_map(gate => if lanes.houses[gate] is some(address) and is_wanted(gate) {
    some(address)
  } else {
    none
  })
}

fn is_near_a_lane(lanes: Lanes, gate: Spot) -> Bool {
  grid.neighbors(gate).any(next => grid.neighbors(next).any(spot => lanes.reaches(spot)))
}
