// A slow, plain model of the signs and the survey, which only looks at the houses and at where each
// lane goes on to.
import ./lanes { Lanes, Spot, office }
import ./pictures { Address, Kind, Picture }

fn has_sign(lanes: Lanes, branch: Spot) -> Bool {
  lanes.onward.any(spots => spots.size > 1 and spots.has(branch))
}

// What a sign should say, worked out from the houses themselves.
pub fn allows(lanes: Lanes, branch: Spot, address: Address) -> Bool {
  if not has_sign(lanes, branch) { return true }
  houses = houses_down(lanes, branch)
  Kind.all.all(kind => houses.any(house => house.picture(kind) == address.picture(kind)))
    and lanes.boards.filter(board => board.branch == branch).all(board => match board.face {
      :pairs(pairing) => houses.any(
        house => [pairing.first, pairing.second].all(
          kind => house.picture(kind) == address.picture(kind)
        )
      )
      :notice(crossed_out) => crossed_out != address or houses.has(address)
    })
}

pub fn houses_down(lanes: Lanes, branch: Spot) -> List<Address> {
  var found = List<Address>()
  if lanes.houses[branch] is some(house) { found.push(house) }
  for next in lanes.onward[branch] { found.append(houses_down(lanes, next)) }
  found
}

pub fn misleads(lanes: Lanes, branch: Spot, address: Address) -> Bool {
  has_sign(lanes, branch)
    and allows(lanes, branch, address)
    and not houses_down(lanes, branch).has(address)
}

pub fn pictures_down(lanes: Lanes, branch: Spot) -> List<Picture> {
  found = houses_down(lanes, branch).flat_map(house => [house.door, house.animal, house.tree])
  Picture.all.filter(picture => found.has(picture))
}

// The steps that a letter takes down a wrong branch and back, if it searches all that it may.
pub fn steps_searching(lanes: Lanes, branch: Spot, address: Address) -> Int {
  if not allows(lanes, branch, address) { return 0 }
  2 + lanes.onward[branch].sum(next => steps_searching(lanes, next, address))
}

// The spots from the office to a house.
pub fn way_to(lanes: Lanes, address: Address) -> List<Spot> {
  var way: List<Spot> = [office], at = office
  while lanes.houses[at] != address {
    at = lanes.onward[at].first_where(next => houses_down(lanes, next).has(address))
      else panic("the house has no lane")
    way.push(at)
  }

  way
}

// At each fork on the way, the letter searches every wrong branch before the right one.
pub fn worst_walk(lanes: Lanes, address: Address) -> Int {
  way = way_to(lanes, address)
  var steps = 0
  for k in 1..way.size {
    for branch in lanes.onward[way[k - 1]] {
      steps += if branch == way[k] { 1 } else { steps_searching(lanes, branch, address) }
    }
  }

  steps
}

pub fn sum_of_worst_walks(lanes: Lanes) -> Int {
  houses_down(lanes, office).sum(address => worst_walk(lanes, address))
}

// The houses whose way passes a branch's fork and takes another, though its sign lets them by.
pub fn fooled_by(lanes: Lanes, branch: Spot) -> List<Address> {
  siblings = lanes.onward.first_where(spots => spots.has(branch)) else return []
  siblings
    .filter(other => other != branch)
    .flat_map(other => houses_down(lanes, other))
    .filter(address => allows(lanes, branch, address))
}
