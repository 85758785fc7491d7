// A slow, plain model of the signs, which only looks at the houses and at where each lane goes on
// to.
import ./lanes { Lanes, Spot }
import ./pictures { Address, Kind, Picture }

fn has_sign(lanes: Lanes, branch: Spot) -> Bool {
  lanes.onward.any(spots => spots.size > 1 and spots.has(branch))
}

// What a sign should say, worked out from the houses themselves.
pub fn allows(lanes: Lanes, branch: Spot, address: Address) -> Bool {
  if not has_sign(lanes, branch) { return true }
  houses = houses_down(lanes, branch)
  Kind.all.all(kind => houses.any(house => house.picture(kind) == address.picture(kind)))
    and lanes.boards
      .filter(board => board.branch == branch)
      .all(
        board => houses.any(
          house => [board.pairing.first, board.pairing.second].all(
            kind => house.picture(kind) == address.picture(kind)
          )
        )
      )
}

pub fn houses_down(lanes: Lanes, branch: Spot) -> List<Address> {
  var found = List<Address>()
  if lanes.houses[branch] is some(house) { found.push(house) }
  for next in lanes.onward[branch] { found.append(houses_down(lanes, next)) }
  found
}

pub fn misleads(lanes: Lanes, branch: Spot, address: Address) -> Bool {
  has_sign(lanes, branch)
    and allows(lanes, branch, address)
    and not houses_down(lanes, branch).has(address)
}

pub fn pictures_down(lanes: Lanes, branch: Spot) -> List<Picture> {
  found = houses_down(lanes, branch).flat_map(house => [house.door, house.animal, house.tree])
  Picture.all.filter(picture => found.has(picture))
}
