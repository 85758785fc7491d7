// The lanes, which branch out from the post office and never meet again, and the signs on them.
// Nothing here knows where a spot is on the map.
import ./pictures { Address, Kind, Pairing, Picture }
import ./signs { Clue, Sign }

pub const spot_count = 1040

// A place where lanes can meet. A branch is named by the first spot on it.
pub type Spot = Int where 0 <= it < spot_count

pub const office: Spot = 547

// One item for each spot.
pub type BySpot<T> = List<T> where it.size == spot_count

// What's written on a board: the pairs that are down its branch, or one envelope, crossed out.
pub type Face = pairs(Pairing) | notice(Address)

// A board is nailed to the sign for a branch.
pub data Board { branch: Spot, face: Face }

// A spot's route lists the spots from the office to it, and is empty if no lane goes there. So a
// house is down a branch exactly when its route has that branch.
pub type Lanes {
  pub readonly houses: BySpot<Address?>,
  pub readonly routes: BySpot<List<Spot>>,
  pub readonly onward: BySpot<List<Spot>>,
  pub readonly signs: BySpot<Sign>,
  pub readonly boards: List<Board> = [],
}
  claim is_tree(@routes, @onward)
  claim every spot: Spot { @onward[spot].all_distinct(next => next) }
  claim are_true(@signs, @houses, @routes)

spec fn is_tree(routes: BySpot<List<Spot>>, onward: BySpot<List<Spot>>) -> Bool {
  routes[office] == [office]
    and every spot: Spot {
      routes[spot].is_empty() or (routes[spot][0] == office and routes[spot].last() == spot)
    }
    and every spot: Spot {
      every k in 0..routes[spot].size { routes[routes[spot][k]] == routes[spot][..k + 1] }
    }
    and every spot: Spot {
      every next: Spot {
        onward[spot].has(next)
          == (routes[next].size > 1 and routes[next][routes[next].size - 2] == spot)
      }
    }
}

// Each sign has the clues of all the houses down its branch, and no others.
spec fn are_true(
  signs: BySpot<Sign>,
  houses: BySpot<Address?>,
  routes: BySpot<List<Spot>>,
) -> Bool {
  every branch: Spot {
    every clue: Clue {
      signs[branch].has(clue)
        == any home: Spot { routes[home].has(branch) and house_gives(houses[home], clue) }
    }
  }
}

spec fn house_gives(house: Address?, clue: Clue) -> Bool {
  house is some(address) and signs.gives(address, clue)
}

pub fn Lanes.new(houses: BySpot<Address?>) -> Lanes {
  claim result.houses == houses and result.boards.is_empty()
  claim every spot: Spot { result.reaches(spot) == (spot == office) }

  var routes: BySpot<List<Spot>> = List.filled(spot_count, [])
  routes[office] = [office]
  Lanes { houses, routes, onward: List.filled(spot_count, []), signs: paint_signs(houses, routes) }
}

fn paint_signs(houses: BySpot<Address?>, routes: BySpot<List<Spot>>) -> BySpot<Sign> {
  claim are_true(result, houses, routes)

  var painted: BySpot<Sign> = List.filled(spot_count, Sign())
  for home in 0..spot_count {
    invariant every branch: Spot {
      every clue: Clue {
        painted[branch].has(clue)
          == any done in 0..home { routes[done].has(branch) and house_gives(houses[done], clue) }
      }
    }

    add_house(edit painted, houses[home], routes[home])
  }

  painted
}

// Puts a house on every sign along its route.
fn add_house(edit painted: BySpot<Sign>, house: Address?, route: [Spot]) {
  claim every branch: Spot {
    every clue: Clue {
      painted[branch].has(clue)
        == ((old painted)[branch].has(clue) or (route.has(branch) and house_gives(house, clue)))
    }
  }

  address = house else return
  for branch in route { painted[branch].add(address) }
}

pub fn Lanes.reaches(self, spot: Spot) -> Bool { not @routes[spot].is_empty() }

pub proof fn no_route_is_longer_than_the_map(lanes: Lanes, spot: Spot) {
  claim lanes.routes[spot].size <= spot_count

  route = lanes.routes[spot]

  // Each spot on a route is at a different distance from the office, so none comes twice.
  prove every k in 0..route.size { lanes.routes[route[k]].size == k + 1 }
  pigeonhole_in_range(route, each => each, 0, spot_count)
}

// Whether a lane leads to a house with this address.
pub spec fn Lanes.leads_to(self, address: Address) -> Bool {
  any home: Spot { @houses[home] == address and @reaches(home) }
}

// The gate of the house with this address, whether or not it has a lane.
pub fn Lanes.home_of(self, address: Address) -> Spot? {
  claim if result is some(home) { @houses[home] == address } else { not @houses.has(address) }

  Spot(try @houses.find(address))
}

// The spot before this one, on the way from the office.
pub fn Lanes.before(self, spot: Spot) -> Spot? {
  claim if result is some(previous) {
    @reaches(previous) and @routes[spot] == @routes[previous] + [spot]
  } else {
    spot == office or @routes[spot].is_empty()
  }

  route = @routes[spot]
  if route.size > 1 { route[route.size - 2] } else { none }
}

// A branch and all the spots beyond it, each after the one that leads to it.
pub fn Lanes.spots_down(self, branch: Spot) -> List<Spot> {
  [branch] + @onward[branch].flat_map(next => @spots_down(next))
}

// The two ends of every lane, each after the one that leads to it.
pub fn Lanes.pieces(self) -> List<(Spot, Spot)> {
  @spots_down(office).filter_map(spot => (try @before(spot), spot))
}

pub fn Lanes.houses_down(self, branch: Spot) -> Int {
  @spots_down(branch).count(spot => @houses[spot] is not none)
}

pub fn Lanes.houses_reached(self) -> Int { @houses_down(office) }

// Whether the lanes and boards are the same, whatever order they were made in.
pub fn Lanes.is_same_plan_as(self, other: Lanes) -> Bool {
  @routes == other.routes and Set.of(@boards) == Set.of(other.boards)
}

pub fn Lanes.is_fork(self, spot: Spot) -> Bool { @onward[spot].size > 1 }

// Signs only stand at forks. Anywhere else, a letter just keeps walking.
pub fn Lanes.has_sign(self, branch: Spot) -> Bool {
  // A branch has a sign exactly when another lane starts where it does.
  claim result
    == (@before(branch) is some(fork)
      and any other: Spot { other != branch and @before(other) == fork })

  @before(branch) is some(spot) and @is_fork(spot)
}

// The pictures to paint on a sign, which are just those of the houses down its branch.
pub fn Lanes.pictures_down(self, branch: Spot) -> List<Picture> {
  claim every picture: Picture {
    result.has(picture) == any home: Spot {
      @routes[home].has(branch)
        and @houses[home] is some(house)
        and house.picture(picture.kind) == picture
    }
  }

  Picture.all.filter(picture => @signs[branch].has(:single(picture)))
}

pub fn Lanes.faces_at(self, branch: Spot) -> List<Face> {
  @boards.filter(board => board.branch == branch).map(board => board.face)
}

pub fn Lanes.pairings_at(self, branch: Spot) -> List<Pairing> {
  @faces_at(branch).filter_map(face => if face is :pairs(pairing) { pairing } else { none })
}

// The envelopes that are crossed out on a sign, in the order that they were pinned.
pub fn Lanes.notices_at(self, branch: Spot) -> List<Address> {
  @faces_at(branch).filter_map(face => if face is :notice(address) { address } else { none })
}

// Whether a letter with this address may go down the branch.
pub fn Lanes.allows(self, branch: Spot, address: Address) -> Bool {
  // A sign never rules out a branch that contains the right house.
  claim every home: Spot {
    if @houses[home] == address and @routes[home].has(branch) { result }
  }

  // It lets a letter by exactly when each picture is down there, each boarded pair shares a house,
  // and any notice for that letter has been overtaken by a lane to its house.
  claim result
    == (not @has_sign(branch)
      or (every kind: Kind { @has_house_like(branch, address, kind, kind) }
        and every board in @boards {
          board.branch != branch or match board.face {
            :pairs(pairing) => @has_house_like(branch, address, pairing.first, pairing.second)
            :notice(crossed_out) => crossed_out != address or @has_house_down(branch, address)
          }
        }))

  prove every board in @boards {
    if board.branch == branch { @faces_at(branch).has(board.face) }
  }

  prove every pairing: Pairing {
    @signs[branch].has_pair_of(address, pairing)
      == @has_house_like(branch, address, pairing.first, pairing.second)
  }

  not @has_sign(branch) or @lets_by(branch, address, @faces_at(branch))
}

// Whether the branch's sign would let a letter by, if it had just these boards.
pub fn Lanes.lets_by(self, branch: Spot, address: Address, faces: [Face]) -> Bool {
  @signs[branch].has_pictures_of(address)
    and faces.all(face => not @is_stopped_by(Board { branch, face }, address))
}

// Whether a board turns this letter away, or would if it were up.
pub fn Lanes.is_stopped_by(self, board: Board, address: Address) -> Bool {
  match board.face {
    :pairs(pairing) => not @signs[board.branch].has_pair_of(address, pairing)

    // The house may have been joined to this branch since the notice was pinned.
    :notice(crossed_out) => crossed_out == address and not @is_way_to(board.branch, address)
  }
}

// Whether one house down the branch has the address's pictures of both these kinds.
spec fn Lanes.has_house_like(
  self,
  branch: Spot,
  address: Address,
  first: Kind,
  second: Kind,
) -> Bool {
  any home: Spot {
    @routes[home].has(branch)
      and @houses[home] is some(house)
      and house.picture(first) == address.picture(first)
      and house.picture(second) == address.picture(second)
  }
}

// Whether a branch has a sign that lets this letter by, though its house isn't down there.
pub fn Lanes.misleads(self, branch: Spot, address: Address) -> Bool {
  claim result
    == (@has_sign(branch) and @allows(branch, address) and not @has_house_down(branch, address))

  @has_sign(branch) and @allows(branch, address) and not @is_way_to(branch, address)
}

// Whether the house with this address is down the branch.
pub fn Lanes.is_way_to(self, branch: Spot, address: Address) -> Bool {
  claim result == @has_house_down(branch, address)

  for home in 0..spot_count {
    if @houses[home] == address and @routes[home].has(branch) { return true }
  }

  false
}

pub spec fn Lanes.has_house_down(self, branch: Spot, address: Address) -> Bool {
  any home: Spot { @houses[home] == address and @routes[home].has(branch) }
}

// Lays a lane from a spot that has one to a spot that doesn't, or else returns false.
pub fn Lanes.lay(edit self, from: Spot, to: Spot) -> Bool {
  claim result == (old @reaches(from) and not old @reaches(to))
  claim if result { @routes[to] == old @routes[from] + [to] } else { identical(self, old self) }
  claim every other: Spot { other == to or @routes[other] == (old @routes)[other] }
  claim @houses == old @houses and @boards == old @boards

  if not @reaches(from) or @reaches(to) { return false }
  @routes[to] = @routes[from] + [to]
  @onward[from].push(to)
  add_house(edit @signs, @houses[to], @routes[to])
  true
}

// Rubs out a branch and all that's beyond it. Boards come down with the signs that they were on.
pub fn Lanes.rub_out(edit self, branch: Spot) {
  require branch != office
  claim every spot: Spot {
    @routes[spot] == if (old @routes)[spot].has(branch) { [] } else { (old @routes)[spot] }
  }

  claim @houses == old @houses and @boards.size <= old @boards.size
  claim every board: Board {
    @boards.has(board) == ((old @boards).has(board) and @has_sign(board.branch))
  }

  @cut_down_to(@routes.map(route => if route.has(branch) { List<Spot>() } else { route }))
}

// Rubs out every lane but those that have the same way from the office in the other lanes.
pub fn Lanes.keep_shared_with(edit self, other: Lanes) {
  claim every spot: Spot {
    @routes[spot] == if (old @routes)[spot] == other.routes[spot] { other.routes[spot] } else { [] }
  }

  claim @houses == old @houses and @boards.size <= old @boards.size

  @cut_down_to(List.filled_by(spot_count, spot => {
    if @routes[spot] == other.routes[spot] { @routes[spot] } else { List<Spot>() }
  }))
}

// Of the spots on the way to `end`, this is the last whose own way is the same in the other lanes.
pub spec fn is_last_shared(spot: Spot, end: Spot, lanes: Lanes, other: Lanes) -> Bool {
  lanes.routes[end].has(spot)
    and lanes.routes[spot] == other.routes[spot]
    and every on_way in lanes.routes[end] {
      if lanes.routes[on_way] == other.routes[on_way] { lanes.routes[spot].has(on_way) }
    }
}

pub fn Lanes.last_shared_with(self, other: Lanes, end: Spot) -> Spot {
  require @reaches(end)
  claim is_last_shared(result, end, self, other)

  @routes[end].last_where(spot => @routes[spot] == other.routes[spot])
    else panic("every way starts at the office")
}

// Each of these routes is either gone or as it was, and so is all of the way to one that's kept.
fn Lanes.cut_down_to(edit self, take routes: BySpot<List<Spot>>) {
  proved require not routes[office].is_empty()
  proved require every spot: Spot {
    routes[spot].is_empty()
      or (routes[spot] == @routes[spot]
        and every on_way in routes[spot] { not routes[on_way].is_empty() })
  }

  @onward = @onward.map(spots => spots.filter(next => not routes[next].is_empty()))
  @signs = paint_signs(@houses, routes)
  @routes = routes
  @boards = @boards.filter(board => @has_sign(board.branch))
}

// Returns false if there's no sign to nail the board to, or if it's there already.
pub fn Lanes.nail_up(edit self, board: Board) -> Bool {
  claim result == (old @has_sign(board.branch) and not old @boards.has(board))
  claim identical(self, Lanes { ..old self, boards: @boards })
  claim @boards == if result { old @boards + [board] } else { old @boards }

  if not @has_sign(board.branch) or @boards.has(board) { return false }
  @boards.push(board)
  true
}

pub fn Lanes.take_down(edit self, board: Board) {
  claim identical(self, Lanes { ..old self, boards: old @boards.filter(other => other != board) })

  @boards.retain(other => other != board)
}

pub fn Lanes.keep_first_boards(edit self, count: Size) { @boards.truncate(count) }

pub fn Lanes.without(self, board: Board) -> Lanes {
  Lanes { ..self, boards: @boards.filter(other => other != board) }
}
