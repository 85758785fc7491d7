// How far each house's letter would walk if it had no luck at all. This only reads the lanes, and
// sends no letters.
import ./lanes { Board, BySpot, Lanes, Spot, office, spot_count }
import ./pictures { Address, Pairing }
import ./signs { pair_in }

// The boards under each branch's sign. A survey reads every sign many times, so it sorts them once.
type Boards = BySpot<List<Pairing>>

fn by_branch(boards: [Board]) -> Boards {
  var sorted: Boards = List.filled(spot_count, [])
  for board in boards { sorted[board.branch].push(board.pairing) }
  sorted
}

// The office, and each spot that the signs let a letter reach without passing its house.
fn spots_searched(lanes: Lanes, boards: Boards, home: Spot, address: Address) -> List<Spot> {
  var found: List<Spot> = [office], done = 0
  while done < found.size {
    spot = found[done]
    done += 1
    if spot == home { continue }
    for next in lanes.onward[spot] {
      if not lanes.is_fork(spot) or lanes.signs[next].allows(address, boards[next]) {
        found.push(next)
      }
    }
  }

  found
}

// ## Houses

pub data Walk { steps: Int, in_vain: Int }

// Returns none unless there's a house at this spot, and it has a lane.
pub fn worst_walk(lanes: Lanes, home: Spot) -> Walk? {
  walk_to(lanes, by_branch(lanes.boards), home)
}

// The letter goes down each lane that it searches, and back up all but those on the straight way.
fn walk_to(lanes: Lanes, boards: Boards, home: Spot) -> Walk? {
  address = try lanes.houses[home]
  if not lanes.reaches(home) { return none }
  straight = lanes.routes[home].size - 1
  in_vain = 2 * (spots_searched(lanes, boards, home, address).size - 1 - straight)
  Walk { steps: straight + in_vain, in_vain }
}

// ## The village

// How many houses are on lanes, the sum of their worst walks, and how many have no lane.
pub data Survey { houses: Int = 0, steps: Int = 0, left_out: Int = 0 }

pub fn of(lanes: Lanes) -> Survey {
  boards = by_branch(lanes.boards)
  var houses = 0, steps = 0
  for home in 0..spot_count {
    walk = walk_to(lanes, boards, home) else continue
    houses += 1
    steps += walk.steps
  }

  Survey { houses, steps, left_out: lanes.houses.count(house => house is not none) - houses }
}

// The average worst walk, rounded up to one decimal.
pub fn Survey.average(self) -> Text {
  if @houses == 0 { return "–" }
  tenths = (@steps * 10).ceil_div(@houses)
  "{tenths / 10}.{tenths % 10}"
}

// ## Signs and boards

// A house that a sign fools, and the steps that the sign's branch costs it.
pub data Detour { address: Address, steps: Int }

// The way to a fooled house passes the sign's fork and takes another branch, but the sign lets its
// letter by.
pub fn fooled_by(lanes: Lanes, branch: Spot) -> List<Detour> {
  fork = lanes.before(branch) else return []
  boards = by_branch(lanes.boards)
  var detours = List<Detour>()
  for home in 0..spot_count {
    address = lanes.houses[home] else continue
    way = lanes.routes[home]
    if home == fork or not way.has(fork) or way.has(branch) { continue }
    if not lanes.allows(branch, address) { continue }
    detours.push(Detour { address, steps: steps_lost_in(lanes, boards, branch, home, address) })
  }

  detours
}

// Two steps for each of a wrong branch's lanes that the letter may search.
fn steps_lost_in(lanes: Lanes, boards: Boards, branch: Spot, home: Spot, address: Address) -> Int {
  depth = lanes.routes[branch].size - 1
  2 * spots_searched(lanes, boards, home, address)
    .count(spot => lanes.routes[spot].get(depth) == branch)
}

// How much lower the sum of all worst walks is with this board than without it. That's not only for
// the houses that its sign fools, since an earlier sign may have sent other letters this way.
pub fn worth_of(lanes: Lanes, board: Board) -> Int {
  var bare = copy lanes
  bare.take_down(board)
  boards = by_branch(bare.boards)
  sign = bare.signs[board.branch]
  var saved = 0
  for home in 0..spot_count {
    address = bare.houses[home] else continue
    if not bare.reaches(home) or sign.has(pair_in(address, board.pairing)) { continue }

    // This spares a search for the many letters that the sign turns away already.
    if not sign.allows(address, boards[board.branch]) { continue }
    saved += steps_lost_in(bare, boards, board.branch, home, address)
  }

  saved
}
