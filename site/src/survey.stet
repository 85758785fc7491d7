// How far each house's letter would walk if it had no luck at all. This only reads the lanes, and
// sends no letters.
import ./lanes { Board, BySpot, Face, Lanes, Spot, office, spot_count }
import ./pictures { Address }

// ## What a worst walk is

// Each sign on the way to the spot lets the letter by, and it doesn't pass its own house first.
pub spec fn may_search(lanes: Lanes, home: Spot, address: Address, spot: Spot) -> Bool {
  lanes.reaches(spot) and every on_way in lanes.routes[spot] {
    lanes.allows(on_way, address) and (on_way != home or on_way == spot)
  }
}

pub spec fn every_spot() -> List<Spot> {
  claim result.size == spot_count and every k in 0..spot_count { result[k] == k }

  range_list(0, spot_count).map(k => Spot(k))
}

// A step down each lane that the letter may search, and one back up all but those on the straight
// way. It's 0 unless there's a house here that has a lane.
pub spec fn worst_steps(lanes: Lanes, home: Spot) -> Int {
  address = lanes.houses[home] else return 0
  if not lanes.reaches(home) { return 0 }
  searched = every_spot().count(spot => may_search(lanes, home, address, spot))
  2 * (searched - 1) - (lanes.routes[home].size - 1)
}

pub spec fn sum_of_worst_steps(lanes: Lanes) -> Int {
  every_spot().sum(home => worst_steps(lanes, home))
}

// ## Searching

// What's on the boards of each branch's sign. A survey reads every sign many times, so it sorts
// them once.
type Faces = BySpot<List<Face>>

spec fn has_just(sorted: Faces, boards: [Board]) -> Bool {
  every branch: Spot {
    every face: Face {
      sorted[branch].has(face) == boards.has(Board { branch, face })
    }
  }
}

fn by_branch(boards: [Board]) -> Faces {
  claim has_just(result, boards)

  var sorted: Faces = List.filled(spot_count, [])
  for board in boards { sorted[board.branch].push(board.face) }
  sorted
}

// The office, and each spot that the signs let a letter reach without passing its house.
fn spots_searched(lanes: Lanes, faces: Faces, home: Spot, address: Address) -> List<Spot> {
  proved require has_just(faces, lanes.boards)
  claim result.all_distinct(spot => spot)
  claim every spot: Spot { result.has(spot) == may_search(lanes, home, address, spot) }

  var found: List<Spot> = [office], done = 0
  while done < found.size {
    invariant every spot in found { may_search(lanes, home, address, spot) }
    invariant every next: Spot {
      found.has(next)
        == (next == office
          or (lanes.before(next) is some(spot)
            and found[..done].has(spot)
            and spot != home
            and lanes.allows(next, address)))
    }

    spot = found[done]
    done += 1
    if spot == home { continue }
    add_ways_on(edit found, lanes, faces, spot, address)
  }

  prove every spot: Spot {
    if may_search(lanes, home, address, spot) { found.has(spot) }
  } by {
    misses_none(found, lanes, home, address, spot)
  }

  found
}

fn add_ways_on(edit found: List<Spot>, lanes: Lanes, faces: Faces, spot: Spot, address: Address) {
  proved require has_just(faces, lanes.boards)
  claim found == old found + ways_on(lanes, spot, address)

  is_fork = lanes.is_fork(spot)
  for k, next in lanes.onward[spot] {
    invariant found
      == old found + lanes.onward[spot][..k].filter(done => lanes.allows(done, address))

    proof if is_fork { reads_alike(lanes, faces, next, address) }
    if not is_fork or lanes.lets_by(next, address, faces[next]) { found.push(next) }
  }
}

spec fn ways_on(lanes: Lanes, spot: Spot, address: Address) -> List<Spot> {
  claim result.all_distinct(next => next)
  claim every next: Spot {
    result.has(next) == (lanes.before(next) == spot and lanes.allows(next, address))
  }

  lanes.onward[spot].filter(next => lanes.allows(next, address))
}

proof fn reads_alike(lanes: Lanes, faces: Faces, branch: Spot, address: Address) {
  require has_just(faces, lanes.boards), lanes.has_sign(branch)
  claim lanes.allows(branch, address) == lanes.lets_by(branch, address, faces[branch])

  prove every face: Face { lanes.faces_at(branch).has(face) == faces[branch].has(face) }
}

// If the search goes on from every spot that it finds, it finds all that the letter may reach.
proof fn misses_none(found: [Spot], lanes: Lanes, home: Spot, address: Address, end: Spot) {
  require found.has(office)
  require every next: Spot {
    if lanes.before(next) is some(spot)
        and found.has(spot)
        and spot != home
        and lanes.allows(next, address) {
      found.has(next)
    }
  }

  decreases lanes.routes[end].size
  claim if may_search(lanes, home, address, end) { found.has(end) }

  if lanes.before(end) is some(spot) { misses_none(found, lanes, home, address, spot) }
}

proof fn counts_its_spots(spots: [Spot], is_wanted: fn(Spot) -> Bool) {
  require spots.all_distinct(spot => spot), every spot: Spot { spots.has(spot) == is_wanted(spot) }
  claim spots.size == every_spot().count(is_wanted)

  wanted = every_spot().filter(is_wanted)
  prove every spot in spots { every_spot()[spot] == spot and wanted.has(spot) }
  pigeonhole(spots, spot => spot, wanted)
  pigeonhole(wanted, spot => spot, spots)
}

// ## Houses

pub data Walk { steps: Int, in_vain: Int }

// Returns none unless there's a house at this spot, and it has a lane.
pub fn worst_walk(lanes: Lanes, home: Spot) -> Walk? {
  claim is_worst_walk(result, lanes, home)

  walk_to(lanes, by_branch(lanes.boards), home)
}

pub spec fn is_worst_walk(found: Walk?, lanes: Lanes, home: Spot) -> Bool {
  (found is not none) == (lanes.houses[home] is not none and lanes.reaches(home))
    and if found is some(walk) {
      walk.steps == worst_steps(lanes, home)
        and walk.in_vain == walk.steps - (lanes.routes[home].size - 1)
    }
}

fn walk_to(lanes: Lanes, faces: Faces, home: Spot) -> Walk? {
  proved require has_just(faces, lanes.boards)
  claim is_worst_walk(result, lanes, home)

  address = try lanes.houses[home]
  if not lanes.reaches(home) { return none }
  straight = lanes.routes[home].size - 1
  searched = spots_searched(lanes, faces, home, address)
  proof counts_its_spots(searched, spot => may_search(lanes, home, address, spot))
  in_vain = 2 * (searched.size - 1 - straight)
  Walk { steps: straight + in_vain, in_vain }
}

// ## The village

// How many houses are on lanes, the sum of their worst walks, and how many have no lane.
pub data Survey { houses: Int = 0, steps: Int = 0, left_out: Int = 0 }

pub spec fn is_survey_of(found: Survey, lanes: Lanes) -> Bool {
  found.steps == sum_of_worst_steps(lanes)
    and found.houses
      == every_spot().count(home => lanes.houses[home] is not none and lanes.reaches(home))
    and found.left_out
      == every_spot().count(home => lanes.houses[home] is not none and not lanes.reaches(home))
}

pub fn of(lanes: Lanes) -> Survey {
  claim is_survey_of(result, lanes)

  faces = by_branch(lanes.boards)
  var houses = 0, steps = 0, left_out = 0
  for home in 0..spot_count {
    invariant steps == every_spot()[..home].sum(done => worst_steps(lanes, done))
    invariant houses
      == every_spot()[..home].count(done => lanes.houses[done] is not none and lanes.reaches(done))
    invariant left_out == every_spot()[..home]
      .count(done => lanes.houses[done] is not none and not lanes.reaches(done))

    if walk_to(lanes, faces, home) is some(walk) {
      houses += 1
      steps += walk.steps
    } else if lanes.houses[home] is not none {
      left_out += 1
    }
  }

  Survey { houses, steps, left_out }
}

pub spec fn has_lower_average(one: Survey, other: Survey) -> Bool {
  one.steps * other.houses < other.steps * one.houses
}

// This compares the exact averages.
pub fn Survey.is_lower_than(self, other: Survey) -> Bool {
  claim result == has_lower_average(self, other)

  @steps * other.houses < other.steps * @houses
}

// The average worst walk, rounded up to one decimal.
pub fn Survey.average(self) -> Text {
  if @houses == 0 { return "–" }
  tenths = (@steps * 10).ceil_div(@houses)
  "{tenths / 10}.{tenths % 10}"
}

// ## Signs and boards

// A house that a sign fools, and the steps that the sign's branch costs it.
pub data Detour { address: Address, steps: Int }

// The way to a fooled house passes the sign's fork and takes another branch, but the sign lets its
// letter by.
pub fn fooled_by(lanes: Lanes, branch: Spot) -> List<Detour> {
  claim every detour in result {
    any home: Spot { is_detour_of(detour, lanes, branch, home) }
  }

  fork = lanes.before(branch) else return []
  faces = by_branch(lanes.boards)
  var detours = List<Detour>()
  for home in 0..spot_count {
    address = lanes.houses[home] else continue
    way = lanes.routes[home]
    if home == fork or not way.has(fork) or way.has(branch) { continue }
    if not lanes.allows(branch, address) { continue }

    // The house's own branch starts at the fork too, so there's a sign there.
    prove lanes.before(way[lanes.routes[fork].size]) == fork
    detours.push(Detour { address, steps: steps_lost_in(lanes, faces, branch, home, address) })
  }

  detours
}

// The sign lets this house's letter down a wrong branch, which costs it the detour's steps.
pub spec fn is_detour_of(detour: Detour, lanes: Lanes, branch: Spot, home: Spot) -> Bool {
  lanes.houses[home] == detour.address
    and lanes.reaches(home)
    and not lanes.routes[home].has(branch)
    and lanes.has_sign(branch)
    and lanes.allows(branch, detour.address)
    and detour.steps == cost_of(lanes, branch, home, detour.address)
}

// Two steps for each of a wrong branch's lanes that the letter may search.
pub spec fn cost_of(lanes: Lanes, branch: Spot, home: Spot, address: Address) -> Int {
  2 * every_spot()
    .count(spot => may_search(lanes, home, address, spot) and lanes.routes[spot].has(branch))
}

fn steps_lost_in(lanes: Lanes, faces: Faces, branch: Spot, home: Spot, address: Address) -> Int {
  proved require has_just(faces, lanes.boards)
  claim result == cost_of(lanes, branch, home, address)

  // A branch is at the same depth in every route that has it, so there's just one place to look.
  depth = lanes.routes[branch].size - 1
  prove every spot: Spot {
    (lanes.routes[spot].get(depth) == branch) == lanes.routes[spot].has(branch)
  }

  searched = spots_searched(lanes, faces, home, address)
  proof counts_its_spots(
    searched.filter(spot => lanes.routes[spot].get(depth) == branch),
    spot => may_search(lanes, home, address, spot) and lanes.routes[spot].has(branch),
  )

  2 * searched.count(spot => lanes.routes[spot].get(depth) == branch)
}

// A board spares a house the whole of its branch, if it stops that house's letter.
pub spec fn steps_spared(bare: Lanes, board: Board, home: Spot) -> Int {
  address = bare.houses[home] else return 0
  if not bare.reaches(home) or not bare.is_stopped_by(board, address) { return 0 }

  cost_of(bare, board.branch, home, address)
}

// How much lower the sum of all worst walks is with this board than without it. That's not only for
// the houses that its sign fools, since an earlier sign may have sent other letters this way.
pub fn worth_of(lanes: Lanes, board: Board) -> Int {
  claim if lanes.has_sign(board.branch) {
    result == every_spot().sum(home => steps_spared(lanes.without(board), board, home))
  }

  if not lanes.has_sign(board.branch) { return 0 }
  bare = lanes.without(board)
  faces = by_branch(bare.boards)
  var saved = 0
  for home in 0..spot_count { saved += spared_for(bare, faces, board, home) }
  saved
}

fn spared_for(bare: Lanes, faces: Faces, board: Board, home: Spot) -> Int {
  proved require has_just(faces, bare.boards) and bare.has_sign(board.branch)
  claim result == steps_spared(bare, board, home)

  address = bare.houses[home] else return 0
  if not bare.reaches(home) or not bare.is_stopped_by(board, address) { return 0 }

  // There's no need to search for the many letters that the sign turns away already.
  proof reads_alike(bare, faces, board.branch, address)
  if not bare.lets_by(board.branch, address, faces[board.branch]) { return 0 }
  steps_lost_in(bare, faces, board.branch, home, address)
}
