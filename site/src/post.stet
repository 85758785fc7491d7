// The lanes and the letters that are out on them. Other modules can only change either through
// these methods, so the rules here hold however the player's edits fall between the letters' steps.
import ./lanes { Board, Lanes, Spot, is_last_shared, office, spot_count }
import ./letter {
  Letter, Move, can_still_find, has_no_way_on, has_tried_in_order, has_walked_here, steps_left,
}
import ./pictures { Address }

const starting_boards = 7
const deliveries_per_board = 25

// `home` is the letter's house, if a lane has led there ever since the letter was sent or put back.
// The letter itself can't see it.
pub data Trip { letter: Letter, home: Spot? }

pub type Post {
  pub readonly lanes: Lanes,
  pub readonly trips: Map<Int, Trip> = Map(),
  pub readonly sent: Size = 0,
  pub readonly delivered: Size = 0,
  pub readonly returned: Size = 0,
}
  // No letter is ever lost.
  claim @sent == @delivered + @returned + @trips.size
  claim every id, trip in @trips { id < @sent and is_on_course(trip, @lanes) }
  claim every _, trip in @trips { has_walked_here(trip.letter, @lanes) }
  claim @lanes.boards.size <= boards_earned(@delivered)
  // These bind any method that's added later, too.
  claim every method { @lanes.houses == old @lanes.houses }
  claim every method except [step] { keeps_letters(self, old self) }
  claim every method except [step, put_back] { lengthens_no_search(self, old self) }

// Each letter is still out, forgets nothing, and is still sure of its house if that has a lane.
spec fn keeps_letters(after: Post, before: Post) -> Bool {
  every id, was in before.trips {
    after.trips.get(id) is some(now)
      and remembers(now, was)
      and if was.home is some(home) and after.lanes.reaches(home) { now.home == home }
  }
}

spec fn lengthens_no_search(after: Post, before: Post) -> Bool {
  every id, was in before.trips {
    after.trips.get(id) is some(now)
      and steps_left(now.letter, after.lanes) <= steps_left(was.letter, before.lanes)
  }
}

spec fn is_on_course(trip: Trip, lanes: Lanes) -> Bool {
  lanes.reaches(trip.letter.at)
    and if trip.home is some(home) { can_still_find(trip.letter, lanes, home) }
}

fn boards_earned(delivered: Size) -> Size { starting_boards + delivered / deliveries_per_board }

pub fn Post.new(houses: lanes.BySpot<Address?>) -> Post { Post { lanes: Lanes(houses) } }

// A post that has no letters out. Of the boards that are up, it keeps as many as it has earned.
pub fn Post.resume(take lanes: Lanes, delivered: Size, returned: Size) -> Post {
  lanes.keep_first_boards(boards_earned(delivered))
  Post { lanes, sent: delivered + returned, delivered, returned }
}

pub fn Post.spare_boards(self) -> Int {
  // These are README.md's numbers, written out so that the limit doesn't come from the code.
  claim result >= 0 and result + @lanes.boards.size == 7 + @delivered / 25

  boards_earned(@delivered) - @lanes.boards.size
}

pub fn Post.deliveries_to_next_board(self) -> Int {
  deliveries_per_board - @delivered % deliveries_per_board
}

// Counts letters that were sent, and came in, in another tab.
pub fn Post.count_in(edit self, delivered: Size, returned: Size) {
  @sent += delivered + returned
  @delivered += delivered
  @returned += returned
}

// Starts a letter at the office, and returns its id.
pub fn Post.send(edit self, address: Address, whim: Size = 0) -> Int {
  spec has_house = (old @lanes).leads_to(address)
  claim @trips.get(result) is some(trip)
    and trip.letter.address == address
    and trip.letter.at == office
    and trip.letter.tried.is_empty()
    and (trip.home is not none) == has_house
  claim every id, trip in old @trips { @trips.get(id) == trip }
  claim result == old @sent and every id, _ in @trips { id == result or (old @trips).has(id) }
  claim identical(self, Post { ..old self, trips: @trips, sent: @sent }) and @sent == old @sent + 1

  @trips[@sent] = Trip { letter: Letter(address, whim), home: find_home(@lanes, address) }
  @sent += 1
  @sent - 1
}

fn find_home(lanes: Lanes, address: Address) -> Spot? {
  for spot in 0..spot_count {
    if lanes.houses[spot] == address and lanes.reaches(spot) { return spot }
  }

  none
}

// Moves one letter on by a step. One that's delivered or returned leaves `trips`.
pub fn Post.step(edit self, id: Int) -> Move {
  require @trips.has(id)
  spec before = (old @trips)[id]
  claim terminates
  claim never panics
  claim (result == :delivered) == (@lanes.houses[before.letter.at] == before.letter.address)
  claim if result == :returned { before.letter.at == office and before.home is none }
  claim @delivered == old @delivered + (if result == :delivered { 1 } else { 0 })
  claim @returned == old @returned + (if result == :returned { 1 } else { 0 })
  claim @trips.has(id) == (result is :down(_) | :back(_))
  claim if @trips.get(id) is some(after) { remembers(after, before) and after.home == before.home }

  // Each step brings its search nearer to an end.
  claim if @trips.get(id) is some(after) {
    steps_left(after.letter, @lanes) < steps_left(before.letter, @lanes)
  }

  // It makes the move that's returned.
  claim if @trips.get(id) is some(after) {
    if result is :down(next) {
      after.letter.at == next
        and @lanes.before(next) == before.letter.at
        and after.letter.tried == before.letter.tried + [next]
    } else {
      result == :back(after.letter.at)
        and @lanes.before(before.letter.at) == after.letter.at
        and after.letter.tried == before.letter.tried
    }
  }

  claim if result is :down(next) {
    not before.letter.tried.has(next) and @trips[id].letter.tried.has(next)
  }

  // It obeys the signs, and only turns back when it must, whether or not it has a house.
  claim if result is :down(next) { @lanes.allows(next, before.letter.address) }
  claim if result is :back(_) | :returned { has_no_way_on(before.letter, @lanes) }

  claim every other, trip in old @trips { other == id or @trips.get(other) == trip }
  claim every other, _ in @trips { (old @trips).has(other) }
  claim identical(@lanes, old @lanes) and @sent == old @sent

  move = @trips[id].letter.step(@lanes)
  match move {
    :delivered => @delivered += 1
    :returned => @returned += 1
    else => return move
  }

  @trips.swap_remove(id)
  move
}

spec fn remembers(after: Trip, before: Trip) -> Bool {
  after.letter.address == before.letter.address
    and after.letter.tried.starts_with(before.letter.tried)
}

pub fn Post.lay(edit self, from: Spot, to: Spot) -> Bool {
  claim result == (old @lanes.reaches(from) and not old @lanes.reaches(to))
  claim if result {
    @lanes.routes[to] == old @lanes.routes[from] + [to]
  } else {
    identical(self, old self)
  }

  claim every other: Spot {
    other == to or @lanes.routes[other] == (old @lanes).routes[other]
  }

  claim @lanes.houses == old @lanes.houses and @lanes.boards == old @lanes.boards
  claim identical(self, Post { ..old self, lanes: @lanes })

  @lanes.lay(from, to)
}

// Letters that were on the branch are carried back to where it began. The office can't be rubbed
// out.
pub fn Post.rub_out(edit self, branch: Spot) {
  spec routes = old @lanes.routes
  spec start = (old @lanes).before(branch)
  claim if start is none { identical(self, old self) }

  // Just that branch goes, and the boards that are left without a sign.
  claim if start is not none {
    every spot: Spot {
      @lanes.routes[spot] == if routes[spot].has(branch) { [] } else { routes[spot] }
    }
      and every board: Board {
        @lanes.boards.has(board)
          == ((old @lanes).boards.has(board) and @lanes.has_sign(board.branch))
      }
  }

  claim @lanes.houses == old @lanes.houses
  claim (@sent, @delivered, @returned) == old (@sent, @delivered, @returned)
  claim every id, _ in @trips { (old @trips).has(id) }

  // A letter on the branch goes to its start, and any other stays where it is.
  claim every id, before in old @trips {
    @trips.get(id) is some(after)
      and after.letter.at
        == if start is some(spot) and routes[before.letter.at].has(branch) {
          spot
        } else {
          before.letter.at
        }
  }

  claim every id, before in old @trips {
    @trips.get(id) is some(after)
      and remembers(after, before)
      and after.letter.tried == before.letter.tried
      and after.home
        == if before.home is some(home) and @lanes.reaches(home) { before.home } else { none }
  }

  stump = @lanes.before(branch) else return
  spec whole = @lanes
  @lanes.rub_out(branch)
  for _, edit trip in @trips {
    proof if trip.home is some(home) {
      ways_part_by_stump(trip.letter.at, home, whole, branch, stump)
    }

    if not @lanes.reaches(trip.letter.at) { trip.letter.carry_to(stump) }
    if trip.home is some(home) and not @lanes.reaches(home) { trip.home = none }
    prove is_on_course(trip, @lanes)
  }
}

// What a rubbed-out way shared with one that's left is all on the way to the stump.
proof fn ways_part_by_stump(at: Spot, home: Spot, lanes: Lanes, branch: Spot, stump: Spot) {
  claim if lanes.before(branch) == stump
      and lanes.routes[at].has(branch)
      and not lanes.routes[home].has(branch) {
    every spot in lanes.routes[home] {
      if lanes.routes[at].has(spot) { lanes.routes[stump].has(spot) }
    }
  }
}

// Rubs out every lane whose way from the office isn't the same in the other lanes. Letters on those
// are carried back to the last spot whose way is.
pub fn Post.keep_shared_with(edit self, other: Lanes) {
  spec routes = old @lanes.routes
  claim every spot: Spot {
    @lanes.routes[spot] == if routes[spot] == other.routes[spot] { routes[spot] } else { [] }
  }

  claim (@sent, @delivered, @returned) == old (@sent, @delivered, @returned)
  claim every id, _ in @trips { (old @trips).has(id) }
  claim every id, before in old @trips {
    @trips.get(id) is some(after)
      and after.letter.tried == before.letter.tried
      and is_last_shared(after.letter.at, before.letter.at, old @lanes, other)
  }

  whole = copy @lanes
  @lanes.keep_shared_with(other)
  for _, edit trip in @trips {
    invariant every done, now in @trips {
      _rest.has(done) or is_last_shared(now.letter.at, (old @trips)[done].letter.at, whole, other)
    }

    trip.letter.carry_to(whole.last_shared_with(other, trip.letter.at))
    if trip.home is some(home) and not @lanes.reaches(home) { trip.home = none }
    prove is_on_course(trip, @lanes)
  }
}

// A letter won't go down a lane twice, so if its house was cut off, drawing the lanes again isn't
// enough to undo that. This puts it back on its way.
pub fn Post.put_back(edit self, id: Int) {
  require @trips.has(id)
  spec before = (old @trips)[id]
  claim @trips.get(id) is some(after)
    and after.letter.address == before.letter.address
    and after.letter.tried == before.letter.tried
    and (after == before or (before.home is none and after.home is not none))

  // It's sure of its house again, unless the way there has been drawn anew across its tracks.
  claim if @lanes.leads_to(before.letter.address) and every home: Spot {
    if @lanes.houses[home] == before.letter.address {
      has_tried_in_order(before.letter, @lanes.routes[home])
    }
  } {
    @trips[id].home is not none
  }

  claim every other, trip in old @trips { other == id or @trips.get(other) == trip }
  claim identical(self, Post { ..old self, trips: @trips })

  if @trips[id].home is not none { return }
  home = find_home(@lanes, @trips[id].letter.address) else return
  edit trip = @trips[id]
  if trip.letter.rejoin_way_to(home, @lanes) { trip.home = home }
}

// Returns false if there's no board to spare, or no place for it.
pub fn Post.nail_up(edit self, board: Board) -> Bool {
  claim result
    == old (@spare_boards() > 0 and @lanes.has_sign(board.branch) and not @lanes.boards.has(board))
  claim @lanes.boards == if result { old @lanes.boards + [board] } else { old @lanes.boards }
  claim differs_only_in_boards(self, old self)

  @spare_boards() > 0 and @lanes.nail_up(board)
}

pub fn Post.take_down(edit self, board: Board) {
  claim @lanes.boards == old @lanes.boards.filter(other => other != board)
  claim differs_only_in_boards(self, old self)

  @lanes.take_down(board)
}

spec fn differs_only_in_boards(after: Post, before: Post) -> Bool {
  identical(after, Post { ..before, lanes: after.lanes })
    and after.lanes.houses == before.lanes.houses
    and after.lanes.routes == before.lanes.routes
}
