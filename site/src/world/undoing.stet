// Rubbing out a branch, and undoing that.
part of world

// A letter that's carried to the office might give up at once, before anyone could press Undo.
const seconds_to_undo: F32 = 3

// What it takes to undo a rubbing out. `approach` is the way from the office to where it began.
pub data Rubbings { approach: List<Spot>, lanes: List<(Spot, Spot)>, boards: List<Board> }

// Returns none if there's no such branch.
pub fn World.rub_out(edit self, branch: Spot) -> Rubbings? {
  spec routes = old @post.lanes.routes
  claim every spot: Spot {
    @post.lanes.routes[spot]
      == if branch != office and routes[spot].has(branch) { [] } else { routes[spot] }
  }

  claim branch == office or not @post.lanes.reaches(branch)

  lanes = @post.lanes
  rubbings = Rubbings {
    approach: lanes.routes[try lanes.before(branch)],
    lanes: lanes.spots_down(branch).map(spot => (lanes.before(spot) else office, spot)),
    boards: lanes.boards,
  }

  @post.rub_out(branch)
  @rescue_walkers()
  @note_change()
  @take_stock()
  Rubbings {
    ..rubbings,
    boards: rubbings.boards.filter(board => not @post.lanes.boards.has(board)),
  }
}

// A walker whose lane has gone joins its letter. One that was already in a garden goes straight in.
fn World.rescue_walkers(edit self) {
  for walker in replace(edit @walkers, []) {
    if @post.lanes.reaches(walker.leg.spot()) {
      @walkers.push(walker)
    } else if @post.trips.get(walker.id) is some(trip) {
      carried = walker.waiting_at(trip.letter.at, @post.lanes)
      @walkers.push(Walker { ..carried, pause: seconds_to_undo, is_puzzled: true })
    } else {
      @finish(walker)
    }
  }
}

pub fn World.restore(edit self, rubbings: Rubbings) {
  claim only_adds(@post.lanes, old @post.lanes)

  boards = @boards_due + rubbings.boards

  // Some of the approach may have been rubbed out since.
  start = rubbings.approach.find_last_where(spot => @post.lanes.reaches(spot))
    else panic("it starts at the office")
  @extend(rubbings.approach[start..])
  for (from, to) in rubbings.lanes { @lay_piece(from, to) }
  for board in boards { @put_up(board) }
  @boards_due = boards.filter(board => not @post.lanes.has_sign(board.branch))
  @put_back_letters_for(rubbings.lanes.filter_map(((_, spot)) => @post.lanes.houses[spot]))
  @take_stock()
}

fn World.put_back_letters_for(edit self, houses: [Address]) {
  for edit walker in @walkers {
    if walker.is_on_last_leg() or not houses.has(walker.address) { continue }
    was_at = @post.trips[walker.id].letter.at
    @post.put_back(walker.id)
    at = @post.trips[walker.id].letter.at
    if at != was_at { walker = walker.waiting_at(at, @post.lanes) }
  }
}
