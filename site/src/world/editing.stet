// Laying lanes, and putting boards up and taking them down.
part of world

// Every lane that was there still runs the same way, and every board is still up.
spec fn only_adds(after: Lanes, before: Lanes) -> Bool {
  every spot: Spot {
    not before.reaches(spot) or after.routes[spot] == before.routes[spot]
  } and after.boards.starts_with(before.boards)
}

pub fn World.lay_lane_to(edit self, goal: Spot) {
  @extend_to(goal)
  @take_stock()
}

// Lays a lane through these spots, of which the first has one already. A stroke of the pen is one
// edit, so each piece after its first `goes_on`.
pub fn World.lay(edit self, way: [Spot], goes_on: Bool = false) {
  claim if way.first() is some(start) and (old @post.lanes).reaches(start) {
    every spot in way { @post.lanes.reaches(spot) }
  }

  claim only_adds(@post.lanes, old @post.lanes)
  claim every spot: Spot {
    way.has(spot) or @post.lanes.routes[spot] == (old @post.lanes).routes[spot]
  }

  @extend(way)
  @take_stock(goes_on: goes_on)
}

fn World.extend_to(edit self, goal: Spot) { @extend(paths.from_nearest_lane(@post.lanes, goal)) }

fn World.extend(edit self, way: [Spot]) {
  claim only_adds(@post.lanes, old @post.lanes) and is_noted(self, old self)

  for k in 1..way.size { @lay_piece(way[k - 1], way[k]) }
}

fn World.lay_piece(edit self, from: Spot, to: Spot) {
  spec before = old @post.lanes
  claim every spot: Spot {
    is_new = spot == to and before.reaches(from) and not before.reaches(to)
    @post.lanes.routes[spot]
      == if is_new { before.routes[from] + [to] } else { before.routes[spot] }
  }

  claim @post.lanes.boards == before.boards
  claim moves_no_letter(@post, old @post) and is_noted(self, old self)

  if not @post.lay(from, to) { return }
  @laid_at[to] = F32(@real_time)
  @edition += 1
  @boards_due.retain(board => not @post.lanes.has_sign(board.branch))
  address = @post.lanes.houses[to] else return
  @ink.forgive(address, @post.lanes.routes[to])

  // Someone who had a letter returned tries again as soon as there's a lane.
  if @logbook.cross_off(to) { _ = @send(address) }
}

pub fn World.nail_up(edit self, board: Board) {
  claim if old (@post.spare_boards() > 0 and @post.lanes.has_sign(board.branch)) {
    @post.lanes.boards.has(board)
  }

  claim only_adds(@post.lanes, old @post.lanes) and moves_no_letter(@post, old @post)

  @put_up(board)
  @take_stock()
}

fn World.put_up(edit self, board: Board) {
  claim is_noted(self, old self)

  if @post.nail_up(board) { @note_change() }
}

pub fn World.take_down(edit self, board: Board) {
  claim @post.lanes.boards == old @post.lanes.boards.filter(other => other != board)
  claim @post.lanes.routes == old @post.lanes.routes

  @post.take_down(board)
  @note_change()
  @take_stock()
}
