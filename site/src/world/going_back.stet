// Going back to the best plan.
part of world

// A saved tally may not have earned all of the best plan's boards. Just those that it has go up.
pub fn World.go_back_to_best(edit self) {
  claim if old @score.best is some(best) { is_laid_out_like(@post, best.lanes) }
  claim (@post.delivered, @post.returned) == old (@post.delivered, @post.returned)
  claim every id, before in old @post.trips {
    if old @score.best is some(best) {
      @post.trips.get(id) is some(after)
        and is_last_shared(after.letter.at, before.letter.at, old @post.lanes, best.lanes)
    }
  }

  best = copy @score.best?.lanes else return
  @post.keep_shared_with(best)
  @rescue_walkers()
  @note_change()
  @lay_rest_of(best)
  @replace_boards(best.boards)
  @boards_due = []
  @take_stock()
}

// It has just the plan's lanes, and just its boards, as far as those that have been earned will go.
spec fn is_laid_out_like(post: Post, plan: Lanes) -> Bool {
  every spot: Spot { post.lanes.routes[spot] == plan.routes[spot] }
    and every board in post.lanes.boards { plan.boards.has(board) }
    and every board in plan.boards {
      post.lanes.boards.has(board)
        or post.spare_boards() == 0
        or not post.lanes.has_sign(board.branch)
    }
}

spec fn is_part_of(lanes: Lanes, plan: Lanes) -> Bool {
  every spot: Spot {
    not lanes.reaches(spot) or lanes.routes[spot] == plan.routes[spot]
  }
}

fn World.lay_rest_of(edit self, plan: Lanes) {
  proved require is_part_of(@post.lanes, plan)
  claim every spot: Spot { @post.lanes.routes[spot] == plan.routes[spot] }
  claim moves_no_letter(@post, old @post) and is_noted(self, old self)

  for end, way in plan.routes {
    for k in 1..way.size {
      invariant is_part_of(@post.lanes, plan) and moves_no_letter(@post, old @post)
      invariant every done in 0..end { @post.lanes.reaches(done) == plan.reaches(done) }
      invariant way.is_empty() or @post.lanes.reaches(way[k - 1])

      @lay_piece(way[k - 1], way[k])
    }
  }
}

fn World.replace_boards(edit self, boards: [Board]) {
  claim @post.lanes.routes == old @post.lanes.routes and @edition > old @edition
  claim moves_no_letter(@post, old @post)
  claim every board in @post.lanes.boards { boards.has(board) }
  claim every board in boards {
    @post.lanes.boards.has(board)
      or @post.spare_boards() == 0
      or not @post.lanes.has_sign(board.branch)
  }

  up = copy @post.lanes.boards
  for k, board in up {
    invariant every left in @post.lanes.boards { up[k..].has(left) }

    @post.take_down(board)
  }

  for board in boards { _ = @post.nail_up(board) }
  @note_change()
}
