// What the survey promises, proved against the real letters and boards. The page doesn't call this.
import ./lanes { Board, BySpot, Face, Lanes, Spot, office, spot_count }
import ./pictures { Address }
import ./post { Post }
import ./survey {
  Detour, is_detour_of, cost_of, every_spot, may_search, steps_spared, sum_of_worst_steps,
  worst_steps,
}

// Sends a letter to a house, and counts its steps until it's delivered. Only an edit could change
// its way, since other letters' steps leave it and the lanes alone.
pub fn steps_to_deliver(edit post: Post, home: Spot, address: Address, whim: Size) -> Int {
  require post.lanes.houses[home] == address and post.lanes.reaches(home)
  require every other in 0..spot_count { other == home or post.lanes.houses[other] != address }
  claim result <= worst_steps(old post.lanes, home)
  claim post.delivered == old post.delivered + 1

  spec lanes = post.lanes
  id = post.send(address, whim: whim)
  var steps = 0
  loop {
    invariant identical(post.lanes, lanes) and post.delivered == old post.delivered
    invariant post.trips.get(id) is some(trip)
      and trip.home == home
      and trip.letter.address == address
      and steps == 2 * trip.letter.tried.size - (lanes.routes[trip.letter.at].size - 1)
      and may_search(lanes, home, address, trip.letter.at)
      and every spot in trip.letter.tried {
        spot != office and may_search(lanes, home, address, spot)
      }

    spec tried = post.trips[id].letter.tried
    prove tried.all_distinct(spot => spot)
    proof are_all_counted(tried, lanes, home, address)
    if post.step(id) == :delivered { return steps }
    steps += 1
  }
}

proof fn are_all_counted(tried: [Spot], lanes: Lanes, home: Spot, address: Address) {
  require tried.all_distinct(spot => spot)
  require every spot in tried { spot != office and may_search(lanes, home, address, spot) }
  claim tried.size < every_spot().count(spot => may_search(lanes, home, address, spot))

  searchable = every_spot().filter(spot => may_search(lanes, home, address, spot))
  prove every spot in tried + [office] { every_spot()[spot] == spot and searchable.has(spot) }
  pigeonhole(tried + [office], spot => spot, searchable)
}

// Nails up a board of pairs or a notice, and returns what its row said beforehand.
pub fn nail_up(edit post: Post, board: Board) -> Int {
  require post.spare_boards() > 0 and post.lanes.has_sign(board.branch)
  require not post.lanes.boards.has(board)
  claim sum_of_worst_steps(post.lanes) == sum_of_worst_steps(old post.lanes) - result
  claim every home: Spot {
    worst_steps(post.lanes, home) <= worst_steps(old post.lanes, home)
  }

  spec before = post.lanes
  row = survey.worth_of(post.lanes, board)
  _ = post.nail_up(board)
  proof spares_just_that(before, post.lanes, board)
  row
}

// Takes down a board of pairs or a notice, and returns what its row said beforehand.
pub fn take_down(edit post: Post, board: Board) -> Int {
  require post.lanes.boards.has(board) and post.lanes.has_sign(board.branch)
  claim sum_of_worst_steps(post.lanes) == sum_of_worst_steps(old post.lanes) + result

  spec before = post.lanes
  row = survey.worth_of(post.lanes, board)
  post.take_down(board)
  proof spares_just_that(post.lanes, before, board)
  row
}

// Pins a notice for a sign's costliest envelope, and returns what the card said beforehand.
pub fn turn_away(edit post: Post, branch: Spot) -> Detour? {
  require post.spare_boards() > 0
  proved require are_all_different(post.lanes.houses)
  claim sum_of_worst_steps(post.lanes)
    == sum_of_worst_steps(old post.lanes) - (result?.steps else 0)

  // That sign now turns that letter away, and nothing else changes for any sign or letter.
  claim every spot: Spot {
    every address: Address {
      post.lanes.allows(spot, address)
        == ((old post.lanes).allows(spot, address)
          and (spot != branch or result?.address != address))
    }
  }

  claim identical(post.trips, old post.trips)

  costliest = try survey.fooled_by(post.lanes, branch).max_by(detour => detour.steps)
  notice = Board { branch, face: :notice(costliest.address) }
  spec before = post.lanes
  prove every home: Spot {
    if is_detour_of(costliest, before, branch, home) {
      before.is_stopped_by(notice, costliest.address)
        and every_spot().sum(other => steps_spared(before, notice, other)) == costliest.steps
    }
  } by {
    spares_only(before, branch, costliest, home)
  }

  _ = post.nail_up(notice)
  proof spares_just_that(before, post.lanes, notice)
  prove every spot: Spot {
    every address: Address {
      post.lanes.allows(spot, address)
        == (before.allows(spot, address) and (spot != branch or costliest.address != address))
    }
  } by {
    only_adds_a_test(before, post.lanes, notice, spot, address)
  }

  costliest
}

// A notice only spares the one house that has its address.
proof fn spares_only(lanes: Lanes, branch: Spot, detour: Detour, home: Spot) {
  require are_all_different(lanes.houses)

  spec notice = Board { branch, face: :notice(detour.address) }
  claim if is_detour_of(detour, lanes, branch, home) {
    lanes.is_stopped_by(notice, detour.address)
      and every_spot().sum(other => steps_spared(lanes, notice, other)) == detour.steps
  }

  if is_detour_of(detour, lanes, branch, home) {
    prove every other: Spot {
      steps_spared(lanes, notice, other) == if other == home { detour.steps } else { 0 }
    }

    proof sum_without(every_spot(), home, other => steps_spared(lanes, notice, other))
  }
}

spec fn are_all_different(houses: BySpot<Address?>) -> Bool {
  every one: Spot {
    every other: Spot {
      one == other or houses[one] is none or houses[one] != houses[other]
    }
  }
}

spec fn has_one_more(boarded: Lanes, bare: Lanes, board: Board) -> Bool {
  bare.has_sign(board.branch)
    and (boarded.houses, boarded.routes, boarded.onward) == (bare.houses, bare.routes, bare.onward)
    and identical(boarded.signs, bare.signs)
    and every other: Board {
      boarded.boards.has(other) == (bare.boards.has(other) or other == board)
    }
}

proof fn spares_just_that(bare: Lanes, boarded: Lanes, board: Board) {
  require has_one_more(boarded, bare, board)
  claim sum_of_worst_steps(boarded)
    == sum_of_worst_steps(bare) - every_spot().sum(home => steps_spared(bare, board, home))
  claim every home: Spot { worst_steps(boarded, home) <= worst_steps(bare, home) }

  prove every home: Spot {
    worst_steps(boarded, home) == worst_steps(bare, home) - steps_spared(bare, board, home)
      and steps_spared(bare, board, home) >= 0
  } by {
    spares_one_house(bare, boarded, board, home)
  }
}

proof fn spares_one_house(bare: Lanes, boarded: Lanes, board: Board, home: Spot) {
  require has_one_more(boarded, bare, board)
  claim worst_steps(boarded, home) == worst_steps(bare, home) - steps_spared(bare, board, home)
  claim steps_spared(bare, board, home) >= 0

  if bare.houses[home] is some(address) {
    gets_by = not bare.is_stopped_by(board, address)
    prove every spot: Spot {
      boarded.allows(spot, address)
        == (bare.allows(spot, address) and (gets_by or spot != board.branch))
    } by {
      only_adds_a_test(bare, boarded, board, spot, address)
    }

    prove every spot: Spot {
      may_search(boarded, home, address, spot)
        == (may_search(bare, home, address, spot)
          and (gets_by or not bare.routes[spot].has(board.branch)))
    }
  }
}

proof fn only_adds_a_test(bare: Lanes, boarded: Lanes, board: Board, spot: Spot, address: Address) {
  require has_one_more(boarded, bare, board)
  claim boarded.allows(spot, address)
    == (bare.allows(spot, address)
      and (spot != board.branch or not bare.is_stopped_by(board, address)))

  prove boarded.has_sign(spot) == bare.has_sign(spot)
  prove every face: Face {
    boarded.faces_at(spot).has(face) == boarded.boards.has(Board { branch: spot, face })
      and bare.faces_at(spot).has(face) == bare.boards.has(Board { branch: spot, face })
  }
}
