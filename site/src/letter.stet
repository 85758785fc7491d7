// How one letter looks for its house. All that it can see is the house that it's passing and the
// signs at the fork where it stands, and all that it remembers is where it has already been.
import ./lanes { Lanes, Spot, office, spot_count }
import ./pictures { Address }

pub type Move = down(Spot) | back(Spot) | delivered | returned

// `tried` has every spot that the letter has walked down to, in order. `whim` chooses between
// branches that look equally good.
pub type Letter {
  pub readonly address: Address,
  pub readonly at: Spot = office,
  pub readonly tried: List<Spot> = [],
  whim: Size,
}
  // A letter never searches the same dead end twice.
  claim every later in 0..@tried.size {
    every earlier in 0..later { @tried[earlier] != @tried[later] }
  }

pub fn Letter.new(address: Address, whim: Size = 0) -> Letter { Letter { address, whim } }

// The letter hasn't given up on any branch that leads to this home: it's still inside each one that
// it has tried.
pub spec fn can_still_find(letter: Letter, lanes: Lanes, home: Spot) -> Bool {
  lanes.houses[home] == letter.address
    and lanes.reaches(home)
    and every spot in lanes.routes[home] {
      not letter.tried.has(spot) or lanes.routes[letter.at].has(spot)
    }
}

// The letter has gone down each lane between the office and where it is.
pub spec fn has_walked_here(letter: Letter, lanes: Lanes) -> Bool {
  every spot in lanes.routes[letter.at] { spot == office or letter.tried.has(spot) }
}

// Each lane that goes on from where the letter is has been tried, or is ruled out by its sign.
pub spec fn has_no_way_on(letter: Letter, lanes: Lanes) -> Bool {
  every next: Spot {
    if lanes.before(next) == letter.at {
      letter.tried.has(next) or not lanes.allows(next, letter.address)
    }
  }
}

// The most steps that a letter could still take: down and back along each lane that it hasn't
// tried, back to the office, and in at a door.
pub spec fn steps_left(letter: Letter, lanes: Lanes) -> Int {
  claim result >= lanes.routes[letter.at].size

  proof pigeonhole_in_range(letter.tried, spot => spot, 0, spot_count)

  2 * (spot_count - letter.tried.size) + lanes.routes[letter.at].size
}

pub fn Letter.step(edit self, lanes: Lanes) -> Move {
  require lanes.reaches(@at)
  claim @address == old @address and lanes.reaches(@at)
  claim if has_walked_here(old self, lanes) { has_walked_here(self, lanes) }

  // It's delivered where all its pictures match, and nowhere else.
  claim (result == :delivered) == (lanes.houses[old @at] == @address)

  // It keeps to the lanes, obeys the signs, and only ends its search at the office.
  claim match result {
    :down(next) => @at == next
      and lanes.before(next) == old @at
      and lanes.allows(next, @address)
      and @tried == old @tried + [next]
    :back(next) => @at == next and lanes.before(old @at) == next and @tried == old @tried
    :delivered => identical(self, old self)
    :returned => identical(self, old self) and @at == office
  }

  claim if result is :back(_) | :returned { has_no_way_on(old self, lanes) }

  claim if result is :down(_) | :back(_) {
    steps_left(self, lanes) == steps_left(old self, lanes) - 1
  }

  // It never backs out of a branch that has its house.
  claim every home: Spot {
    if can_still_find(old self, lanes, home) {
      can_still_find(self, lanes, home) and result != :returned
    }
  }

  if lanes.houses[@at] == @address { return :delivered }
  choices = @choices(lanes)
  prove every home: Spot {
    if can_still_find(self, lanes, home) and lanes.routes[home].has(@at) { not choices.is_empty() }
  } by {
    has_a_way_on(self, lanes, home)
  }

  if not choices.is_empty() {
    @at = choices[@whim % choices.size]
    @tried.push(@at)
    return :down(@at)
  }

  @at = lanes.before(@at) else return :returned
  :back(@at)
}

fn Letter.choices(self, lanes: Lanes) -> List<Spot> {
  lanes.onward[@at].filter(next => not @tried.has(next) and lanes.allows(next, @address))
}

// Puts the letter down somewhere else, as when its lane is rubbed out. It forgets nothing.
pub fn Letter.carry_to(edit self, spot: Spot) { @at = spot }

// What the letter has tried of this route is all in one stretch, from the office.
pub spec fn has_tried_in_order(letter: Letter, route: [Spot]) -> Bool {
  every later in 1..route.size {
    every earlier in 1..later {
      if letter.tried.has(route[later]) { letter.tried.has(route[earlier]) }
    }
  }
}

// Puts the letter back as far along the way to its house as it had got, so that it needn't go down
// any lane again. Returns false if there's no such place, since the way has been drawn anew.
pub fn Letter.rejoin_way_to(edit self, home: Spot, lanes: Lanes) -> Bool {
  require lanes.houses[home] == @address and lanes.reaches(home)
  claim result == has_tried_in_order(old self, lanes.routes[home])
  claim if result { can_still_find(self, lanes, home) } else { @at == old @at }
  claim identical(self, Letter { ..old self, at: @at })
  claim @at == old @at or (lanes.routes[home].has(@at) and has_walked_here(self, lanes))

  route = lanes.routes[home]
  var walked = 0
  while walked + 1 < route.size and @tried.has(route[walked + 1]) { walked += 1 }

  if route[walked + 1..].any(spot => @tried.has(spot)) { return false }
  if not lanes.routes[@at].has(route[walked]) { @at = route[walked] }
  true
}

// What a branch has cost a letter that backs out of it: a step down and a step back for each of its
// lanes that the letter tried.
pub fn Letter.steps_wasted_in(self, branch: Spot, lanes: Lanes) -> Int {
  2 * @tried.count(spot => lanes.routes[spot].has(branch))
}

// On the way to its house, the next spot on that route is always one of a letter's choices.
proof fn has_a_way_on(letter: Letter, lanes: Lanes, home: Spot) {
  claim if can_still_find(letter, lanes, home)
      and lanes.routes[home].has(letter.at)
      and letter.at != home {
    not letter.choices(lanes).is_empty()
  }

  if can_still_find(letter, lanes, home)
      and lanes.routes[home].has(letter.at)
      and letter.at != home {
    depth = lanes.routes[letter.at].size
    next = lanes.routes[home][depth]
    prove lanes.onward[letter.at].has(next)

    // The letter isn't inside that branch, so it hasn't tried it, and its sign can't rule it out.
    prove not letter.tried.has(next) and lanes.allows(next, letter.address)
  }
}

// A letter that can still find its house has tried just the start of the way there.
pub proof fn has_come_in_order(letter: Letter, lanes: Lanes, home: Spot) {
  require can_still_find(letter, lanes, home) and has_walked_here(letter, lanes)
  claim has_tried_in_order(letter, lanes.routes[home])
}

// Walks a new letter to the end of its search, and returns it as it is then.
pub fn search(lanes: Lanes, address: Address, whim: Size = 0) -> Letter {
  claim terminates
  claim if lanes.leads_to(address) {
    lanes.houses[result.at] == address
  } else {
    result.at == office
  }

  var letter = Letter(address, whim)
  loop {
    invariant every home: Spot {
      if lanes.houses[home] == address and lanes.reaches(home) {
        can_still_find(letter, lanes, home)
      }
    }

    decreases (spot_count - letter.tried.size, lanes.routes[letter.at].size)

    if letter.step(lanes) is :delivered | :returned { return letter }
  }
}
