// What's proved of a letter's whole journey, whatever else happens between its steps. The page
// doesn't call this, but all that it can do to a Post is some list of these events.
import ./lanes { Board, Lanes, Spot, spot_count }
import ./letter { Move, has_tried_in_order, steps_left }
import ./pictures { Address }
import ./post { Post }

// There's a case for each method that changes a Post. If one is added without a case, the claims on
// Post itself still stop it from losing a letter or making a search longer.
pub type Event =
  | count_in(Size, Size)
  | send(Address, Size)
  | step(Int)
  | lay(Spot, Spot)
  | rub_out(Spot)
  | keep_shared_with(Lanes)
  | put_back(Int)
  | nail_up(Board)
  | take_down(Board)

// `ending` is none while the letter is still out.
pub data Journey { steps: Int = 0, ending: Move? = none }

// Sends a letter, lets the events happen, and tells how that letter fared.
pub fn follow(take post: Post, address: Address, whim: Size, events: [Event]) -> Journey {
  spec own_step = Event.step(old post.sent)
  spec own_undo = Event.put_back(old post.sent)
  spec has_house = old post.lanes.houses.has(address)

  // Every search ends, if the letter is given enough steps. Each time that it's put back, it may
  // have further to walk to the office, but a letter with no house is never put back.
  spec undos = if has_house { events.count(event => event == own_undo) } else { 0 }
  claim if events.count(event => event == own_step) > (2 + undos) * spot_count {
    result.ending is some(:delivered | :returned)
  }

  // A letter with no house can only end by coming back.
  claim if not has_house { result.ending is none | some(:returned) }

  id = post.send(address, whim: whim)
  var journey = Journey {}
  for k, event in events {
    invariant journey.steps == events[..k].count(it => it == own_step)
    invariant post.trips.get(id) is some(trip)
      and trip.letter.address == address
      and journey.steps + steps_left(trip.letter, post.lanes)
        <= (2 + (if has_house { events[..k].count(it => it == own_undo) } else { 0 })) * spot_count
          + 1

    if event != :step(id) {
      apply(edit post, event)
      continue
    }

    journey.steps += 1
    move = post.step(id)
    if move is :delivered | :returned { return Journey { ..journey, ending: move } }
  }

  journey
}

fn apply(edit post: Post, event: Event) {
  claim post.lanes.houses == old post.lanes.houses

  // Nothing makes a letter's search longer, except putting it back.
  claim every id, before in old post.trips {
    is_put_back = event == :put_back(id) and post.lanes.houses.has(before.letter.address)
    most = steps_left(before.letter, old post.lanes) + (if is_put_back { spot_count } else { 0 })
    event == :step(id)
      or (post.trips.get(id) is some(after)
        and after.letter.address == before.letter.address
        and steps_left(after.letter, post.lanes) <= most)
  }

  match event {
    :count_in(delivered, returned) => post.count_in(delivered, returned)
    :send(address, whim) => _ = post.send(address, whim: whim)
    :step(id) => if post.trips.has(id) { _ = post.step(id) }
    :lay(from, to) => _ = post.lay(from, to)
    :rub_out(branch) => post.rub_out(branch)
    :keep_shared_with(other) => post.keep_shared_with(other)
    :put_back(id) => if post.trips.has(id) {
      post.put_back(id)
      proof lanes.no_route_is_longer_than_the_map(post.lanes, post.trips[id].letter.at)
    }
    :nail_up(board) => _ = post.nail_up(board)
    :take_down(board) => post.take_down(board)
  }
}

// Rubs out a branch, lets a letter walk on, and then undoes that for the way to its house.
pub fn rub_out_and_undo(edit post: Post, branch: Spot, id: Int, home: Spot, steps_between: Size) {
  require post.trips.get(id) is some(trip) and trip.home == home
  require every other in 0..spot_count {
    other == home or post.lanes.houses[other] != post.lanes.houses[home]
  }

  // If the letter is still out, it's sure of its house again, and so it won't come back.
  claim if post.trips.get(id) is some(after) { after.home == home } else { steps_between > 0 }

  spec houses = post.lanes.houses
  way = copy post.lanes.routes[home]
  proof letter.has_come_in_order(post.trips[id].letter, post.lanes, home)
  post.rub_out(branch)
  spec rubbed = post.lanes
  prove is_laid_as_it_was(way, rubbed)
  prove every k in 1..way.size {
    rubbed.before(way[k]) is none or rubbed.before(way[k]) == way[k - 1]
  }

  for _ in 0..steps_between {
    invariant identical(post.lanes, rubbed)
    invariant post.trips.has(id) and houses[home] == post.trips[id].letter.address
    invariant has_tried_in_order(post.trips[id].letter, way)

    if post.step(id) is :delivered | :returned { return }
  }

  spec trips = post.trips
  for k in 1..way.size {
    invariant identical(post.trips, trips) and post.lanes.houses == houses
    invariant is_laid_as_it_was(way, post.lanes) and post.lanes.reaches(way[k - 1])

    _ = post.lay(way[k - 1], way[k])
  }

  prove post.lanes.routes[home] == way and post.lanes.leads_to(post.trips[id].letter.address)
  post.put_back(id)
}

// Whatever there is of this way runs where it used to.
spec fn is_laid_as_it_was(way: [Spot], lanes: Lanes) -> Bool {
  every k in 0..way.size {
    not lanes.reaches(way[k]) or lanes.routes[way[k]] == way[..k + 1]
  }
}
