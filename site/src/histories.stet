// What's proved of a letter's whole journey, whatever else happens between its steps. The page
// doesn't call this, but all that it can do to a Post is some list of these events.
import ./lanes { Board, Spot, spot_count }
import ./letter { Move, steps_left }
import ./pictures { Address }
import ./post { Post }

// There's a case for each method that changes a Post.
pub type Event =
  | send(Address, Size)
  | step(Int)
  | lay(Spot, Spot)
  | rub_out(Spot)
  | put_back(Int)
  | nail_up(Board)
  | take_down(Board)

// `ending` is none while the letter is still out.
pub data Journey { steps: Int = 0, ending: Move? = none }

// Sends a letter, lets the events happen, and tells how that letter fared.
pub fn follow(take post: Post, address: Address, whim: Size, events: [Event]) -> Journey {
  spec own_step = Event.step(old post.sent)
  spec own_undo = Event.put_back(old post.sent)
  spec has_house = old post.lanes.houses.has(address)

  // Every search ends, if the letter is given enough steps. Each time that it's put back, it may
  // have further to walk to the office, but a letter with no house is never put back.
  spec undos = if has_house { events.count(event => event == own_undo) } else { 0 }
  claim if events.count(event => event == own_step) > (2 + undos) * spot_count {
    result.ending is some(:delivered | :returned)
  }

  // A letter with no house can only end by coming back.
  claim if not has_house { result.ending is none | some(:returned) }

  spec houses = post.lanes.houses
  id = post.send(address, whim: whim)
  var journey = Journey {}
  for k, event in events {
    invariant journey.ending is none and post.lanes.houses == houses
    invariant journey.steps == events[..k].count(it => it == own_step)
    invariant post.trips.get(id) is some(trip)
      and trip.letter.address == address
      and journey.steps + steps_left(trip.letter, post.lanes)
        <= (2 + (if has_house { events[..k].count(it => it == own_undo) } else { 0 })) * spot_count
          + 1

    if event != :step(id) {
      apply(edit post, event)
      continue
    }

    journey.steps += 1
    move = post.step(id)
    if move is :delivered | :returned { return Journey { ..journey, ending: move } }
  }

  journey
}

fn apply(edit post: Post, event: Event) {
  claim post.lanes.houses == old post.lanes.houses

  // Nothing that happens to the lanes, the boards or another letter makes a search longer.
  claim every id, before in old post.trips {
    event == :step(id)
      or (post.trips.get(id) is some(after)
        and after.letter.address == before.letter.address
        and steps_left(after.letter, post.lanes)
          <= steps_left(before.letter, old post.lanes)
            + (if event == :put_back(id) and post.lanes.houses.has(before.letter.address) {
              spot_count
            } else {
              0
            }))
  }

  match event {
    :send(address, whim) => _ = post.send(address, whim: whim)
    :step(id) => if post.trips.has(id) { _ = post.step(id) }
    :lay(from, to) => _ = post.lay(from, to)
    :rub_out(branch) => post.rub_out(branch)
    :put_back(id) => if post.trips.has(id) {
      post.put_back(id)
      proof lanes.no_route_is_longer_than_the_map(post.lanes, post.trips[id].letter.at)
    }
    :nail_up(board) => _ = post.nail_up(board)
    :take_down(board) => post.take_down(board)
  }
}
