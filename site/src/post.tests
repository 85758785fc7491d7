import ./hamlet { cat_and_pear, cat_and_pine, cow_and_birch, goose_and_pear, goose_and_pine }
import ./pictures { Pairing }
import ./plainly

fn open_post() -> Post { Post { lanes: hamlet.with_lanes() } }

fn finish(edit post: Post, id: Int) -> Move {
  loop {
    move = post.step(id)
    if move is :delivered | :returned { return move }
  }
}

test "a letter on a lane that's rubbed out carries on from the fork, and doesn't go down it again" {
  var post = open_post()
  id = post.send(goose_and_pear)
  for _ in 0..3 { _ = post.step(id) }
  expect post.trips[id].letter.at == 3

  post.rub_out(2)
  expect post.lay(1, 2) and post.lay(2, 3)
  expect post.trips[id].letter.at == 1
  expect post.step(id) == :down(4) and finish(edit post, id) == :delivered
}

test "a letter whose house is cut off comes back" {
  var post = open_post()
  id = post.send(goose_and_pear)
  post.rub_out(4)
  post.rub_out(office)
  expect finish(edit post, id) == :returned
  expect (post.sent, post.delivered, post.returned) == (1, 0, 1)
}

test "a letter whose way has changed is carried back to the last spot whose way hasn't" {
  var post = open_post(), other = hamlet.with_lanes()
  other.rub_out(3)
  expect other.lay(6, 3)
  (moved, left) = (post.send(goose_and_pear), post.send(goose_and_pear, whim: 1))
  for id in [moved, left, moved, left, moved, left] { _ = post.step(id) }
  expect (post.trips[moved].letter.at, post.trips[left].letter.at) == (3, 5)

  post.keep_shared_with(other)
  expect (post.trips[moved].letter.at, post.trips[left].letter.at) == (2, 5)
  expect not post.lanes.reaches(3) and finish(edit post, moved) == :delivered
}

test "boards run out, and 25 deliveries earn another" {
  var post = open_post()
  for branch in [2, 4, 6] {
    for pairing in Pairing.all { _ = post.nail_up(Board { branch, face: :pairs(pairing) }) }
  }

  expect post.lanes.boards.size == 7
  for done in 0..25 {
    expect post.spare_boards() == 0 and post.deliveries_to_next_board() == 25 - done
    id = post.send(cow_and_birch)
    _ = finish(edit post, id)
  }

  expect post.nail_up(Board { branch: 6, face: :pairs(:animal_and_tree) })
}

test "boards and notices come out of the same seven" {
  var post = open_post()
  for address in addresses {
    expect post.nail_up(Board { branch: 2, face: :notice(address) })
  }

  expect Pairing.all.map(pairing => post.nail_up(Board { branch: 4, face: :pairs(pairing) }))
    == [true, true, false]
  notice = Board { branch: 6, face: :notice(goose_and_pear) }
  expect post.spare_boards() == 0 and not post.nail_up(notice)

  post.take_down(Board { branch: 2, face: :notice(goose_and_pear) })
  expect post.nail_up(notice) and post.spare_boards() == 0
}

const addresses = [goose_and_pine, cat_and_pear, goose_and_pear, cow_and_birch, cat_and_pine]
type Near = Int where 1 <= it <= 7
type Choice = Int where 0 <= it < 5

type Action =
  | send(Choice)
  | lay(Near, Near)
  | rub_out(Near)
  | nail_up(Near, Pairing)
  | pin(Near, Choice)
  | step_all

test "several letters keep the rules while the lanes change under them" (actions: List<Action>) {
  var post = open_post(), walked = Set<(Int, Spot)>()
  for address in addresses { _ = post.send(address) }
  for action in actions {
    match action {
      :send(choice) => _ = post.send(addresses[choice], whim: post.sent)
      :lay(from, to) => _ = post.lay(from, to)
      :rub_out(branch) => post.rub_out(branch)
      :nail_up(branch, pairing) => _ = post.nail_up(Board { branch, face: :pairs(pairing) })
      :pin(branch, choice) => _ = post.nail_up(Board { branch, face: :notice(addresses[choice]) })
      :step_all => step_all(edit post, edit walked)
    }

    for branch in 1..=7 {
      expect addresses.all(
        address => post.lanes.allows(branch, address) == plainly.allows(post.lanes, branch, address)
      )
    }
  }

  for _ in 0..15 { step_all(edit post, edit walked) }
  expect post.trips.is_empty()
}

fn step_all(edit post: Post, edit walked: Set<(Int, Spot)>) {
  for id in post.trips.keys() {
    trip = copy post.trips[id]
    match post.step(id) {
      :down(next) => {
        expect not walked.has((id, next))
        walked.add((id, next))
      }
      :back(_) => {}
      :delivered => expect post.lanes.houses[trip.letter.at] == trip.letter.address
      :returned => expect trip.letter.at == office and trip.home is none
    }
  }
}

test "a letter isn't put back on a lane that now starts from somewhere that it hasn't been" {
  var post = open_post()
  id = post.send(goose_and_pear, whim: 1)
  expect post.step(id) == :down(1) and post.step(id) == :down(4)
  post.rub_out(4)
  expect post.lay(6, 4) and post.lay(4, 5)
  post.put_back(id)
  expect post.trips[id].letter.at == 1 and finish(edit post, id) == :returned
}
