import ./hamlet { goose_and_pear }
import ./lanes { office }

test "a letter is followed down lanes that are laid and rubbed out as it goes" {
  post = Post(hamlet.without_lanes().houses)
  events: List<Event> = [
    :lay(office, 4),
    :step(0),
    :lay(4, 5),
    :step(0),
    :step(0),
    :rub_out(4),
    :step(0),
  ]
  stray = Address { ..goose_and_pear, door: :pink_door }
  expect follow(post, goose_and_pear, 0, events) == Journey { steps: 3, ending: :delivered }
  expect follow(post, stray, 0, events) == Journey { steps: 4, ending: :returned }
  expect follow(post, stray, 0, events[..6]) == Journey { steps: 3, ending: none }
}

test "a letter that has walked away from a rubbed-out branch is put back where it had got to" {
  var post = Post(hamlet.without_lanes().houses)
  expect post.lay(office, 1) and post.lay(1, 4) and post.lay(4, 5)
  id = post.send(goose_and_pear)
  expect post.step(id) == :down(1) and post.step(id) == :down(4)
  rub_out_and_undo(edit post, 4, id, 5, each(0, 1))
  expect post.step(id) == :down(5) and post.step(id) == :delivered
}
