import ./hamlet { goose_and_pear }
import ./lanes { office }

test "a letter is followed down lanes that are laid and rubbed out as it goes" {
  post = Post(hamlet.without_lanes().houses)
  events: List<Event> = [
    :lay(office, 4),
    :step(0),
    :lay(4, 5),
    :step(0),
    :step(0),
    :rub_out(4),
    :step(0),
  ]
  stray = Address { ..goose_and_pear, door: :pink_door }
  expect follow(post, goose_and_pear, 0, events) == Journey { steps: 3, ending: :delivered }
  expect follow(post, stray, 0, events) == Journey { steps: 4, ending: :returned }
  expect follow(post, stray, 0, events[..6]) == Journey { steps: 3, ending: none }
}
