import ../hamlet { cat_and_pine }
import ../ink { Mistake }

test "every wasted step makes a blot larger" {
  for steps in 0..100_000 { expect blot_radius(steps) < blot_radius(steps + 1) }
}

test "each blamed sign has a blot, whose size goes by the steps wasted and not by the letters" {
  lanes = hamlet.with_lanes()
  var stained = Ink()
  for (branch, steps) in [(2, 4), (6, 10), (2, 4)] {
    stained.add_mistake(Mistake { branch, address: cat_and_pine, steps, time: 0 })
  }

  expect blots(stained, lanes, 5) == [
    Blot { center: signposts.arm_for(lanes, 2).center(), radius: blot_radius(8) },
    Blot { center: signposts.arm_for(lanes, 6).center(), radius: blot_radius(10), is_worst: true },
  ]
  expect blots(Ink(), lanes, 5).is_empty()
}

test "the worst blot lies on top, and doesn't shrink away on a distant map" {
  lanes = hamlet.with_lanes()
  var stained = Ink()
  for (branch, steps) in [(2, 4), (4, 40), (6, 10)] {
    stained.add_mistake(Mistake { branch, address: cat_and_pine, steps, time: 0 })
  }

  drawn = blots(stained, lanes, 0.125)
  expect drawn.map(blot => blot.is_worst) == [false, false, true]
  expect drawn.map(blot => blot.radius) == [blot_radius(4), blot_radius(10), 26 * 8]
  expect drawn[2].center == signposts.arm_for(lanes, 4).center()
}
