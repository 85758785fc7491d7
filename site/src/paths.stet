// Finds ways for new lanes across open land.
import ./grid
import ./lanes { Lanes, Spot }

// The shortest way to a spot from any lane. It starts at a spot on that lane.
pub fn from_nearest_lane(lanes: Lanes, goal: Spot) -> List<Spot> {
  shortest(lanes, goal, spot => lanes.reaches(spot))
}

// The shortest way from `start` to `goal` that touches no lane but at its start. It's empty if
// there's none.
pub fn between(lanes: Lanes, start: Spot, goal: Spot) -> List<Spot> {
  shortest(lanes, goal, spot => spot == start)
}

// The search spreads out from the goal, so following its links gives the way in the right order.
fn shortest(lanes: Lanes, goal: Spot, is_start: fn(Spot) -> Bool) -> List<Spot> {
  var toward_goal = Map<Spot, Spot>(), queue = Deque<Spot>()
  toward_goal[goal] = goal
  queue.push_back(goal)
  while queue.pop_front() is some(spot) {
    if is_start(spot) { return follow(toward_goal, spot) }
    if lanes.reaches(spot) { continue }
    for next in grid.neighbors(spot) {
      if toward_goal.has(next) { continue }
      toward_goal[next] = spot
      queue.push_back(next)
    }
  }

  []
}

fn follow(links: Map<Spot, Spot>, start: Spot) -> List<Spot> {
  var way: List<Spot> = [start], at = start
  while links[at] != at {
    at = links[at]
    way.push(at)
  }

  way
}
