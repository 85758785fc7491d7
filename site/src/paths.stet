// Finds a way for a new lane across open land.
import ./grid
import ./lanes { Lanes, Spot }

// The shortest way to a spot from any lane, starting at a spot on that lane. The search spreads out
// from the goal, so following its links gives the way in the right order.
pub fn from_nearest_lane(lanes: Lanes, goal: Spot) -> List<Spot> {
  var toward_goal = Map<Spot, Spot>(), queue = Deque<Spot>()
  toward_goal[goal] = goal
  queue.push_back(goal)
  while queue.pop_front() is some(spot) {
    if lanes.reaches(spot) { return follow(toward_goal, spot) }
    for next in grid.neighbors(spot) {
      if toward_goal.has(next) { continue }
      toward_goal[next] = spot
      queue.push_back(next)
    }
  }

  []
}

fn follow(links: Map<Spot, Spot>, start: Spot) -> List<Spot> {
  var way: List<Spot> = [start], at = start
  while links[at] != at {
    at = links[at]
    way.push(at)
  }

  way
}
