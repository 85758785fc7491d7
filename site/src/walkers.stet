// A letter's search goes a spot at a time. A walker is what carries it smoothly between spots.
import shading { Vec2, random }
import ./curves
import ./lanes { Lanes, Spot, office }
import ./letter { Move }
import ./pictures { Address }

const reading_seconds: F32 = 0.25
const puzzling_seconds: F32 = 0.8

// The lane to the office is the one from its door, so every walk starts with `:down(office)`, and
// that of a returned letter ends with `:back(office)`.
pub type Leg = down(Spot) | back(Spot) | up_garden(Spot)

pub fn Leg.spot(self) -> Spot {
  match self {
    :down(spot) | :back(spot) | :up_garden(spot) => spot
  }
}

// A walker stands still for `pause` seconds, and then `progress` runs from 0 to 1 along its leg.
pub data Walker {
  id: Int,
  address: Address,
  leg: Leg = :down(office),
  progress: F32 = 0,
  pause: F32 = 0,
  is_puzzled: Bool = false,
  steps: Int = 0,
  steps_from_office: Int = 0,
}

// Each letter has a pace of its own, so that they don't walk on top of each other for long.
pub fn Walker.leg_seconds(self) -> F32 { 0.5 + random(@id) * 0.22 }

// Returns the time that's left over, if that takes it to the end of its leg.
pub fn Walker.walk(edit self, seconds: F32) -> F32? {
  waited = min(@pause, seconds)
  @pause -= waited
  @progress += (seconds - waited) / @leg_seconds()
  if @progress >= 1 and @pause == 0 { (@progress - 1) * @leg_seconds() } else { none }
}

pub fn Walker.is_on_last_leg(self) -> Bool { @leg is :up_garden(_) or @leg == :back(office) }

// Sets off from `here` on the move that its letter has just made.
pub fn Walker.begin(edit self, move: Move, here: Spot, lanes: Lanes) {
  @is_puzzled = @leg is :down(_) and move is :back(_)
  @pause = if @is_puzzled {
    puzzling_seconds
  } else if lanes.is_fork(here) {
    reading_seconds
  } else {
    0
  }

  @progress = 0
  @leg = match move {
    :down(next) => :down(next)
    :back(_) | :returned => :back(here)
    :delivered => :up_garden(here)
  }

  if move is :down(next) | :back(next) {
    @steps += 1
    @steps_from_office = lanes.routes[next].size - 1
  }
}

pub fn Walker.waiting_at(self, spot: Spot, lanes: Lanes) -> Walker {
  steps_from_office = lanes.routes[spot].size - 1
  Walker { ..self, leg: :down(spot), progress: 1, pause: 0, is_puzzled: false, steps_from_office }
}

// Every step was in vain, but for those on the straight way to where its letter is now.
pub fn Walker.steps_in_vain(self) -> Int { @steps - @steps_from_office }

// The share of all their steps, rounded down, if they've taken any.
pub fn percent_in_vain(group: [Walker]) -> Int? {
  steps = group.sum(walker => walker.steps)
  if steps == 0 { none } else { 100 * group.sum(walker => walker.steps_in_vain()) / steps }
}

pub fn Walker.place(self, lanes: Lanes) -> Vec2 {
  match @leg {
    :down(spot) => curves.lane_to(lanes, spot).at(@progress)
    :back(spot) => curves.lane_to(lanes, spot).at(1 - @progress)
    :up_garden(gate) => curves.garden_path(lanes, gate).at(@progress)
  }
}
