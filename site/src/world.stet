// The whole living village, as plain values. Nothing here draws. This file has what every change to
// it must keep true, and each kind of change has a part of its own.
part world/founding, world/resuming, world/editing, world/undoing, world/going_back, world/walking

import random { Rng }
import shading { noise, vec2 }
import ./grid
import ./ink { Ink, Mistake, Trail }
import ./lanes { Board, BySpot, Lanes, Spot, is_last_shared, office, spot_count }
import ./logbook { Ending, Logbook }
import ./paths
import ./pictures { Address }
import ./post { Post }
import ./saves { Plan, Save }
import ./score { Score, is_no_worse }
import ./senders
import ./village { Village, goose_house }
import ./walkers { Walker }

// A lane that a world opens with, such as the one from the office's door, was laid at this time.
// It's so far before the start that the paint round that lane is dry.
const long_ago: F32 = -99

// `edition` goes up whenever the lanes or their signs change, which tells the painter to look
// again. `time` is the post's, which can be paused and hurried, but paint dries in `real_time`.
// `boards_due` are those that Undo had no sign for, which a later Undo may bring back.
pub type World {
  pub readonly seed: Int,
  pub readonly village: Village,
  pub readonly post: Post,
  pub readonly walkers: List<Walker> = [],
  pub readonly logbook: Logbook = Logbook(),
  pub readonly ink: Ink = Ink(),
  pub readonly score: Score = Score(),
  pub readonly stars_celebrated: Int = 0,
  pub readonly celebrated_at: F32? = none,
  laid_at: BySpot<F32> = List.filled(spot_count, long_ago),
  boards_due: List<Board> = [],
  pub readonly edition: Int = 0,
  pub readonly time: F64 = 0.0,
  pub readonly real_time: F64 = 0.0,
  until_next_letter: F32 = 0,
  rng: Rng,
}
  claim @ink.is_fair_to(@post.lanes)
  claim every pub method { is_noted(self, old self) }
  claim every pub method { is_no_worse(@score, old @score) }
  claim every pub method {
    if (old @score).is_up_to_date(old @post.lanes) { @score.is_up_to_date(@post.lanes) }
  }

// If the lanes or their signs have changed, there's a new edition, so no sign is left out of date.
spec fn is_noted(after: World, before: World) -> Bool {
  after.edition > before.edition
    or (after.edition == before.edition and identical(after.post.lanes, before.post.lanes))
}

spec fn moves_no_letter(after: Post, before: Post) -> Bool {
  (after.delivered, after.returned) == (before.delivered, before.returned)
    and every id, trip in before.trips { after.trips.get(id) == trip }
}

pub fn World.houses_without_lanes(self) -> List<Spot> {
  lanes = @post.lanes
  grid.all_spots().filter(spot => lanes.houses[spot] is not none and not lanes.reaches(spot))
}

// The real time when the lane to a spot was laid, if it has one.
pub fn World.lane_since(self, spot: Spot) -> F32? {
  if @post.lanes.reaches(spot) { @laid_at[spot] } else { none }
}

// A star may be earned during a pause, so this goes by the real time too.
pub fn World.celebrate(edit self) {
  @celebrated_at = F32(@real_time)
  @count_stars_as_celebrated()
}

pub fn World.count_stars_as_celebrated(edit self) { @stars_celebrated = @score.stars() }

pub fn World.let_paint_dry(edit self, real_seconds: F32) { @real_time += real_seconds }

// Each edit ends with this, so that a plan is never judged when it's half made.
fn World.take_stock(edit self, goes_on: Bool = false) {
  claim identical(self, World { ..old self, score: @score })

  @score.keep_up_with(@post.lanes, goes_on: goes_on)
}

fn World.note_change(edit self) {
  @ink.keep_up_with(@post.lanes)
  @edition += 1
}
