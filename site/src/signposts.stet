// Where the signs stand on the map. Each fork has a post, with an arm that points down each branch.
import shading { Vec2, vec2 }
import ./curves
import ./grid
import ./lanes { Lanes, Spot }

pub const post_height: F32 = 12
pub const arm_half_size = vec2(14, 6.2)

// `foot` is the bottom of the post, and `heading` points down the branch.
pub data Arm { branch: Spot, foot: Vec2, heading: Vec2 }

pub fn arm_for(lanes: Lanes, branch: Spot) -> Arm {
  lane = curves.lane_to(lanes, branch)
  Arm { branch, foot: lane.start, heading: (lane.end - lane.start).normalize_or_zero() }
}

pub fn all_arms(lanes: Lanes) -> List<Arm> {
  grid.all_spots().filter(branch => lanes.has_sign(branch)).map(branch => arm_for(lanes, branch))
}

pub fn Arm.center(self) -> Vec2 {
  @foot - vec2(0, post_height) + @heading * (arm_half_size.x + 3)
}

// A place on the arm, with x to the right and y down as someone reading it would have them.
pub fn Arm.place(self, offset: Vec2) -> Vec2 {
  @center() + offset.rotate(if @heading.x < 0 { @heading * -1 } else { @heading })
}
