import ../art/shapes { ground_line }
import ../hamlet
import ../lanes { Board }
import ../pictures { Pairing }
import ../plainly
import ../world { World }

// The middle of a sprite, along and across its arm from the arm's own middle.
fn place_on(arm: Arm, sprite: Sprite) -> Vec2 {
  offset = sprite.foot - vec2(0, sprite.size * (ground_line / 100 - 0.5)) - arm.center()
  vec2(offset.dot(arm.heading), offset.dot(arm.heading.perpendicular()))
}

test "every sign in a full village has just its branch's pictures, each in a place of its own" {
  var counts = Set<Int>()
  for seed in 1..=3 {
    var world = World(seed)
    for gate in world.houses_without_lanes() { world.lay_lane_to(gate) }
    for arm in signposts.all_arms(world.post.lanes) {
      painted = pictures_on(arm, world.post.lanes)
      wanted = plainly.pictures_down(world.post.lanes, arm.branch)
      expect painted.map(sprite => sprite.tile) == wanted.map(picture_tile)
      counts.add(wanted.size)
      for k, sprite in painted {
        at = place_on(arm, sprite)
        expect sprite.size > 3
        expect abs(at.x) + sprite.size / 2 < arm_half_size.x
        expect abs(at.y) + sprite.size / 2 < arm_half_size.y
        expect painted[..k].all(
          other => (place_on(arm, other) - at).max_abs_component() > sprite.size - 0.01
        )
      }
    }
  }

  for count in 3..=24 { expect counts.has(count) }
}

test "a sign for no houses is blank" {
  var lanes = hamlet.with_lanes()
  lanes.rub_out(5)
  expect pictures_on(signposts.arm_for(lanes, 4), lanes).is_empty()
}

test "a board hangs under its own sign, and no other" {
  var lanes = hamlet.with_lanes()
  pairing = Pairing.all[each(0..3)]
  expect lanes.nail_up(Board { branch: 2, face: :pairs(pairing) })
  expect pairings_under(signposts.arm_for(lanes, 2), lanes).map(sprite => sprite.tile)
    == [atlas.scenery_tile(scenery.board_for(pairing))]
  expect pairings_under(signposts.arm_for(lanes, 4), lanes).is_empty()
}

test "a sign that has notices has one mark for them, and no other sign does" {
  var lanes = hamlet.with_lanes()
  expect lanes.nail_up(Board { branch: 4, face: :pairs(:door_and_tree) })
  for address in [hamlet.goose_and_pear, hamlet.cat_and_pine] {
    expect lanes.nail_up(Board { branch: 2, face: :notice(address) })
    expect notice_over(signposts.arm_for(lanes, 2), lanes).map(sprite => sprite.tile)
      == [atlas.scenery_tile(:notice)]
  }

  expect pairings_under(signposts.arm_for(lanes, 2), lanes).is_empty()
  expect notice_over(signposts.arm_for(lanes, 4), lanes).is_empty()
}
