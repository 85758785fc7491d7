// Works out which marks to put on the map.
import shading { vec2 }
import ./curves { Curve }
import ./grid
import ./lanes { Lanes, Spot, office }
import ./paint/envelopes
import ./paint/marks { Badge, Marks, Ring }
import ./paint/news
import ./pictures { Address, Kind }
import ./pointing { Thing }
import ./signposts
import ./world { World }

pub const sign_radius: F32 = 23

pub fn of_thing(world: World, thing: Thing, zoom: F32) -> Marks {
  lanes = world.post.lanes
  match thing {
    :letter(id) => of_letter(world, id, zoom)
    :house(gate) => Marks { lit: curves_of(lanes, lanes.routes[gate]), rings: [ring_round(gate)] }
    :sign(branch) => Marks {
      lit: curves_of(lanes, lanes.spots_down(branch)),
      rings: [Ring { center: signposts.arm_for(lanes, branch).center(), radius: sign_radius }],
    }
    :post_office => Marks {}
  }
}

// Lights the way that a letter has come, and rings both it and its house.
fn of_letter(world: World, id: Int, zoom: F32) -> Marks {
  lanes = world.post.lanes
  walker = world.walker(id) else world.logbook.ending_of(id)?.walker else return Marks {}
  var shown = Marks {}
  if lanes.home_of(walker.address) is some(home) { shown.rings.push(ring_round(home)) }
  if world.walker(id) is none { return shown }

  shown.lit = curves_of(lanes, lanes.routes[walker.leg.spot()])
  match walker.leg {
    :down(_) => shown.lit[shown.lit.size - 1].cut_at(walker.progress)
    :back(_) => shown.lit[shown.lit.size - 1].cut_at(1 - walker.progress)
    :up_garden(_) => {}
  }

  shown.rings.push(Ring {
    center: envelopes.center_of(walker, lanes, zoom),
    radius: 25 * envelopes.scale_of(walker, zoom),
  })

  shown
}

// Shows how a sign fools a letter: each house down the branch holds up those of the letter's
// pictures that it has. They're drawn larger than life on a distant map.
pub fn of_pictures(lanes: Lanes, branch: Spot, address: Address, zoom: F32) -> Marks {
  size = 40 * max(1 / zoom, 1).sqrt()
  var badges = List<Badge>()
  for gate in lanes.spots_down(branch) {
    house = lanes.houses[gate] else continue
    shared = Kind.all.filter(kind => house.picture(kind) == address.picture(kind))
    for k, kind in shared {
      across = (F32(k) - F32(shared.size - 1) / 2) * size * 0.85
      badges.push(Badge {
        picture: house.picture(kind),
        foot: news.over_roof(gate) + vec2(across, 0),
        size,
      })
    }
  }

  Marks { badges }
}

fn ring_round(gate: Spot) -> Ring {
  Ring { center: pointing.middle_of_building(gate), radius: 54 }
}

// Shows the pen, and the ways that it could go from there.
pub fn around_pen(lanes: Lanes, pen: Spot) -> Marks {
  var dotted = List<Curve>()
  for from in grid.all_spots() {
    if (grid.place(from) - grid.place(pen)).length() > 140 { continue }
    for to in grid.neighbors(from).filter(spot => not lanes.reaches(spot)) {
      dotted.push(Curve.straight(curves.junction(lanes, from), grid.place(to)))
    }
  }

  Marks { dotted, rings: [Ring { center: curves.junction(lanes, pen), radius: 9 }] }
}

// Shows all that would be rubbed out.
pub fn doomed(lanes: Lanes, branch: Spot) -> Marks {
  if branch == office {
    Marks {}
  } else {
    Marks { color: marks.red, lit: curves_of(lanes, lanes.spots_down(branch)) }
  }
}

fn curves_of(lanes: Lanes, spots: [Spot]) -> List<Curve> {
  spots.map(spot => curves.lane_to(lanes, spot))
}
