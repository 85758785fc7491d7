// Works out which marks to put on the map.
import ./curves { Curve }
import ./grid
import ./lanes { Lanes, Spot, office }
import ./paint/marks { Marks, Ring }

// Shows the pen, and the ways that it could go from there.
pub fn around_pen(lanes: Lanes, pen: Spot) -> Marks {
  var dotted = List<Curve>()
  for from in grid.all_spots() {
    if (grid.place(from) - grid.place(pen)).length() > 140 { continue }
    for to in grid.neighbors(from).filter(spot => not lanes.reaches(spot)) {
      dotted.push(Curve.straight(curves.junction(lanes, from), grid.place(to)))
    }
  }

  Marks { dotted, rings: [Ring { center: curves.junction(lanes, pen), radius: 9 }] }
}

// Shows all that would be rubbed out.
pub fn doomed(lanes: Lanes, branch: Spot) -> Marks {
  if branch == office {
    Marks {}
  } else {
    Marks { color: marks.red, lit: curves_of(lanes, lanes.spots_down(branch)) }
  }
}

fn curves_of(lanes: Lanes, spots: [Spot]) -> List<Curve> {
  spots.map(spot => curves.lane_to(lanes, spot))
}
