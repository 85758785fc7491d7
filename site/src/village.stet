// What's on each plot of land. This never changes once a village has been made.
import random { Rng }
import shading { Vec2, noise, vec2 }
import ./grid { Plot, columns, plot_count, rows }
import ./lanes { BySpot, Spot, office, spot_count }
import ./pictures { Address, Kind, pictures_per_kind }

pub type Land = house(Address) | post_office | river | field | wood | pond | windmill

// `river` has a plot in each row, from north to south.
pub type Village { pub readonly plots: List<Land>, pub readonly river: List<Plot> }
  where plots.size == plot_count

// The first letter is for this house, which is always a short walk from the office.
pub const goose_house = Address { door: :red_door, animal: :goose, tree: :pear }
const goose_plot: Plot = grid.plot_of(office) + 2 * columns + 2

pub fn Village.new(edit rng: Rng) -> Village {
  river = trace_river(edit rng)
  var plots = List.filled(plot_count, Land.field), vacant = List<Plot>()
  for plot in 0..plot_count {
    match landmark(plot, river) else countryside(plot, edit rng) {
      some(land) => plots[plot] = land
      none => vacant.push(plot)
    }
  }

  rng.shuffle(edit vacant)
  tastes = Tastes.new(edit rng)
  var unused = pictures.all_addresses().filter(address => address != goose_house)
  for plot in vacant {
    plots[plot] = :house(unused.swap_remove(tastes.favorite(unused, plot)))
  }

  Village { plots, river }
}

// The river wanders down the west side, and is turned back before it reaches the office.
fn trace_river(edit rng: Rng) -> List<Plot> {
  var column = rng.between(7, 9), river = List<Plot>()
  for row in 0..rows {
    river.push(row * columns + column)
    goes_right = column <= 7 or (column < 10 and rng.chance(0.5))
    column += row % 2 - (if goes_right { 0 } else { 1 })
  }

  river
}

fn landmark(plot: Plot, river: [Plot]) -> Land? {
  if plot == grid.plot_of(office) { return :post_office }
  if plot == goose_plot { return :house(goose_house) }
  if river.has(plot) { :river } else { none }
}

// Returns none where a house should stand. They thin out toward the edges of the map.
fn countryside(plot: Plot, edit rng: Rng) -> Land? {
  at = grid.center(plot)
  from_middle = (at / grid.size * 2 - 1).length()
  has_lane = not grid.neighbors(grid.gate(plot)).is_empty()
  if has_lane and not rng.chance(F64(0.14 + from_middle.powi(6) * 0.22)) { return none }

  roll = rng.below(100)
  if roll < 7 { return :windmill }
  if roll < 20 { return :pond }
  if noise(at / 375 + vec2(5, 9)) > 0.5 { :wood } else { :field }
}

// Neighbors tend to like the same things, so a lane that keeps to one neighborhood has a sign that
// rules out more. Each picture is most popular around its own heart.
type Tastes { hearts: List<Vec2> }

fn Tastes.new(edit rng: Rng) -> Tastes {
  var hearts = List<Vec2>()
  for _ in Kind.all {
    var areas = List.filled_by(pictures_per_kind, k => vec2(F32(k % 4), F32(k / 4)))
    rng.shuffle(edit areas)
    for area in areas {
      (x, y) = rng.float32_pair()
      hearts.push((area + vec2(x, y)) / vec2(4, 2) * grid.size)
    }
  }

  Tastes { hearts }
}

// The position in `addresses` of the one that suits a plot best.
fn Tastes.favorite(self, addresses: [Address], plot: Plot) -> Int {
  distances = @hearts.map(heart => (heart - grid.center(plot)).length())
  var best = 0, least = F32(1e9)
  for k, address in addresses {
    total =
      distances[Int(address.door)] + distances[Int(address.animal)] + distances[Int(address.tree)]
    if total < least { (best, least) = (k, total) }
  }

  best
}

// The house whose gate is at each spot.
pub fn Village.houses(self) -> BySpot<Address?> {
  List.filled_by(spot_count, spot => {
    if grid.is_gate(spot) and @plots[grid.plot_of(spot)] is :house(address) {
      some(address)
    } else {
      none
    }
  })
}
