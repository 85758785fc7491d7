// Where things are on the map. The land is a honeycomb of plots, bent so that it doesn't look like
// one. Lanes run along the plots' edges, so they never cross a garden, and spots are the corners.
// Each plot owns two of those: the one at its top, and its gate, at the bottom.
import shading { Vec2, noise, random, vec2 }
import ./lanes { Spot, spot_count }

pub const columns = 26
pub const rows = 20
pub const plot_count = columns * rows
pub const plot_width: F32 = 125
pub const row_height: F32 = 108.25
const corner_radius: F32 = 72.1

pub const size = vec2(plot_width * columns, row_height * rows)

pub type Plot = Int where 0 <= it < plot_count

pub fn plot_at(column: Int, row: Int) -> Plot? {
  if 0 <= column < columns and 0 <= row < rows { row * columns + column } else { none }
}

pub fn plot_of(spot: Spot) -> Plot { spot / 2 }
pub fn gate(plot: Plot) -> Spot { plot * 2 + 1 }
pub fn is_gate(spot: Spot) -> Bool { spot % 2 == 1 }

// A gate is joined to the tops of three plots below it, and a top to three gates above it.
pub fn neighbors(spot: Spot) -> List<Spot> {
  (column, row) = (plot_of(spot) % columns, plot_of(spot) / columns)
  (down, corner) = if is_gate(spot) { (1, 0) } else { (-1, 1) }
  left = column - 1 + row % 2
  [
    plot_at(left, row + down),
    plot_at(left + 1, row + down),
    plot_at(column, row + 2 * down),
  ].filter_map(plot => plot.map(it => Spot(it * 2 + corner)))
}

// Odd rows are shifted right by half a plot.
fn unbent_center(plot: Plot) -> Vec2 {
  (column, row) = (plot % columns, plot / columns)
  vec2((F32(column) + F32(row % 2) * 0.5 + 0.25) * plot_width, (F32(row) + 0.5) * row_height)
}

fn bend(at: Vec2) -> Vec2 {
  at + (vec2(noise(at / 475), noise(at / 475 + vec2(31, 17))) - 0.5) * 137
}

pub fn center(plot: Plot) -> Vec2 { bend(unbent_center(plot)) }

const places: List<Vec2> = List.filled_by(spot_count, spot => {
  drop = if is_gate(spot) { corner_radius } else { -corner_radius }
  jitter = (vec2(random(spot), random(spot + spot_count)) - 0.5) * 11
  bend(unbent_center(plot_of(spot)) + vec2(0, drop)) + jitter
})

pub fn place(spot: Spot) -> Vec2 { places[spot] }

pub fn all_spots() -> List<Spot> { List.filled_by(spot_count, spot => Spot(spot)) }
